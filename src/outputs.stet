// Saves the plot and the anomalies, and keeps them from replacing stations or each other.
import io
import ./failure { Failure }
import ./old_file

// The files that the command line names.
pub data Files { stations: Path, plot: Path, anomalies: Path? }

table Output | option: Str   | not_saved: Str {
  plot       | "--out"       | "the plot wasn't saved"
  anomalies  | "--anomalies" | "the anomalies weren't saved"
}

// Saving an output would replace a file that has to be kept.
data Clash { message: Text }

const clashes_with_plot = "--anomalies is the same file as --out"

fn refuse_any_stations(output: Output, path: Path) {
  if old_file.holds_stations(path) {
    fail Clash { message: "{path.display()} holds stations, so {output.option} can't replace it" }
  }
}

fn Files.refuse_own_files(self, output: Output, path: Path) {
  // This run's stations may have come from a pipe, which holds_stations doesn't look into.
  if io.is_same_file(@stations, path) {
    fail Clash { message: "{output.option} is the file of stations" }
  }

  if output is :anomalies and io.is_same_file(@plot, path) {
    fail Clash { message: clashes_with_plot }
  }
}

// The checks come just before each save, since some names for the plot only show once it's there,
// as on a disk that ignores case.
fn Files.check_and_save(self, output: Output, path: Path, contents: Str) {
  {
    refuse_any_stations(output, path)
    @refuse_own_files(output, path)
    io.save(path, contents)
  } catch error {
    fail match error {
      // A run can only be rejected while it has saved nothing, and the plot is saved first.
      Clash(clash) if output is :plot => Failure.bad_input(clash.message)
      Clash(clash) => Failure.write_failed("{output.not_saved}: {clash.message}")
      io.Error(reason) => Failure.write_failed("{output.not_saved}: {reason.unquoted()}")
    }
  }
}

// Rejects the run if it's already clear that anomalies can't go to `path`. A path that can't be
// read or looked up mustn't stop the plot, and is checked again when the anomalies are saved.
fn Files.check_anomalies_early(self, path: Path) {
  {
    refuse_any_stations(:anomalies, path) catch io.Error(_) {}
    @refuse_own_files(:anomalies, path)

    // The plot may not be there yet. Two paths are one place if each is within the other.
    if io.is_within(@plot, path) and io.is_within(path, @plot) {
      fail Clash { message: clashes_with_plot }
    }
  } catch error {
    if error is Clash(clash) { fail Failure.bad_input(clash.message) }
  }
}

// Whether a check has found that these are two files.
spec fn are_two_files(one: Path, other: Path) -> Bool {
  any io.is_same_file(first, second) returned false {
    identical(first, one) and identical(second, other)
  }
}

// Rejects the run instead if either output would replace a file that has to be kept.
pub fn Files.save_plot(self, svg: Str) {
  // The plot never replaces the stations.
  claim before io.save(path, contents, _) {
    identical(path, @plot) and contents == svg and are_two_files(@stations, path)
  }

  if @anomalies is some(path) { @check_anomalies_early(path) }
  @check_and_save(:plot, @plot, svg)
}

// Does nothing unless the command line asked for them.
pub fn Files.save_anomalies(self, rows: Str) {
  // The anomalies never replace the stations or the plot.
  claim before io.save(path, contents, _) {
    @anomalies is some(named)
      and identical(path, named)
      and contents == rows
      and are_two_files(@stations, path)
      and are_two_files(@plot, path)
  }

  if @anomalies is some(path) { @check_and_save(:anomalies, path, rows) }
}
