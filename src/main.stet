// The command: it reads the options and the stations, saves its files and prints the verdict.
import cli
import csv
import io
import system
import ./anomalies
import ./assessment { assess }
import ./old_file
import ./plot
import ./profile
import ./regional
import ./report
import ./survey { Survey }
import ./trials

// The plot and the anomalies are the only files that are written.
claim never uses files except [files.read, io.save]
claim never uses io.save except [save_plot, save_anomalies]

// No file is replaced unless the latest look at it found no stations.
claim before io.save(path, _, _) {
  last old_file.holds_stations(checked) returned false and identical(checked, path)
}

// Finds the terrain density for a gravity survey by Nettleton's method.
data Options {
  stations: cli.File,     // CSV with the columns distance (m), elevation (m) and gravity (mGal)
  out: cli.File,          // where to save the SVG
  start: trials.Density,  // the first trial density, in kg/m³
  step: trials.Step,      // the gap between trial densities, in kg/m³
  count: trials.Count,    // how many densities to try
  // the limit on flatness and on a pick's distance from the minimum, in kg/m³
  tolerance: trials.Density = 200,
  // the regional trend to remove: its gradient in mGal/km (-100 to 100), positive if gravity rises
  // with distance, or fit to find it at each density
  trend: regional.Trend?,
  // where to save the picked profile, as CSV with the columns distance (m), elevation (m) and
  // anomaly (mGal). It replaces any file but one of stations, and only if a density is picked
  anomalies: cli.File?,
}

Options is cli.Cli {
  stations as "STATIONS",
  out as "-o --out FILE",
  start as "--start DENSITY",
  step as "--step DENSITY",
  tolerance as "--tolerance DENSITY",
  trend as "--trend NUMBER|fit",
  anomalies as "--anomalies FILE"
}

// The ways that a run can fail. Each one holds the message for the user.
type Failure = bad_input(Text) | write_failed(Text)

fn read_survey(options: Options) -> Survey {
  survey.parse(io.read_text(options.stations.path())) catch e {
    fail Failure.bad_input(match e {
      io.Error(error) => error.unquoted()
      csv.ParseError(error) => "{options.stations}: {error}"
      survey.Problem(problem) => "{options.stations}: {problem.message()}"
    })
  }
}

fn would_lose_stations(option: Str, path: Path) -> Text {
  "{path.display()} holds stations, so {option} can't replace it"
}

fn save_plot(options: Options, svg: Str) {
  // The plot never replaces the stations.
  claim before io.save(path, contents, _) {
    contents == svg and any io.is_same_file(first, second) returned false {
      identical(first, options.stations.path()) and identical(second, path)
    }
  }

  out = options.out.path()
  {
    if old_file.holds_stations(out) { fail Failure.bad_input(would_lose_stations("--out", out)) }
    if io.is_same_file(options.stations.path(), out) {
      fail Failure.bad_input("--out is the file of stations")
    }

    io.save(out, svg)
  } catch io.Error(error) {
    fail Failure.write_failed("the plot wasn't saved: {error.unquoted()}")
  }
}

const clashes_with_stations = "--anomalies is the file of stations"
const clashes_with_plot = "--anomalies is the same file as --out"

// Rejects the run if anomalies that were saved at `path` would replace stations or the plot. A path
// that can't be looked up or read mustn't stop the plot, and save_anomalies looks again.
fn reject_clash(options: Options, path: Path) {
  is_survey = old_file.holds_stations(path) catch io.Error(_) { false }
  if is_survey {
    fail Failure.bad_input(would_lose_stations("--anomalies", path))
  }

  out = options.out.path()
  {
    if io.is_same_file(options.stations.path(), path) {
      fail Failure.bad_input(clashes_with_stations)
    }

    // The plot may not be there yet. Two paths are one place if each is within the other.
    if io.is_same_file(out, path) or (io.is_within(out, path) and io.is_within(path, out)) {
      fail Failure.bad_input(clashes_with_plot)
    }
  } catch io.Error(_) {}
}

fn anomalies_not_saved(reason: Str) -> Failure {
  :write_failed("the anomalies weren't saved: {reason}")
}

// Whether a check has found that these are two files.
spec fn are_apart(one: Path, other: Path) -> Bool {
  any io.is_same_file(first, second) returned false {
    identical(first, one) and identical(second, other)
  }
}

fn save_anomalies(options: Options, path: Path, rows: Str) {
  // The anomalies never replace the stations or the plot.
  claim before io.save(target, contents, _) {
    identical(target, path)
      and contents == rows
      and are_apart(options.stations.path(), target)
      and are_apart(options.out.path(), target)
  }

  {
    if old_file.holds_stations(path) {
      fail anomalies_not_saved(would_lose_stations("--anomalies", path))
    }

    if io.is_same_file(options.stations.path(), path) {
      fail anomalies_not_saved(clashes_with_stations)
    }

    // Some names for the plot only show once it's there, as on a disk that ignores case.
    if io.is_same_file(options.out.path(), path) { fail anomalies_not_saved(clashes_with_plot) }
    io.save(path, rows)
  } catch io.Error(error) {
    fail anomalies_not_saved(error.unquoted())
  }
}

// Returns true if a density was picked.
fn run(options: Options) -> Bool {
  // A rejected run leaves the last plot and the last anomalies alone.
  claim if fails Failure.bad_input(_) { io.save never called }

  // What's assessed is the user's own file, range, tolerance and trend.
  claim before assess(line, densities, tolerance, trend) {
    tolerance == options.tolerance
      and trend == options.trend
      and densities == trials.densities(options.start, options.step, options.count)
      and any io.read_text(path, _) returned text {
        identical(path, options.stations.path()) and survey.parse(text) == line
      }
  }

  // The plot, the report and the result are all of that one assessment.
  claim assess.calls.size <= 1
  claim if succeeds {
    any assess(line, _, _, _) returned assessment {
      result == (assessment.verdict is :picked(_, _))
        and (any io.save(_, contents, _) returned _ {
          contents == plot.svg(line, assessment, profile.for_trials(line, assessment))
        })
        and io.printed() == report.text(assessment)
    }
  }

  // Anomalies are saved only where they were asked for, for a pick, and after its plot.
  claim before save_anomalies(_, path, rows) {
    options.anomalies is some(file)
      and identical(path, file.path())
      and save_plot returned _
      and any assess(line, _, _, _) returned assessment {
        assessment.verdict is :picked(_, _)
          and profile.picked(profile.for_trials(line, assessment), assessment) is some(picked)
          and rows == anomalies.text(line, picked)
      }
  }

  // Exit code 0 means that both files were saved, under the names that were given.
  claim if succeeds and result and options.anomalies is some(file) {
    any assess(line, _, _, _) returned assessment {
      (any io.save(path, contents, _) returned _ {
        identical(path, options.out.path())
          and contents == plot.svg(line, assessment, profile.for_trials(line, assessment))
      })
        and any io.save(path, contents, _) returned _ {
          identical(path, file.path())
            and profile.picked(profile.for_trials(line, assessment), assessment) is some(picked)
            and contents == anomalies.text(line, picked)
        }
    }
  }

  // Nothing is printed if a save failed.
  claim before io.write_stdout(_) { io.save never failed }

  densities = trials.densities(options.start, options.step, options.count) catch _ {
    fail Failure.bad_input("the last trial density is above 10,000,000 kg/m³")
  }

  line = read_survey(options)
  assessment = assess(line, densities, options.tolerance, options.trend)
  profiles = profile.for_trials(line, assessment) catch _ {
    fail Failure.bad_input(
      "with --trend fit, a profile is beyond ±10^12 mGal, which is too large to plot"
    )
  }

  if options.anomalies is some(file) { reject_clash(options, file.path()) }
  save_plot(options, plot.svg(line, assessment, profiles))
  if options.anomalies is some(file) {
    match profile.picked(profiles, assessment) {
      some(picked) => save_anomalies(options, file.path(), anomalies.text(line, picked))
      none => Log.line("nettleton: no anomalies saved, since no density was picked")
    }
  }

  io.write_stdout(report.text(assessment)) catch e {
    fail Failure.write_failed("the report is incomplete: {e.text()}")
  }

  assessment.verdict is :picked(_, _)
}

fn report_error(exit_code: u8, message: Str) -> u8 {
  io.report(exit_code, "nettleton: {system.unquoted_line(message)}")
}

// For a count that's too large even for an Int, cli's own message doesn't give the limit.
fn with_count_limit(error: cli.Error) -> cli.Error {
  is_bad_count = error.reason is :invalid and "{error.name}".starts_with("--count")
  if not is_bad_count { return error }
  cli.invalid("nettleton", "--count must be 1 to {trials.max_count}")
}

fn main() -> u8 {
  options = cli.read<Options>("nettleton") catch e { return cli.report(with_count_limit(e)) }
  is_picked = run(options) catch failure {
    return match failure {
      :bad_input(message) => report_error(2, message)
      :write_failed(message) => report_error(3, message)
    }
  }

  if is_picked { 0 } else { 1 }
}
