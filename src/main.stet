// The command: it reads the options and the stations, saves its files and prints the verdict.
import cli
import csv
import io
import system
import ./anomalies
import ./assessment { Assessment, assess }
import ./failure { Failure }
import ./old_file
import ./outputs { Files }
import ./plot
import ./profile
import ./regional
import ./report
import ./survey { Survey }
import ./trials

// The plot and the anomalies are the only files that are written.
claim never uses files except [files.read, io.save]
claim never uses io.save except [Files.save_plot, Files.save_anomalies]
claim never uses Files.save_plot except [save_results]
claim never uses Files.save_anomalies except [save_results]

// No file is replaced unless the latest look at it found no stations.
claim before io.save(path, _, _) {
  last old_file.holds_stations(checked) returned false and identical(checked, path)
}

// Finds the terrain density for a gravity survey by Nettleton's method.
data Options {
  stations: cli.File,     // CSV with the columns distance (m), elevation (m) and gravity (mGal)
  out: cli.File,          // where to save the SVG
  start: trials.Density,  // the first trial density, in kg/m³
  step: trials.Step,      // the gap between trial densities, in kg/m³
  count: trials.Count,    // how many densities to try
  // the limit on flatness and on a pick's distance from the minimum, in kg/m³
  tolerance: trials.Density = 200,
  // the regional trend to remove: its gradient in mGal/km (-100 to 100), positive if gravity rises
  // with distance, or fit to find it at each density
  trend: regional.Trend?,
  // where to save the picked profile, as CSV with the columns distance (m), elevation (m) and
  // anomaly (mGal). It replaces any file but one of stations, and only if a density is picked
  anomalies: cli.File?,
}

Options is cli.Cli {
  stations as "STATIONS",
  out as "-o --out FILE",
  start as "--start DENSITY",
  step as "--step DENSITY",
  tolerance as "--tolerance DENSITY",
  trend as "--trend NUMBER|fit",
  anomalies as "--anomalies FILE"
}

fn Options.files(self) -> Files {
  claim identical(result.stations, @stations.path()) and identical(result.plot, @out.path())
  claim identical(result.anomalies, @anomalies?.path())

  Files { stations: @stations.path(), plot: @out.path(), anomalies: @anomalies?.path() }
}

fn read_densities(options: Options) -> trials.Densities {
  trials.densities(options.start, options.step, options.count) catch _ {
    fail Failure.bad_input("the last trial density is above 10,000,000 kg/m³")
  }
}

fn read_survey(options: Options) -> Survey {
  survey.parse(io.read_text(options.stations.path())) catch e {
    fail Failure.bad_input(match e {
      io.Error(error) => error.unquoted()
      csv.ParseError(error) => "{options.stations}: {error}"
      survey.Problem(problem) => "{options.stations}: {problem.message()}"
    })
  }
}

// Saves the plot, and then the picked profile if that was asked for.
fn save_results(files: Files, line: Survey, assessment: Assessment) {
  spec curves = profile.for_trials(line, assessment)

  // The plot is of this assessment, and is always saved.
  claim before Files.save_plot(checked, _) { identical(checked, files) }
  claim if succeeds {
    any io.save(path, contents, _) returned _ {
      identical(path, files.plot) and contents == plot.svg(line, assessment, curves)
    }
  }

  // Anomalies are saved only for a pick, and after its plot.
  claim before Files.save_anomalies(checked, contents) {
    identical(checked, files)
      and assessment.verdict is :picked(_, _)
      and Files.save_plot returned _
      and profile.picked(curves, assessment) is some(picked)
      and contents == anomalies.text(line, picked)
  }

  // Exit code 0 means that they were saved too, if they were asked for.
  claim if succeeds and assessment.verdict is :picked(_, _) and files.anomalies is some(named) {
    any io.save(path, contents, _) returned _ {
      identical(path, named)
        and profile.picked(curves, assessment) is some(picked)
        and contents == anomalies.text(line, picked)
    }
  }

  profiles = profile.for_trials(line, assessment) catch _ {
    fail Failure.bad_input(
      "with --trend fit, a profile is beyond ±10^12 mGal, which is too large to plot"
    )
  }

  // The plot takes the profiles, so the rows are made first.
  is_asked = files.anomalies is not none
  rows = if is_asked {
    profile.picked(profiles, assessment).map(picked => anomalies.text(line, picked))
  } else {
    none
  }

  files.save_plot(plot.svg(line, assessment, profiles))
  if not is_asked { return }

  match rows {
    some(text) => files.save_anomalies(text)
    none => Log.line("nettleton: no anomalies saved, since no density was picked")
  }
}

// Returns true if a density was picked.
fn run(options: Options) -> Bool {
  // A rejected run leaves the last plot and the last anomalies alone.
  claim if fails Failure.bad_input(_) { io.save never called }

  // What's assessed is the user's own file, range, tolerance and trend.
  claim before assess(line, densities, tolerance, trend) {
    tolerance == options.tolerance
      and trend == options.trend
      and densities == trials.densities(options.start, options.step, options.count)
      and any io.read_text(path, _) returned text {
        identical(path, options.stations.path()) and survey.parse(text) == line
      }
  }

  // The files, the report and the result are all of that one assessment.
  claim assess.calls.size <= 1
  claim before save_results(files, line, saved) {
    identical(files, options.files()) and any assess(assessed, _, _, _) returned assessment {
      assessed == line and assessment == saved
    }
  }

  claim if succeeds {
    any assess(_, _, _, _) returned assessment {
      result == (assessment.verdict is :picked(_, _))
        and io.printed() == report.text(assessment)
        and save_results returned _
    }
  }

  // Nothing is printed if a save failed.
  claim before io.write_stdout(_) { io.save never failed }

  densities = read_densities(options)
  line = read_survey(options)
  assessment = assess(line, densities, options.tolerance, options.trend)
  save_results(options.files(), line, assessment)
  io.write_stdout(report.text(assessment)) catch e {
    fail Failure.write_failed("the report is incomplete: {e.text()}")
  }

  assessment.verdict is :picked(_, _)
}

fn report_error(exit_code: u8, message: Str) -> u8 {
  io.report(exit_code, "nettleton: {system.unquoted_line(message)}")
}

// For a count that's too large even for an Int, cli's own message doesn't give the limit.
fn with_count_limit(error: cli.Error) -> cli.Error {
  is_bad_count = error.reason is :invalid and "{error.name}".starts_with("--count")
  if not is_bad_count { return error }
  cli.invalid("nettleton", "--count must be 1 to {trials.max_count}")
}

fn main() -> u8 {
  options = cli.read<Options>("nettleton") catch e { return cli.report(with_count_limit(e)) }
  is_picked = run(options) catch failure {
    return match failure {
      :bad_input(message) => report_error(2, message)
      :write_failed(message) => report_error(3, message)
    }
  }

  if is_picked { 0 } else { 1 }
}
