// The command: it reads the options and the stations, and reports on them.
import cli
import csv
import io
import system
import ./correlation { Curve }
import ./survey { Survey }
import ./trials

// Finds the terrain density for a gravity survey by Nettleton's method.
data Options {
  stations: cli.File,     // CSV with the columns distance (m), elevation (m) and gravity (mGal)
  start: trials.Density,  // the first trial density, in kg/m³
  step: trials.Step,      // the gap between trial densities, in kg/m³
  count: trials.Count,    // how many densities to try
}

Options is cli.Cli {
  stations as "STATIONS", start as "--start DENSITY", step as "--step DENSITY"
}

// The ways that a run can fail. Each one holds the message for the user.
type Failure = bad_input(Text)

fn read_survey(file: cli.File) -> Survey {
  survey.parse(io.read_text(file.path())) catch e {
    fail Failure.bad_input(match e {
      io.Error(error) => error.unquoted()
      csv.ParseError(error) => "{file}: {error}"
      survey.Problem(problem) => "{file}: {problem.message()}"
    })
  }
}

fn run(options: Options) {
  densities = trials.densities(options.start, options.step, options.count) catch _ {
    fail Failure.bad_input("the last trial density is above 10,000,000 kg/m³")
  }

  line = read_survey(options.stations)
  curve = Curve.new(line)
  Console.print("density  correlation")
  for density in densities {
    correlation = curve.correlation(density).to_fixed(4)
    Console.print("{trials.label(density).pad_start(7)}  {correlation.pad_start(11)}")
  }

  if curve.minimum() is some(minimum) { Console.print("flatness: {minimum.flatness} kg/m³") }
}

fn report_error(exit_code: u8, message: Str) -> u8 {
  io.report(exit_code, "nettleton: {system.unquoted_line(message)}")
}

fn main() -> u8 {
  options = cli.read<Options>("nettleton") catch e { return cli.report(e) }
  run(options) catch failure {
    return match failure {
      :bad_input(message) => report_error(2, message)
    }
  }

  0
}
