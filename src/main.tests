// What the tests in runs/ share. They run the real main on a simulated machine.
import server/scenarios { CommandResult }

// Runs `scene` on a machine whose only file is line.csv, which holds `stations`.
pub fn with_stations(stations: Str, scene: fn()) {
  scenarios.run(main, autostart: false, files: [("line.csv", stations)], scene)
}

// The arguments that every run needs.
pub fn arguments(
  stations: Str = "line.csv",
  out: Str = "plot.svg",
  start: Int = 2200,
  step: Int = 100,
  count: Int = 4,
) -> Text {
  "{stations} -o {out} --start {start} --step {step} --count {count}"
}

pub fn rejected(message: Str) -> CommandResult {
  CommandResult { exit_code: 2, stderr: "nettleton: {message}\n" }
}

pub const unchecked = "Warning: a fit can't check this pick for a regional trend."

// The report and the anomalies for sample_files.flank, with four trials from 2300 and --trend fit.
pub const fitted_report = """
  density  correlation
     2300       0.9275
     2400      -0.2147  <- picked
     2500      -0.9461
     2600      -0.9846

  Picked 2400 kg/m³
  Its correlation is -0.2147. The flatness, 37.012 kg/m³, is within the tolerance of 200 kg/m³.
  Trend removed: 0.802 mGal/km, fitted at the picked density.

  """

pub const fitted_anomalies = """
  distance,elevation,anomaly
  0,100,0
  200,102,-0.024387
  400,108,0.013098
  600,121,-0.003642
  800,143,-0.018669
  1000,168,0.010208
  1200,180,-0.024499
  1400,171,0.003465

  """
