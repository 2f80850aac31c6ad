import ./samples
import ./survey { Measurement, Survey }

fn fitted_gradient(line: Survey, density: Density) -> Text {
  "{Tilt.new(Moments.new(line), :fitted).gradient(density)}"
}

test "each density has its own fitted gradient" {
  // The ground rises 100 m/km, so the anomaly rises 30.86 mGal/km, less 4.193 for each 1000 kg/m³.
  slope = samples.survey_of([(0, 0), (10, 0), (20, 0)])
  expect fitted_gradient(slope, 0) == "30.86"
  expect fitted_gradient(slope, 2000) == "22.474"
}

test "a fitted gradient's half goes away from zero, and zero has no sign" {
  (rise, printed): (Measurement, Str) =
    each((0.00005, "0.001"), (-0.00005, "-0.001"), (0.000049, "0"), (-0.000049, "0"))
  expect fitted_gradient(samples.survey_of([(0, 0), (0, rise)]), 2400) == printed
}

test "a lone station has no gradient" {
  expect fitted_gradient(samples.survey_of([(100, 50)]), 2400) == "0"
}

test "a fitted anomaly's half goes away from zero" {
  // The fitted line is level, and the middle station's anomaly is exactly ±0.0018725.
  (gravity, rounded): (Measurement, Value) = each((57.94, -0.001873), (57.943745, 0.001873))
  line = samples.survey_of([(100, 60), (110.1, gravity), (100, 60)])
  fit = Tilt.new(Moments.new(line), :fitted)
  expect fit.relative_anomaly(line.stations[1], line.stations[0], 2500) == rounded
}
