import ./samples { Readings }
import ./survey { Measurement, Survey }

fn curve_of(line: Survey, trend: Trend = :given(0)) -> Curve { Curve.new(Moments.new(line), trend) }

fn thousandths(units: Int) -> Thousandths { Thousandths { units: Integer.from_int(units) } }

fn float(value: Thousandths) -> F64 { (value.units.to_float() else panic("it's finite")) / 1000.0 }

test "too light a slab leaves the hill in the anomaly, and too heavy a one mirrors it" {
  curve = curve_of(samples.hill())
  expect curve.correlation(2000) > 0.99
  expect curve.correlation(2400).abs() < 0.3
  expect curve.correlation(2800) < -0.99
}

test "perfect data is uncorrelated at its own density, and fully correlated at any other" {
  curve = curve_of(samples.perfect_hill())
  expect curve.correlation(2499.999) == 1
  expect curve.correlation(2500) == 0
  expect curve.correlation(2500.001) == -1
}

test "a fitted correlation is 0 if the anomaly or the ground is a straight line" {
  expect curve_of(samples.tilted(samples.perfect_hill(), 3.7), :fitted).correlation(2500) == 0
  expect curve_of(samples.survey_of([(5, 1), (7, 2), (9, 4)]), :fitted).correlation(2670) == 0
  expect curve_of(Survey.new(samples.hill().stations[..each(1, 2)]), :fitted).correlation(2670) == 0
}

test "nothing correlates with level ground" {
  expect curve_of(samples.survey_of([(5, 1), (5, 2), (5, 4)])).correlation(2670) == 0
}

test "the correlation matches the textbook formula" (
  readings: Readings,
  density: Density,
  trend: Trend,
) {
  line = samples.small_survey(readings)
  for removed in [:given(0), :fitted, trend] {
    expected = samples.model_correlation(line, F64(density), removed)
    actual = F64(curve_of(line, removed).correlation(density).units) / 1e4
    expect (actual - expected).abs() <= 0.00005 + 1e-9
  }
}

test "a correlation that rounds to nothing is printed with no sign" {
  expect curve_of(samples.hill()).correlation(2401.016).text() == "0.0000"
}

test "any correlation is from -1 to 1" (
  first: (Measurement, Measurement),
  rest: List<(Measurement, Measurement)>,
  density: Density,
) {
  expect curve_of(samples.survey_of(rest + [first])).correlation(density).abs() <= 1
}

// These figures are from a least-squares fit in Python's statistics module.
test "the hill's minimum is where a regression puts it" {
  minimum = curve_of(samples.hill()).minimum() else panic("it's a hill")
  expect "{minimum.density}" == "2401.015"  // It gives 2401.0150585144.
  expect "{minimum.flatness}" == "22.71"
}

expect curve_of(samples.perfect_hill()).minimum()
  == Minimum { density: thousandths(2_500_000), flatness: thousandths(0) }

expect curve_of(samples.survey_of([(5, 1), (5, 2), (5, 4)])).minimum() is none

test "r is 0 at the minimum, and reaches 0.71 one flatness to each side" (readings: Readings) {
  line = samples.small_survey(readings)
  minimum = curve_of(line).minimum() else {
    expect readings.all(reading => reading.meters == readings[0].meters)
    return
  }

  // Both figures are rounded, so the crossing is within a thousandth of where they say.
  (density, flatness) = (float(minimum.density), float(minimum.flatness))
  for side in [-1.0, 1.0] {
    beyond = density + side * (flatness + 0.001)
    expect -side * samples.model_correlation(line, beyond) > 0.5.sqrt()
    if flatness > 0.001 {
      within = density + side * (flatness - 0.001)
      expect 0.0 < -side * samples.model_correlation(line, within) < 0.5.sqrt()
    }
  }
}

test "any minimum is finite" (
  first: (Measurement, Measurement),
  rest: List<(Measurement, Measurement)>,
) {
  minimum = curve_of(samples.survey_of(rest + [first])).minimum() else return
  expect float(minimum.density).is_finite() and float(minimum.flatness) >= 0.0
}

test "the exact flatness is the one that the curvature gives" (
  first: (Measurement, Measurement),
  rest: List<(Measurement, Measurement)>,
) {
  curve = curve_of(samples.survey_of(rest + [first]))
  minimum = curve.minimum() else return
  measured = curve.measure_flatness()
  expect (float(minimum.flatness) - measured).abs() <= 0.0005 + 1e-12 * measured
}

// The rise is a millionth of a meter, and the flatness is 10^7 × √3 / (4.193 × 10^-11).
test "a flatness that's too large for an Int is still exact" {
  line = samples.survey_of([(0, 10_000_000), (0.000001, 0), (0, -10_000_000)])
  minimum = curve_of(line).minimum() else panic("it isn't level")
  expect "{minimum.flatness}" == "413081518618859359.296"
}
