import ./assessment { Assessment, assess }
import ./plot
import ./reading
import ./regional { Trend }
import ./samples { Readings }
import ./trials

// What a run would save, or none if no density was picked.
fn saved_text(line: Survey, assessment: Assessment) -> Text? {
  profiles = profile.for_trials(line, assessment)
  text(line, try profile.picked(profiles, assessment))
}

test "numbers are plain, with no trailing zeros or bare point, and zero has no sign" {
  (value, written): (Quantity, Str) = each(
    (0, "0"),
    (100, "100"),
    (-0.5, "-0.5"),
    (0.000001, "0.000001"),
    (-10.0203, "-10.0203"),
    (1_000_000_000_000, "1000000000000"),
    (-999_999_999_999.999999, "-999999999999.999999"),
  )
  expect number(value) == written
}

test "stations are in order of distance, as read, and measured from the lowest" {
  // The rock is exactly 2500 kg/m³, but one reading is 0.01 mGal high.
  line = survey.parse("""
    gravity,elevation,distance
    50,-0.0,2.5e2
    45.9245,20.00,-100.50
    52.03775,-10,-0.0000001
    41.859,40,0.1234567
    47.96225,+10,1000
    43.88675,30,30
    """)
  expect saved_text(line, assess(line, [2500], 200)) == """
    distance,elevation,anomaly
    -100.5,20,0
    0,-10,0
    0.123457,40,0.01
    30,30,0
    250,0,0
    1000,10,0

    """
}

test "there's no text without a pick" {
  expect saved_text(samples.hill(), assess(samples.hill(), [2400], 20)) is none
}

// Compares the text with the textbook model, and with the line that's highlighted in the picture.
fn expect_true_text(line: Survey, assessment: Assessment) {
  density = assessment.picked_density() else {
    expect saved_text(line, assessment) is none
    return
  }

  saved = saved_text(line, assessment) else panic("there's a pick")
  rows = saved.lines()[1..].map(row => row.split(',').filter_map(cell => cell.to_float()))
  expect rows.size == line.stations.size

  model = samples.model_anomalies(line, F64(density), assessment.trend else :given(0))
  lowest = line.stations.find_min_by(station => station.elevation) else panic("there's a station")
  picture = plot.draw(line, assessment)
  scale = reading.scale_beside(picture, reading.elements(picture, "border")[0])
  [highlighted] = reading.shapes(picture, "picked") else panic("one line is highlighted")
  for at, station in line.stations {
    [distance, elevation, anomaly] = rows[at] else panic("a row has three numbers")
    expect distance == samples.float(station.distance)
    expect elevation == samples.float(station.elevation)
    expect (anomaly - (model[at] - model[lowest])).abs() <= 0.0000005 + 1e-9
    expect scale.reads(highlighted[at].1, anomaly)
  }
}

test "wherever the pick is among the trials, the rows are its profile, with any trend" {
  densities: trials.Densities = each([2400, 2500, 2600], [2300, 2400, 2500], [2200, 2300, 2400])
  assessment = assess(samples.flank(), densities, 300, each(none, :given(0.8), :fitted))
  expect assessment.verdict is :picked(_, _)
  expect_true_text(samples.flank(), assessment)
}

// The greatest tolerance lets most surveys have a pick.
test "any survey's rows are the textbook anomalies, and read as the highlighted line" (
  readings: Readings,
  start: u16,
  trend: Trend?,
) {
  line = samples.small_survey(readings)
  densities = trials.densities(trials.Density(start), 100, 3)
  expect_true_text(line, assess(line, densities, 10_000_000, trend))
}
