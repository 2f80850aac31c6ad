import ./samples { Readings }

fn assess_range(
  line: Survey,
  start: Density,
  step: trials.Step,
  count: trials.Count,
  tolerance: Density = 200,
) -> Assessment {
  assess(line, trials.densities(start, step, count) catch _ { panic("it's in range") }, tolerance)
}

pub fn without_advice(assessment: Assessment) -> Assessment {
  Assessment { ..assessment, advice: none }
}

fn missed(assessment: Assessment) -> Text? { assessment.missed_minimum.map(density => "{density}") }

test "the hill's density is picked, even if every trial is far down the curve's sides" {
  expect assess_range(samples.hill(), 2000, 100, 9).picked_density() == 2400
  expect assess_range(samples.hill(), 1200, 1000, 3, tolerance: 250).picked_density() == 2200
}

test "a flatness that equals the tolerance is accepted, and one above it isn't" {
  expect assess(samples.hill(), [2400], 22.71).picked_density() == 2400
  expect assess(samples.hill(), [2400], 22.709).verdict is :too_flat(_)
}

test "a trial that's the tolerance from the printed minimum is picked, and one beyond it isn't" {
  // The minimum is 2401.0150585, which is printed as 2401.015.
  (densities, nearest): (Densities, Density) = each(
    ([2000, 2301.015], 2301.015),
    ([2301.015, 2600], 2301.015),
    ([2200, 2501.015], 2501.015),
    ([2501.015, 2600], 2501.015),
  )
  expect assess(samples.hill(), densities, 100).picked_density() == nearest
  expect assess(samples.hill(), densities, 99.999).verdict is :no_trial_near(_)
}

test "a shallow minimum is reported as shallow, though no trial is near it either" {
  expect assess(samples.hill(), [1000, 3000], 22.709).verdict is :too_flat(_)
  expect assess(samples.hill(), [1000, 3000], 22.71).verdict is :no_trial_near(_)
}

test "if two trials tie and only the higher is near the printed minimum, it's picked" {
  // The minimum is exactly 2400.0005, which is printed as 2400.001.
  line = samples.survey_of(List.filled_by(6, at => if at % 2 == 0 {
    (0, 0)
  } else {
    (200_000, -41_593.595807)
  }))

  expect assess(line, [2300, 2500.001], 100.001).picked_density() == 2300
  expect assess(line, [2300, 2500.001], 100).picked_density() == 2500.001
  expect assess(line, [2300, 2500.001], 99.999).verdict is :no_trial_near(_)
}

test "perfect data gives the nearest trial, though every |r| is 1" {
  expect assess_range(samples.perfect_hill(), 2000, 130, 8).picked_density() == 2520
  expect assess(samples.perfect_hill(), [2400, 2500, 2600], 0).picked_density() == 2500
}

test "a tie goes to the lower density" {
  expect assess_range(samples.perfect_hill(), 2250, 100, 6).picked_density() == 2450
}

test "a survey that can't tell densities apart gets none, whatever the tolerance" {
  level = samples.survey_of([(5, 1), (5, 2), (5, 4), (5, 1), (5, 2), (5, 4)])
  expect assess(level, [2000, 2500], 10_000_000).verdict == :level_ground

  short = Survey.new(samples.hill().stations[..each(1..6)])
  expect assess(short, [2000, 2500], 10_000_000).verdict == :too_few_stations
}

test "noise that swamps a low rise gives no density" {
  rise = samples.survey_of([
    (100, 50.3),
    (101, 49.5),
    (102, 49.9),
    (101, 50.1),
    (100, 49.7),
    (102, 49.6),
  ])
  expect assess_range(rise, 1800, 100, 13).verdict is :too_flat(_)
}

test "a minimum beyond the trials is pointed out" {
  low = assess_range(samples.perfect_hill(), 2000, 100, 3, tolerance: 300)
  expect low.picked_density() == 2200 and missed(low) == "2500"

  high = assess_range(samples.perfect_hill(), 2600, 100, 3)
  expect high.picked_density() == 2600 and missed(high) == "2500"

  expect assess_range(samples.perfect_hill(), each(2300, 2450, 2500), 100, 3).missed_minimum is none
}

test "a minimum just beyond the last trial is pointed out, though that trial's r rounds to 0" {
  assessment = assess(samples.hill(), [2300, 2401.015], 200)
  expect assessment.trials[1].correlation == 0 and assessment.missed_minimum is not none
  expect assess(samples.hill(), [2300, 2401.016], 200).missed_minimum is none
}

test "a minimum below zero is pointed out" {
  rising = samples.survey_of([
    (0, 0),
    (100, -35.053),
    (200, -70.106),
    (300, -105.159),
    (400, -140.212),
    (500, -175.265),
  ])
  expect missed(assess(rising, [0, 1000], 1000)) == "-1000"
}

test "a fitted pick takes seven stations" {
  stations = samples.flank().stations
  expect assess(Survey.new(stations[..7]), [2400], 200, :fitted).picked_density() == 2400
  expect assess(Survey.new(stations[..each(1..7)]), [2400], 10_000_000, :fitted).verdict
    == :too_few_stations
}

test "an even slope comes after too few stations and level ground, and before a shallow minimum" {
  (count, rise, expected): (Int, survey.Measurement, Verdict) = each(
    (6, 10, :too_few_stations),
    (7, 0, :level_ground),
    (7, 10, :even_slope),
    (7, -0.000001, :even_slope),
  )
  line = samples.survey_of(List.filled_by(count, at => (rise * at, survey.Measurement(at % 3))))
  expect assess(line, [2400], each(0, 10_000_000), :fitted).verdict == expected
}

test "a slope is even by its distances, and a millionth of a meter off it isn't" {
  rows = "distance,elevation,gravity\n-70,1,5\n0,8,3\n10,9,4\n35,11.5,1\n36,11.6,2\n200,28,0\n"
  expect assess(survey.parse("{rows}900,98,7"), [2400], 200, :fitted).verdict == :even_slope
  expect assess(survey.parse("{rows}900,98.000001,7"), [2400], 200, :fitted).verdict is :too_flat(_)
}

test "a given trend undoes that tilt in the readings" (
  readings: Readings,
  densities: Densities,
  tolerance: Density,
  gradient: regional.Gradient,
) {
  line = samples.small_survey(readings)
  plain = assess(line, densities, tolerance)
  undone = assess(samples.tilted(line, gradient), densities, tolerance, :given(gradient))
  expect undone.trials == plain.trials and undone.verdict == plain.verdict
  expect undone.missed_minimum == plain.missed_minimum
}

test "the textbook formula finds no better trial" (
  readings: Readings,
  densities: Densities,
  trend: Trend?,
) {
  line = samples.small_survey(readings)
  removed = trend else :given(0)
  picked = assess(line, densities, 10_000_000, trend).picked_density() else {
    expect match samples.model_minimum(line, removed) {
      none => true
      some((minimum, _)) => densities.all(density => F64(density) - minimum > 1e7)
    }

    return
  }

  expect densities.has(picked)
  least = samples.model_correlation(line, F64(picked), removed).abs()
  for density in densities {
    expect least <= samples.model_correlation(line, F64(density), removed).abs() + 1e-9
  }
}
