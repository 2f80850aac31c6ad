import ./samples { Readings }

fn assess_range(
  line: Survey,
  start: Density,
  step: trials.Step,
  count: trials.Count,
) -> Assessment {
  assess(line, trials.densities(start, step, count) catch _ { panic("it's in range") }, 200)
}

fn missed(assessment: Assessment) -> Text? {
  assessment.missed_minimum().map(density => "{density}")
}

test "the hill's density is picked, even if every trial is far down the curve's sides" {
  expect assess_range(samples.hill(), 2000, 100, 9).picked_density() == 2400
  expect assess_range(samples.hill(), 1200, 1000, 3).picked_density() == 2200
}

test "a flatness that equals the tolerance is accepted, and one above it isn't" {
  expect assess(samples.hill(), [2400], 22.71).picked_density() == 2400
  expect assess(samples.hill(), [2400], 22.709).verdict is :too_flat(_)
}

test "perfect data gives the nearest trial, though every |r| is 1" {
  expect assess_range(samples.perfect_hill(), 2000, 130, 8).picked_density() == 2520
  expect assess(samples.perfect_hill(), [2400, 2500, 2600], 0).picked_density() == 2500
}

test "a tie goes to the lower density" {
  expect assess_range(samples.perfect_hill(), 2250, 100, 6).picked_density() == 2450
}

test "a survey that can't tell densities apart gets none, whatever the tolerance" {
  level = samples.survey_of([(5, 1), (5, 2), (5, 4), (5, 1), (5, 2), (5, 4)])
  expect assess(level, [2000, 2500], 10_000_000).verdict == :level_ground

  short = Survey.new(samples.hill().stations[..each(1..6)])
  expect assess(short, [2000, 2500], 10_000_000).verdict == :too_few_stations
}

test "noise that swamps a low rise gives no density" {
  rise = samples.survey_of([
    (100, 50.3),
    (101, 49.5),
    (102, 49.9),
    (101, 50.1),
    (100, 49.7),
    (102, 49.6),
  ])
  expect assess_range(rise, 1800, 100, 13).verdict is :too_flat(_)
}

test "a minimum beyond the trials is pointed out" {
  low = assess_range(samples.perfect_hill(), 2000, 100, 3)
  expect low.picked_density() == 2200 and missed(low) == "2500"

  high = assess_range(samples.perfect_hill(), 2600, 100, 3)
  expect high.picked_density() == 2600 and missed(high) == "2500"

  expect assess_range(samples.perfect_hill(), each(2300, 2450, 2500), 100, 3).missed_minimum()
    is none
}

test "a minimum just beyond the last trial is pointed out, though that trial's r rounds to 0" {
  assessment = assess(samples.hill(), [2300, 2401.015], 200)
  expect assessment.trials[1].correlation == 0 and assessment.missed_minimum() is not none
  expect assess(samples.hill(), [2300, 2401.016], 200).missed_minimum() is none
}

test "a minimum below zero is pointed out" {
  rising = samples.survey_of([
    (0, 0),
    (100, -35.053),
    (200, -70.106),
    (300, -105.159),
    (400, -140.212),
    (500, -175.265),
  ])
  expect missed(assess(rising, [0, 1000], 200)) == "-1000"
}

test "the textbook formula finds no better trial" (readings: Readings, densities: Densities) {
  line = samples.small_survey(readings)
  picked = assess(line, densities, 10_000_000).picked_density() else {
    expect readings.size < 6 or readings.all(reading => reading.meters == readings[0].meters)
    return
  }

  expect densities.has(picked)
  least = samples.model_correlation(line, trials.float(picked)).abs()
  for density in densities {
    expect least <= samples.model_correlation(line, trials.float(density)).abs() + 1e-9
  }
}
