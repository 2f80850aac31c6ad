// Whole reports, against the textbook model in samples.tests.
import server/scenarios { read_file, run_command }
import ../main { unchecked, with_stations }
import ../reading
import ../regional { AnyGradient, Trend }
import ../sample_files
import ../samples { Readings }
import ../survey { Survey }

type Few = Int where 1 <= it <= 8

// All that a run is given.
data Job { line: Survey, start: Int, step: Int, count: Few, tolerance: Int, trend: Trend? }

// The file is in reverse order, and its columns aren't in the usual one.
fn Job.file(self) -> Text {
  rows = @line.stations.reversed().map(s => "{s.gravity},{s.distance},{s.elevation}\n")
  "gravity,distance,elevation\n{rows.join("")}"
}

fn Job.arguments(self) -> Text {
  option = if @trend is some(trend) { " --trend {trend}" } else { "" }
  "{main.arguments(start: @start, step: @step, count: @count)} --tolerance {@tolerance}{option}"
}

fn Job.densities(self) -> List<F64> { List.filled_by(@count, at => F64(@start + at * @step)) }

fn Job.removed(self) -> Trend { @trend else :given(0) }

fn to_three_places(value: F64) -> F64 { (value * 1000.0).round() / 1000.0 }

fn Job.is_sharp(self, flatness: F64) -> Bool { to_three_places(flatness) <= F64(@tolerance) }

type Outcome =
  | no_minimum
  | too_flat(flatness: F64)
  | no_trial_near(minimum: F64)
  | picked(trial: Int, minimum: F64, flatness: F64)

fn Job.outcome(self) -> Outcome {
  (minimum, flatness) = samples.model_minimum(@line, @removed()) else return :no_minimum
  if not @is_sharp(flatness) { return :too_flat(flatness) }

  densities = @densities()
  nearest =
    densities.find_min_by(density => (density - minimum).abs()) else panic("there's a trial")
  is_far = (densities[nearest] - to_three_places(minimum)).abs() > F64(@tolerance)
  if is_far { :no_trial_near(minimum) } else { :picked(nearest, minimum, flatness) }
}

// A line that's expected below the table. The model works in floats, so a figure that it works out
// can only be matched to within an error.
type Line = exactly(Text) | with_figure(before: Text, value: F64, error: F64, after: Text)

fn with_density(before: Str, density: F64, after: Str) -> Line {
  :with_figure(before, density, 0.0005 + 1e-6, " kg/m³{after}")
}

fn Job.no_minimum_lines(self) -> List<Line> {
  (fewest, in_words) = if @trend is some(:fitted) { (7, "seven") } else { (6, "six") }
  (headline, reason): (Str, Text) = if @line.stations.size < fewest {
    ("there are too few stations", "It takes at least {in_words} to tell how sharp the minimum is.")
  } else if @line.stations.all(station => station.elevation == @line.stations[0].elevation) {
    ("the ground is level", "Every density gives the same profile.")
  } else {
    ("the ground is an even slope", "A fitted trend hides the density. Give the trend as a number.")
  }

  [:exactly("No density picked: {headline}"), :exactly(reason)]
}

// A pick's correlation has to be the very one that's in its row of the table.
fn Job.verdict_lines(self, rows: [Str]) -> List<Line> {
  limit = "the tolerance of {@tolerance} kg/m³."
  match @outcome() {
    :no_minimum => @no_minimum_lines()
    :too_flat(flatness) => [
      :exactly("No density picked: the minimum is too shallow to trust"),
      with_density("The flatness, ", flatness, ", exceeds {limit}"),
    ]
    :no_trial_near(minimum) => [
      :exactly("No density picked: no trial is near the minimum"),
      with_density("The correlation is least at ", minimum, ", and no trial is within {limit}"),
    ]
    :picked(trial, _, flatness) => {
      correlation = rows[trial].words().list()[1]
      [
        :exactly("Picked {@densities()[trial]} kg/m³"),
        with_density(
          "Its correlation is {correlation}. The flatness, ",
          flatness,
          ", is within {limit}",
        ),
      ]
    }
  }
}

fn Job.trend_line(self) -> Line? {
  if try @trend is :given(gradient) {
    return :exactly("Trend removed: {F64(gradient)} mGal/km, as given.")
  }

  :picked(trial, _, _) = @outcome() else return :exactly("Trend removed: fitted at each density.")
  fitted = samples.model_gradient(@line, @densities()[trial])
  :with_figure("Trend removed: ", fitted, 0.0005 + 1e-9, " mGal/km, fitted at the picked density.")
}

fn Job.missed_minimum_line(self) -> Line? {
  :picked(_, minimum, _) = @outcome() else return none
  if @densities()[0] <= minimum <= @densities()[@count - 1] { return none }
  with_density("Warning: the correlation is least at ", minimum, ", which is outside the trials.")
}

fn Job.usable_fit(self) -> (F64, F64)? {
  (minimum, flatness) = try samples.model_minimum(@line, :fitted)
  if @is_sharp(flatness) { (minimum, flatness) } else { none }
}

fn Job.advice_line(self) -> Line? {
  if @trend == :fitted or @trend == :given(0) { return none }

  (fit_minimum, fit_flatness) = @usable_fit() else {
    return if @trend is none and @outcome() is :picked(_, _, _) {
      :exactly(unchecked)
    } else {
      none
    }
  }

  match @outcome() {
    :no_minimum => none
    :too_flat(_) => :exactly("Try --trend fit.")
    :no_trial_near(minimum) | :picked(_, minimum, _) => {
      gap = to_three_places((to_three_places(minimum) - to_three_places(fit_minimum)).abs())
      if gap <= 50.0 or gap <= to_three_places(fit_flatness) { return none }
      with_density("Warning: with --trend fit, the correlation is least at ", fit_minimum, ".")
    }
  }
}

fn number(text: Str) -> F64 { text.to_float() else panic("{text} isn't a number") }

fn expect_table(job: Job, rows: [Str]) {
  for at, density in job.densities() {
    cells = rows[at].words().list()
    correlation = samples.model_correlation(job.line, density, job.removed())
    expect number(cells[0]) == density
    expect (number(cells[1]) - correlation).abs() <= 0.00005 + 1e-9
    expect rows[at].ends_with("<- picked")
      == (job.outcome() is :picked(trial, _, _) and trial == at)
  }
}

fn expect_line(printed: Str, expected: Line) {
  match expected {
    :exactly(words) => expect printed == words
    :with_figure(before, value, error, after) => {
      expect printed.starts_with(before) and printed.ends_with(after)
      expect (number(printed[before.size..printed.size - after.size]) - value).abs() <= error
    }
  }
}

fn expect_closing_lines(job: Job, rows: [Str], closing: [Str]) {
  further = [job.trend_line(), job.missed_minimum_line(), job.advice_line()]
  expected = job.verdict_lines(rows) + further.filter_map(line => line)
  expect closing.size == expected.size
  for at, line in expected { expect_line(closing[at], line) }
}

fn expect_plot_repeats(closing: [Str]) {
  picture = read_file("plot.svg") else panic("there's no plot")
  expect reading.heading(picture)[1..].map(reading.words) == closing.map(line => "{line}")
}

fn expect_textbook_report(job: Job) {
  with_stations(job.file(), () => {
    run = run_command(job.arguments())
    printed = run.stdout.lines()
    (rows, closing) = (printed[1..job.count + 1], printed[job.count + 2..])
    expect run.exit_code == if job.outcome() is :picked(_, _, _) { 0 } else { 1 }
    expect_table(job, rows)
    expect_closing_lines(job, rows, closing)
    expect_plot_repeats(closing)
  })
}

test "a report for any file agrees with the textbook model" (
  readings: Readings,
  start: u16,
  step: u16,
  count: Few,
  tolerance: u16,
  trend: Trend?,
) with scenarios {
  line = samples.small_survey(readings)
  expect_textbook_report(Job { line, start, step: Int(step) + 1, count, tolerance, trend })
}

fn field_job(line: Survey, trend: Trend?, count: Few = 8) -> Job {
  Job { line, start: 1800, step: 200, count, tolerance: 200, trend }
}

type Gentle = AnyGradient where -3 <= it <= 3

// Random readings seldom have a minimum that's sharp enough to get advice.
test "a report for a hill on any gentle trend agrees with the textbook model" (
  added: Gentle,
  trend: Trend?,
) with scenarios {
  expect_textbook_report(field_job(samples.tilted(samples.flank(), added), trend))
}

test "a report with a given trend, and trials that may stop short, agrees with the textbook model" (
  given: Gentle,
  count: Few,
) with scenarios {
  expect_textbook_report(field_job(samples.flank(), :given(given), count))
}

// These have too few stations for a fit, an even slope and a shallow fitted minimum.
test "a report of a pick that a fit can't check agrees with the textbook model" with scenarios {
  file =
    each(sample_files.six_stations, sample_files.tilted_even_slope, sample_files.nearly_even_slope)
  expect_textbook_report(field_job(survey.parse(file), each(none, :given(0), :given(0.1))))
}
