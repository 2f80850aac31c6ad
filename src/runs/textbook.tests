// Whole reports, against the textbook model in samples.tests.
import server/scenarios { read_file, run_command }
import ../main { unchecked, with_stations }
import ../reading
import ../regional
import ../sample_files
import ../samples { Readings }
import ../survey

type Few = Int where 1 <= it <= 8

// Returns the numbers in a line of the report. Punctuation may follow one.
fn numbers_in(line: Str) -> List<F64> {
  line.words().filter_map(word => word.trim_chars(ascii_set(",.")).to_float())
}

fn to_three_places(value: F64) -> F64 { (value * 1000.0).round() / 1000.0 }

fn expect_textbook_report(
  line: survey.Survey,
  start: u16,
  step: u16,
  count: Few,
  tolerance: u16,
  trend: regional.Trend?,
) {
  // The file is in reverse order, and its columns aren't in the usual one.
  rows = line.stations.reversed().map(s => "{s.gravity},{s.distance},{s.elevation}\n")
  densities = List.filled_by(count, at => F64(start) + F64(at) * (F64(step) + 1.0))
  removed = trend else :given(0)
  correlations = densities.map(density => samples.model_correlation(line, density, removed))
  with_stations("gravity,distance,elevation\n{rows.join("")}", () => {
    range = "--start {start} --step {Int(step) + 1} --count {count}"
    option = if trend is none { "" } else { " --trend {removed}" }
    run = run_command("line.csv -o plot.svg {range} --tolerance {tolerance}{option}")
    printed = run.stdout.lines()
    trial_rows = printed[1..count + 1]
    for at, row in trial_rows {
      expect numbers_in(row)[0] == densities[at]
      expect (numbers_in(row)[1] - correlations[at]).abs() <= 0.00005 + 1e-9
    }

    // The plot's heading repeats the verdict.
    var closing = printed[count + 2..].map(text => "{text}")
    picture = read_file("plot.svg") else panic("there's no plot")
    expect reading.heading(picture)[1..].map(element => reading.words(element)) == closing

    if trend is some(:given(gradient)) {
      expect closing.remove(2) == "Trend removed: {F64(gradient)} mGal/km, as given."
    }

    marked = trial_rows.filter(row => row.ends_with("<- picked")).map(row => numbers_in(row))
    if trend is some(:fitted) {
      removal = closing.remove(2)
      if marked is [[density, _]] {
        expect (numbers_in(removal)[0] - samples.model_gradient(line, density)).abs()
          <= 0.0005 + 1e-9
      } else {
        expect removal == "Trend removed: fitted at each density."
      }
    }

    (minimum, flatness) = samples.model_minimum(line, removed) else {
      expect run.exit_code == 1 and marked.is_empty() and closing.size == 2
      return
    }

    // The reason ends with the figure that decided it, and then the tolerance.
    [.., figure, printed_tolerance] = numbers_in(closing[1]) else panic("there's a reason")
    expect printed_tolerance == F64(tolerance)

    nearest = densities.min_by(density => (density - minimum).abs()) else panic("there's a trial")
    is_flat = to_three_places(flatness) > F64(tolerance)
    is_far = (nearest - to_three_places(minimum)).abs() > F64(tolerance)
    if (trend is none or (trend is some(:given(gradient)) and gradient != 0))
        and samples.model_minimum(line, :fitted) is some((fit_minimum, fit_flatness))
        and to_three_places(fit_flatness) <= F64(tolerance) {
      gap = to_three_places((to_three_places(minimum) - to_three_places(fit_minimum)).abs())
      if is_flat {
        expect closing.pop() == "Try --trend fit."
      } else if gap > 50.0 and gap > to_three_places(fit_flatness) {
        warning = closing.pop() else panic("there's a verdict")
        expect warning.starts_with("Warning: with --trend fit, ")
        expect (numbers_in(warning)[0] - fit_minimum).abs() <= 0.0005 + 1e-6
      }
    } else if trend is none and not is_flat and not is_far {
      expect closing.pop() == unchecked
    }

    expect (figure - if is_far and not is_flat { minimum } else { flatness }).abs() <= 0.0005 + 1e-6
    if is_flat or is_far {
      expect run.exit_code == 1 and marked.is_empty() and closing.size == 2
      expect closing[0].ends_with(if is_flat { "shallow to trust" } else { "near the minimum" })
      return
    }

    expect run.exit_code == 0 and closing[0] == "Picked {nearest} kg/m³"
    expect marked == [[nearest, numbers_in(closing[1])[0]]]
    if densities[0] <= minimum <= densities[count - 1] {
      expect closing.size == 2
    } else {
      expect closing.size == 3 and (numbers_in(closing[2])[0] - minimum).abs() <= 0.0005 + 1e-6
    }
  })
}

test "a report for any file agrees with the textbook model" (
  readings: Readings,
  start: u16,
  step: u16,
  count: Few,
  tolerance: u16,
  trend: regional.Trend?,
) with scenarios {
  expect_textbook_report(samples.small_survey(readings), start, step, count, tolerance, trend)
}

type Gentle = regional.AnyGradient where -3 <= it <= 3

// Random readings seldom have a minimum that's sharp enough to get advice.
test "a report for a hill on any gentle trend agrees with the textbook model" (
  added: Gentle,
  trend: regional.Trend?,
) with scenarios {
  expect_textbook_report(samples.tilted(samples.flank(), added), 1800, 199, 8, 200, trend)
}

test "a report with a given trend, and trials that may stop short, agrees with the textbook model" (
  given: Gentle,
  count: Few,
) with scenarios {
  expect_textbook_report(samples.flank(), 1800, 199, count, 200, :given(given))
}

test "a report of a pick that a fit can't check agrees with the textbook model" with scenarios {
  line = survey.parse(
    each(sample_files.six_stations, sample_files.tilted_even_slope, sample_files.nearly_even_slope)
  )
  expect_textbook_report(line, 1800, 199, 8, 200, each(none, :given(0), :given(0.1)))
}
