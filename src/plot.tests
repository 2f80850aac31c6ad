import ./assessment { assess, without_advice }
import ./reading { Scale, attribute, elements, number, shapes, words }
import ./regional { Gradient, Trend }
import ./samples { Readings }
import ./survey { Measurement }

pub fn draw(line: Survey, assessment: Assessment) -> Text {
  svg(line, assessment, profile.for_trials(line, assessment))
}

fn hill_picture(densities: trials.Densities, tolerance: trials.Density) -> Text {
  draw(samples.hill(), assess(samples.hill(), densities, tolerance))
}

test "the heading gives the verdict" {
  expect hill_picture([2300, 2400, 2500], 200).contains(">Picked 2400 kg/m³<")
  expect elements(hill_picture([2300, 2400, 2500], 200), "warning").map(words)
    == ["Warning: a fit can't check this pick for a regional trend."]
  expect hill_picture([2200, 2300], 200).contains("which is outside the trials")
  expect hill_picture([2400], 20)
    .contains(">No density picked: the minimum is too shallow to trust<")
}

test "if no trial is near the minimum, the heading says so, and nothing is highlighted" {
  picture = hill_picture([1000, 3000], 200)
  expect elements(picture, "headline").map(words)
    == ["No density picked: no trial is near the minimum"]
  expect elements(picture, "reason").map(words) == [
    "The correlation is least at 2401.015 kg/m³, and no trial is within the tolerance of 200 kg/m³.",
  ]
  expect ["warning", "picked", "halo", "picked-dot"].all(
    class => elements(picture, class).is_empty()
  )
  expect_true_picture(samples.hill(), [1000, 3000], 200)
}

test "the heading for no trial near the minimum fits, even with the longest figures" {
  // The rise is a millionth of a meter, so the minimum is about -4.8 × 10^17.
  line = samples.survey_of(List.filled_by(6, at => if at % 2 == 0 {
    (0, 10_000_000)
  } else {
    (0.000001, -10_000_000)
  }))

  assessment = assess(line, [2400], 9_999_999.999)
  expect assessment.verdict is :no_trial_near(_)

  // These words average less than 0.6 em a character, even in a wide font.
  class = each("headline", "reason")
  [text] = elements(draw(line, assessment), class) else panic("there's one {class}")
  expect number(text, "x") + 0.6 * font_size(class) * F64(words(text).char_count()) <= 1120.0
}

test "the heading fits with a fitted trend, whose minimum can have the most digits" {
  // The ground is within 10^-18 m of an even slope.
  line = Survey.new(List.filled_by(7, at => survey.Station {
    distance: Quantity.units((at - 3) * 3_333_000_000_000 + at % 2),
    elevation: Quantity.units(at),
    gravity: if at % 2 == 0 { -10_000_000 } else { 10_000_000 },
  }))

  picture = draw(line, assess(line, [2400], 9_999_999.999, :fitted))
  reason = elements(picture, "reason")[0]
  expect words(reason).contains(" at -1589792511328404483663248")

  // In DejaVu Sans, which is wide, this line measures 0.53 em a character.
  expect number(reason, "x") + 0.55 * font_size("reason") * F64(words(reason).char_count())
    <= 1120.0
}

table font_size(class: Str) -> F64 {
  "heading"  => 13.0
  "headline" => 24.0
  else       => 14.0
}

// A line reaches less than 1 em above its baseline, and 0.25 em below it.
fn expect_heading_clears_panels(picture: Str, line_count: Int) {
  expect reading.heading(picture).size == line_count

  var bottom = 0.0
  for text in reading.heading(picture) {
    size = font_size(attribute(text, "class"))
    expect number(text, "y") - size >= bottom
    bottom = number(text, "y") + 0.25 * size
  }

  // A tick's label may stand 8 pixels above its panel.
  expect elements(picture, "border").all(border => bottom < number(border, "y") - 8.0)
}

test "the heading's lines clear each other and the panels, with a trend and a warning" {
  (densities, line_count): (trials.Densities, Int) = each(([2400, 2500], 4), ([2200, 2300], 5))
  assessment = assess(samples.hill(), densities, 200, :given(0))
  expect_heading_clears_panels(draw(samples.hill(), assessment), line_count)
}

test "the heading ends with the advice, and clears the panels with two warnings" {
  picture = draw(samples.flank(), assess(samples.flank(), [2500, 2600], 200))
  expect_heading_clears_panels(picture, 5)
  expect reading.heading(picture)[3..].map(words) == [
    "Warning: the correlation is least at 2669.999 kg/m³, which is outside the trials.",
    "Warning: with --trend fit, the correlation is least at 2391.864 kg/m³.",
  ]
}

test "the longest heading, with a given trend and two warnings, clears the panels" {
  picture = draw(samples.flank(), assess(samples.flank(), [2700, 2800], 200, :given(-0.8)))
  expect_heading_clears_panels(picture, 6)
  expect reading.heading(picture)[3..].map(words) == [
    "Trend removed: -0.8 mGal/km, as given.",
    "Warning: the correlation is least at 2940.121 kg/m³, which is outside the trials.",
    "Warning: with --trend fit, the correlation is least at 2391.864 kg/m³.",
  ]
}

test "advice changes nothing in the picture but its heading" (added: Gradient, trend: Trend?) {
  line = samples.tilted(samples.flank(), added)
  assessment = assess(line, [2700, 2800], 200, trend)
  picture = draw(line, assessment)
  expect_heading_clears_panels(picture, report.text(assessment).lines().size - 3)

  without = draw(line, without_advice(assessment))
  expect picture.cut_text("<line ").1 == without.cut_text("<line ").1
}

test "the ground is drawn to scale, from left to right" {
  // The axis runs from 92.8 m at y = 660 to 167.2 m at y = 506.
  expect shapes(hill_picture([2400], 200), "surface") == [
    [
      (96.0, 645.1),
      (236.8, 603.7),
      (377.6, 520.91),
      (518.4, 583.0),
      (659.2, 634.75),
      (800.0, 597.49),
    ],
  ]
}

test "each trial has one profile, and only the pick is highlighted" {
  picture = hill_picture([2300, 2400, 2500], 200)
  expect shapes(picture, "profile").size == 2 and shapes(picture, "picked").size == 1
  expect picture.lines()
    .any(line => line.contains("class='picked'") and line.contains(">2400 kg/m³<"))

  declined = hill_picture([2300, 2400, 2500], 20)
  expect shapes(declined, "profile").size == 3 and shapes(declined, "picked").is_empty()
}

test "the profiles are the textbook anomalies, drawn to one scale" {
  densities: trials.Densities = [2000, 2400, 2900]
  expected = densities.map(density => {
    anomalies = samples.model_anomalies(samples.hill(), F64(density))
    anomalies.map(anomaly => anomaly - anomalies[0])
  })

  // The summit has both extremes, and the frame is 366 high with 6% to spare at each end.
  (most, least) = (expected[0][2], expected[2][2])
  for trial, points in shapes(hill_picture(densities, 0), "profile") {
    for at, (x, y) in points {
      share = (0.06 + (expected[trial][at] - least) / (most - least)) / 1.12
      expect x == F64(960 + 1408 * at) / 10.0
      expect (y - (492.0 - 366.0 * share)).abs() < 0.02
    }
  }
}

test "the key shows each trial's |r| in its profile's color, with the lightest at the top" {
  // r is 0.9756, 0.0447 and -0.9747, and the frame is 180 wide.
  picture = hill_picture([2300, 2400, 2500], 200)
  expect shapes(picture, "curve") == [[(1081.6, 141.11), (914.04, 393.0), (1081.44, 644.88)]]
  expect picture.contains("class='picked-dot' cx='914.04' cy='393.00'")
  for color in [colors.trial(0, 3), colors.trial(2, 3)] {
    expect picture.contains("class='profile' stroke='{color}'")
    expect picture.contains("class='dot' fill='{color}'")
  }

  expect not hill_picture([2300, 2400, 2500], 20).contains("class='picked-dot'")
}

fn is_inside(point: (F64, F64), frame: Frame) -> Bool {
  (x, y) = point
  F64(frame.left.units) / 100.0 <= x <= F64(frame.right.units) / 100.0
    and F64(frame.top.units) / 100.0 <= y <= F64(frame.bottom.units) / 100.0
}

fn expect_all_drawn_inside(line: Survey, densities: trials.Densities, trend: Trend?) {
  picture = draw(line, assess(line, densities, 200, trend))
  curves = shapes(picture, "profile") + shapes(picture, "picked")
  expect curves.size == densities.size
  for points in curves {
    expect points.size == line.stations.size and points.map(point => point.0).is_sorted()
    expect points.all(point => is_inside(point, profiles_frame))
  }

  expect shapes(picture, "surface")[0].all(point => is_inside(point, topography_frame))
  expect shapes(picture, "curve")[0].all(point => is_inside(point, correlations_frame))
}

test "any survey is drawn whole, in order and inside the frames" (
  stations: List<survey.Station>,
  densities: trials.Densities,
  trend: Trend?,
) {
  line = Survey.new(stations) catch _ { return }
  expect_all_drawn_inside(line, densities, trend)
}

test "the most extreme survey is drawn inside the frames" {
  far: Measurement = 10_000_000
  line = Survey.new([
    survey.Station { distance: -far, elevation: -far, gravity: each(far, -far) },
    survey.Station { distance: 0, elevation: each(far, -9_999_999.999999), gravity: 0 },
    survey.Station { distance: far, elevation: each(far, -far), gravity: each(far, -far) },
  ])
  trend: Trend? = each(none, :given(-100), :given(100), :fitted)
  expect_all_drawn_inside(line, [0, 10_000_000], trend)
}

test "a fitted profile is drawn inside its frame, though it's wider than any anomaly" {
  // A cliff in the middle sets a steep slope, and the two ends are far out along it.
  far: Measurement = 10_000_000
  line = Survey.new(List.filled_by(200, at => survey.Station {
    distance: if at == 0 { -500 } else if at == 199 { 700 } else { Measurement(at) },
    elevation: if at < 100 { -far } else { far },
    gravity: 0,
  }))

  assessment = assess(line, [10_000_000], 200, :fitted)
  expect profile.for_trials(line, assessment)[0].points.any(point => point.y > 20_000_000_000)
  expect_all_drawn_inside(line, [0, 10_000_000], :fitted)
}

data Scales { distance: Scale, anomaly: Scale, elevation: Scale, size: Scale, density: Scale }

// The profiles have no labels for distance, so they're read against the topography's.
fn scales_of(picture: Str) -> Scales {
  [upper, lower, key] = elements(picture, "border") else panic("there are three panels")
  Scales {
    distance: reading.scale_below(picture, lower),
    anomaly: reading.scale_beside(picture, upper),
    elevation: reading.scale_beside(picture, lower),
    size: reading.scale_below(picture, key),
    density: reading.scale_beside(picture, key),
  }
}

fn expect_even_labels(picture: Str, scales: Scales) {
  across = [scales.distance, scales.size]
  upright = [scales.anomaly, scales.elevation, scales.density]
  grid = elements(picture, "grid")
  for (group, from, to) in [(across[..], "x1", "x2"), (upright[..], "y1", "y2")] {
    for scale in group {
      for label in scale.labels {
        expect scale.reads(label.pixel, label.value)
        expect grid.any(line => number(line, from) == label.pixel == number(line, to))
      }
    }
  }

  expect across.all(scale => scale.is_forward()) and scales.density.is_forward()
  expect not scales.anomaly.is_forward() and not scales.elevation.is_forward()
}

fn expect_reads_as(shape: Str, x_scale: Scale, xs: [F64], y_scale: Scale, ys: [F64]) {
  expect reading.points(shape).size == xs.size
  for at, (x, y) in reading.points(shape) {
    expect x_scale.reads(x, xs[at]) and y_scale.reads(y, ys[at])
  }
}

// Measures all that's drawn against the labels, and compares it with the textbook model.
fn expect_true_picture(
  line: Survey,
  densities: trials.Densities,
  tolerance: Density,
  trend: Trend? = none,
) {
  assessment = assess(line, densities, tolerance, trend)
  removed = trend else :given(0)
  picture = draw(line, assessment)
  scales = scales_of(picture)
  expect_even_labels(picture, scales)

  distances = line.stations.map(station => samples.float(station.distance))
  heights = line.stations.map(station => samples.float(station.elevation))
  [surface] = elements(picture, "surface") else panic("the ground has one surface")
  expect_reads_as(surface, scales.distance, distances, scales.elevation, heights)
  [ground] = shapes(picture, "ground") else panic("the ground has one fill")
  expect ground[1..ground.size - 1] == reading.points(surface)

  // Each trial takes the next line and dot of its kind, and none may be left over.
  var plain = elements(picture, "profile"), dots = elements(picture, "dot")
  var picked = elements(picture, "picked"), picked_dots = elements(picture, "picked-dot")
  lowest = heights.find_min_by(height => height) else panic("there's a station")
  for density in densities {
    is_picked = assessment.verdict is :picked(trial, _) and trial.density == density
    shape = if is_picked { picked.remove(0) } else { plain.remove(0) }
    expect words(shape) == "{F64(density)} kg/m³"
    anomalies = samples.model_anomalies(line, F64(density), removed)
    relative = anomalies.map(anomaly => anomaly - anomalies[lowest])
    expect_reads_as(shape, scales.distance, distances, scales.anomaly, relative)

    dot = if is_picked { picked_dots.remove(0) } else { dots.remove(0) }
    size = samples.model_correlation(line, F64(density), removed).abs()
    expect scales.size.reads(number(dot, "cx"), size)
    expect scales.density.reads(number(dot, "cy"), F64(density))
    expect is_picked or attribute(dot, "fill") == attribute(shape, "stroke")
  }

  expect (plain + dots + picked + picked_dots).is_empty()
  expect shapes(picture, "halo") == shapes(picture, "picked")
  for (stem, dot) in [("stem", "dot"), ("picked-stem", "picked-dot")] {
    expect elements(picture, stem).map(tag => (number(tag, "x2"), number(tag, "y2")))
      == elements(picture, dot).map(tag => (number(tag, "cx"), number(tag, "cy")))
  }
}

test "wherever the pick is among the trials, the highlighted line reads as its anomalies" {
  densities: trials.Densities = each([2400, 2500, 2600], [2300, 2400, 2500], [2200, 2300, 2400])
  expect assess(samples.hill(), densities, 200).picked_density() == 2400
  expect_true_picture(samples.hill(), densities, 200)
}

test "a survey below sea level, whose lowest station isn't the first, reads true" {
  valley = samples.survey_of([
    (-20, 50.1),
    (-85.5, 63.7),
    (-140, 75.1),
    (-60, 58.3),
    (15, 42.8),
    (-5, 46.9),
  ])
  expect_true_picture(valley, [2000, 2212.5, 2425, 2637.5], each(0, 200))
}

test "any picture, read against its own labels, gives the survey's values" (
  readings: Readings,
  densities: trials.Densities,
  tolerance: Density,
  trend: Trend?,
) {
  expect_true_picture(samples.small_survey(readings), densities, tolerance, trend)
}

test "each axis's title is beside the labels that it names" {
  picture = hill_picture([2300, 2400, 2500], 200)
  titles = elements(picture, "axis-title")

  // An upright title is rotated, so its x is how far up the page it is.
  expect titles.map(title => (words(title), number(title, "x"), number(title, "y"))) == [
    ("Bouguer anomaly, from the lowest station (mGal)", -309.0, 30.0),
    ("Distance (m)", 448.0, 702.0),
    ("Elevation (m)", -583.0, 30.0),
    ("|Correlation with elevation|", 996.0, 702.0),
    ("Trial density (kg/m³)", -393.0, 840.0),
  ]
}

test "a fitted picture reads true, with a pick or without" {
  expect_true_picture(samples.flank(), [2300, 2400, 2500, 2600], each(0, 200), :fitted)
}

// Leaves out the lines that report a trend.
fn without_trend_line(picture: Str) -> List<Text> {
  picture.lines().filter(line => not line.contains(">Trend removed: ")).map(line => "{line}")
}

test "a straight gradient in the readings changes nothing in a fitted picture but its trend" (
  readings: Readings,
  densities: trials.Densities,
  tolerance: Density,
  gradient: Gradient,
) {
  for line in [samples.small_survey(readings), samples.flank()] {
    tilted = samples.tilted(line, gradient)
    plain = assess(line, densities, tolerance, :fitted)
    moved = assess(tilted, densities, tolerance, :fitted)
    expect moved.trials == plain.trials and moved.verdict == plain.verdict
    expect profile.for_trials(tilted, moved) == profile.for_trials(line, plain)
    expect without_trend_line(draw(tilted, moved)) == without_trend_line(draw(line, plain))
  }
}

test "with a trend, even of 0, the anomaly's title says that it's removed" {
  assessment = assess(samples.hill(), [2400], 200, each(:given(0), :given(1.5), :fitted))
  expect words(elements(draw(samples.hill(), assessment), "axis-title")[0])
    == "Bouguer anomaly, trend removed, from the lowest station (mGal)"
}

test "the pick is drawn in heavy red, over the other profiles" {
  picture = hill_picture([2300, 2400, 2500], 200)
  expect picture.contains(`.picked, .picked-stem { stroke: #d81b3c; stroke-width: 3.5 }`)
  (_, some(after)) = picture.cut_text("class='picked'") else panic("there's a pick")
  expect not after.contains("class='profile'") and not after.contains("class='halo'")
}
