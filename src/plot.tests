import ./samples
import ./survey { Measurement }

fn hill_picture(densities: trials.Densities, tolerance: trials.Density) -> Text {
  svg(samples.hill(), verdict.assess(samples.hill(), densities, tolerance))
}

// Returns the `points` of each shape whose class is `class`.
fn shapes(picture: Str, class: Str) -> List<List<(F64, F64)>> {
  picture.lines().filter(line => line.contains("class='{class}'")).map(line => {
    (_, some(rest)) = line.cut_text("points='") else panic("a shape has points")
    rest.cut('\'').0.words().map(pair => {
      (x, some(y)) = pair.cut(',') else panic("a point has a comma")
      (x.to_float() else panic("x is a number"), y.to_float() else panic("y is a number"))
    })
  })
}

test "the heading gives the verdict" {
  expect hill_picture([2300, 2400, 2500], 200).contains(">Picked 2400 kg/m³<")
  expect not hill_picture([2300, 2400, 2500], 200).contains("Warning")
  expect hill_picture([2000, 2100], 200).contains("which is outside the trials")
  expect hill_picture([2400], 20)
    .contains(">No density picked: the minimum is too shallow to trust<")
}

test "the ground is drawn to scale, from left to right" {
  // The axis runs from 92.8 m at y = 660 to 167.2 m at y = 506.
  expect shapes(hill_picture([2400], 200), "surface")
    == [[(96.0, 645.1), (272.0, 603.7), (448.0, 520.91), (624.0, 583.0), (800.0, 634.75)]]
}

test "each trial has one profile, and only the pick is highlighted" {
  picture = hill_picture([2300, 2400, 2500], 200)
  expect shapes(picture, "profile").size == 2 and shapes(picture, "picked").size == 1
  expect picture.lines()
    .any(line => line.contains("class='picked'") and line.contains(">2400 kg/m³<"))

  declined = hill_picture([2300, 2400, 2500], 20)
  expect shapes(declined, "profile").size == 3 and shapes(declined, "picked").is_empty()
}

test "the profiles are the textbook anomalies, drawn to one scale" {
  densities: trials.Densities = [2000, 2400, 2900]
  expected = densities.map(density => {
    anomalies = samples.model_anomalies(samples.hill(), trials.float(density))
    anomalies.map(anomaly => anomaly - anomalies[0])
  })

  // The summit has both extremes, and the frame is 366 high with 6% to spare at each end.
  (most, least) = (expected[0][2], expected[2][2])
  for trial, points in shapes(hill_picture(densities, 0), "profile") {
    for at, (x, y) in points {
      share = (0.06 + (expected[trial][at] - least) / (most - least)) / 1.12
      expect x == 96.0 + 176.0 * F64(at)
      expect (y - (492.0 - 366.0 * share)).abs() < 0.02
    }
  }
}

test "the key shows each trial's |r| in its profile's color, with the lightest at the top" {
  // r is 0.9756, 0.0447 and -0.9747, and the frame is 180 wide.
  picture = hill_picture([2300, 2400, 2500], 200)
  expect shapes(picture, "curve") == [[(1081.61, 141.11), (914.03, 393.0), (1081.44, 644.88)]]
  expect picture.contains("class='picked-dot' cx='914.03' cy='393.00'")
  for color in [colors.trial(0, 3), colors.trial(2, 3)] {
    expect picture.contains("class='profile' stroke='{color}'")
    expect picture.contains("class='dot' fill='{color}'")
  }

  expect not hill_picture([2300, 2400, 2500], 20).contains("class='picked-dot'")
}

fn is_inside(point: (F64, F64), frame: Frame) -> Bool {
  (x, y) = point
  F64(frame.left.units) / 100.0 <= x <= F64(frame.right.units) / 100.0
    and F64(frame.top.units) / 100.0 <= y <= F64(frame.bottom.units) / 100.0
}

fn expect_all_drawn_inside(line: Survey, densities: trials.Densities) {
  picture = svg(line, verdict.assess(line, densities, 200))
  curves = shapes(picture, "profile") + shapes(picture, "picked")
  expect curves.size == densities.size
  for points in curves {
    expect points.size == line.stations.size and points.map(point => point.0).is_sorted()
    expect points.all(point => is_inside(point, profiles_frame))
  }

  expect shapes(picture, "surface")[0].all(point => is_inside(point, topography_frame))
  expect shapes(picture, "curve")[0].all(point => is_inside(point, correlations_frame))
}

test "any survey is drawn whole, in order and inside the frames" (
  stations: List<survey.Station>,
  densities: trials.Densities,
) {
  line = Survey.new(stations) catch _ { return }
  expect_all_drawn_inside(line, densities)
}

test "the most extreme survey is drawn inside the frames" {
  far: Measurement = 10_000_000
  line = Survey.new([
    survey.Station { distance: -far, elevation: -far, gravity: each(far, -far) },
    survey.Station { distance: 0, elevation: each(far, -9_999_999.999999), gravity: 0 },
    survey.Station { distance: far, elevation: each(far, -far), gravity: each(far, -far) },
  ])
  expect_all_drawn_inside(line, [0, 10_000_000])
}
