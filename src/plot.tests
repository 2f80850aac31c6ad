import ./samples
import ./trials

fn hill_picture(densities: trials.Densities, tolerance: trials.Density) -> Text {
  svg(samples.hill(), verdict.assess(samples.hill(), densities, tolerance))
}

// Returns the `points` of each shape whose class is `class`.
fn shapes(picture: Str, class: Str) -> List<List<(F64, F64)>> {
  picture.lines().filter(line => line.contains("class='{class}'")).map(line => {
    (_, some(rest)) = line.cut_text("points='") else panic("a shape has points")
    rest.cut('\'').0.words().map(pair => {
      (x, some(y)) = pair.cut(',') else panic("a point has a comma")
      (x.to_float() else panic("x is a number"), y.to_float() else panic("y is a number"))
    })
  })
}

test "the heading gives the verdict" {
  expect hill_picture([2300, 2400, 2500], 200).contains(">Picked 2400 kg/m³<")
  expect not hill_picture([2300, 2400, 2500], 200).contains("Warning")
  expect hill_picture([2000, 2100], 200).contains("which is outside the trials")
  expect hill_picture([2400], 20)
    .contains(">No density picked: the minimum is too shallow to trust<")
}

test "the ground is drawn to scale, from left to right" {
  // The axis runs from 92.8 m at y = 660 to 167.2 m at y = 506.
  expect shapes(hill_picture([2400], 200), "surface")
    == [[(96.0, 645.1), (272.0, 603.7), (448.0, 520.91), (624.0, 583.0), (800.0, 634.75)]]
}
