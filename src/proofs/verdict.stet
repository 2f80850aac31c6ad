// What a verdict depends on.
part of verdict

// Two surveys of the same ground that leave the same remainders get the same verdict.
pub proof fn same_remainders_same_verdict(
  a: Moments,
  b: Moments,
  densities: Densities,
  tolerance: Density,
) {
  require remainders(a.stations, :fitted) == remainders(b.stations, :fitted)
  require a.hh.value() == b.hh.value()
  claim if judge(a, :fitted, densities, tolerance) returns first
      and judge(b, :fitted, densities, tolerance) returns second {
    first == second
  }

  prove every one: Curve, other: Curve {
    if one.samples == other.samples { identical(one, other) }
  } by {
    correlation.curve_is_fixed(one, other)
  }
}
