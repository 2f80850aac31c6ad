// What follows from a pick's being justified, and what a verdict depends on.
part of verdict

proof fn pick_is_near_crossing(
  verdict: Verdict,
  stations: [Station],
  trend: Trend,
  densities: [Density],
  tolerance: Density,
) {
  spec left = remainders(stations, trend)

  require is_justified(verdict, stations, trend, densities, tolerance)

  claim if verdict is :picked(best, _) {
    covariance(left, best.density.units - tolerance.units - 1) > 0
      and covariance(left, best.density.units + tolerance.units + 1) < 0
  }

  if verdict is :picked(best, minimum) {
    center = minimum.density.units.value()
    reach = tolerance.units + 1
    correlation.covariance_from_minimum(left, center, best.density.units - reach)
    correlation.covariance_from_minimum(left, center, best.density.units + reach)
  }
}

proof fn varied_ground_is_not_level(stations: [Station]) {
  require stations.size >= 1, height_variance(as_surveyed(stations)) != 0
  claim any station in stations { station.elevation != stations[0].elevation }

  correlation.level_ground_has_no_variance(as_surveyed(stations), stations[0].elevation.units)
}

// Two surveys of the same ground that leave the same remainders get the same verdict.
pub proof fn same_remainders_same_verdict(
  a: Moments,
  b: Moments,
  densities: Densities,
  tolerance: Density,
) {
  require remainders(a.stations, :fitted) == remainders(b.stations, :fitted)
  require a.hh.value() == b.hh.value()
  claim if judge(a, :fitted, densities, tolerance) returns first
      and judge(b, :fitted, densities, tolerance) returns second {
    first == second
  }

  prove every one: Curve, other: Curve {
    if one.samples == other.samples { identical(one, other) }
  } by {
    correlation.curve_is_fixed(one, other)
  }
}
