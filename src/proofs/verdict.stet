// What follows from a pick's being justified.
part of verdict

proof fn pick_is_near_crossing(
  verdict: Verdict,
  stations: [Station],
  trend: Trend,
  densities: [Density],
  tolerance: Density,
) {
  spec left = remainders(stations, trend)

  require is_justified(verdict, stations, trend, densities, tolerance)

  claim if verdict is :picked(best, _) {
    covariance(left, best.density.units - tolerance.units - 1) > 0
      and covariance(left, best.density.units + tolerance.units + 1) < 0
  }

  if verdict is :picked(best, minimum) {
    center = minimum.density.units.value()
    reach = tolerance.units + 1
    correlation.covariance_from_minimum(left, center, best.density.units - reach)
    correlation.covariance_from_minimum(left, center, best.density.units + reach)
  }
}

proof fn varied_ground_is_not_level(stations: [Station]) {
  require stations.size >= 1, height_variance(as_surveyed(stations)) != 0
  claim any station in stations { station.elevation != stations[0].elevation }

  correlation.level_ground_has_no_variance(as_surveyed(stations), stations[0].elevation.units)
}
