// What a pick guarantees. These rule out the ways that one could mislead a surveyor, and all follow
// from the claims on `assess` and `judge`.
part of assessment

// A survey that can't tell densities apart never gets one.
pub proof fn pick_needs_stations_and_relief(
  line: Survey,
  densities: Densities,
  tolerance: Density,
  trend: Trend?,
) {
  claim if assess(line, densities, tolerance, trend) returns found
      and found.verdict is :picked(_, _) {
    line.stations.size >= (if trend is some(:fitted) { 7 } else { 6 })
      and any station in line.stations { station.elevation != line.stations[0].elevation }
  } by {
    if assess(line, densities, tolerance, trend) returns found and found.verdict is :picked(_, _) {
      varied_ground_is_not_level(line.stations)
    }
  }
}

// All the densities whose |r| is at most 0.71, tried or not, are within twice the tolerance of each
// other.
pub proof fn pick_is_not_one_of_a_wide_range(
  line: Survey,
  densities: Densities,
  tolerance: Density,
  trend: Trend?,
  a: Int,
  b: Int,
) {
  spec left = remainders(line.stations, regional.or_zero(trend))

  require is_weakly_correlated(left, a), is_weakly_correlated(left, b)

  claim if assess(line, densities, tolerance, trend) returns found
      and found.verdict is :picked(_, _) {
    b - a <= 2 * tolerance.units
  } by {
    if assess(line, densities, tolerance, trend) returns found
        and found.verdict is :picked(_, minimum) {
      correlation.weak_densities_are_close(left, minimum.flatness.units.value(), a, b)
    }
  }
}

// The correlation changes sign within the tolerance of a pick, give or take the last place that's
// printed.
pub proof fn pick_is_near_crossing(
  line: Survey,
  densities: Densities,
  tolerance: Density,
  trend: Trend?,
) {
  spec left = remainders(line.stations, regional.or_zero(trend))
  spec reach = tolerance.units + 1
  claim if assess(line, densities, tolerance, trend) returns found
      and found.verdict is :picked(best, _) {
    covariance(left, best.density.units - reach) > 0
      and covariance(left, best.density.units + reach) < 0
  } by {
    if assess(line, densities, tolerance, trend) returns found {
      justified_pick_is_near_crossing(
        found.verdict,
        line.stations,
        regional.or_zero(trend),
        densities,
        tolerance,
      )
    }
  }
}

// Without a trend, a pick that has no warning was checked by a usable fit, which agreed.
pub proof fn unwarned_pick_was_checked(line: Survey, densities: Densities, tolerance: Density) {
  claim if assess(line, densities, tolerance, none) returns found
      and judge(Moments.new(line), :fitted, densities, tolerance) returns fitted
      and found.verdict is :picked(_, minimum)
      and found.advice is none | some(:try_fit) {
    fitted is :picked(_, fit) | :no_trial_near(fit)
      and is_usable_fit(fit, line.stations, tolerance)
      and not advice.is_moved_by_fit(minimum, fit)
  }
}

// Whether a fit is usable, and has this minimum.
spec fn is_usable_fit(fit: Minimum, stations: [Station], tolerance: Density) -> Bool {
  left = remainders(stations, :fitted)
  stations.size >= 7
    and height_variance(as_surveyed(stations)) != 0
    and height_variance(left) != 0
    and is_minimum(left, fit.density.units.value())
    and is_flatness(left, fit.flatness.units.value())
    and fit.flatness.units.value() <= tolerance.units
}

proof fn justified_pick_is_near_crossing(
  verdict: Verdict,
  stations: [Station],
  trend: Trend,
  densities: [Density],
  tolerance: Density,
) {
  spec left = remainders(stations, trend)

  require is_justified(verdict, stations, trend, densities, tolerance)

  claim if verdict is :picked(best, _) {
    covariance(left, best.density.units - tolerance.units - 1) > 0
      and covariance(left, best.density.units + tolerance.units + 1) < 0
  }

  if verdict is :picked(best, minimum) {
    center = minimum.density.units.value()
    reach = tolerance.units + 1
    correlation.covariance_from_minimum(left, center, best.density.units - reach)
    correlation.covariance_from_minimum(left, center, best.density.units + reach)
  }
}

proof fn varied_ground_is_not_level(stations: [Station]) {
  require stations.size >= 1, height_variance(as_surveyed(stations)) != 0
  claim any station in stations { station.elevation != stations[0].elevation }

  correlation.level_ground_has_no_variance(as_surveyed(stations), stations[0].elevation.units)
}
