// Why the trial with the smallest covariance is the one with the smallest |r|.
//
// At every density, variance × height variance = covariance² + unexplained, where `unexplained`
// doesn't depend on the density and is never negative. So r² = covariance² / (covariance² +
// unexplained), which rises with covariance².
part of correlation

proof fn sums_shift(stations: [Station], density: Int) {
  claim anomaly_sum(stations, density)
    == anomaly_sum(stations, 0) - 4193 * density * height_sum(stations)
  claim products(stations, density)
    == products(stations, 0) - 4193 * density * height_squares(stations)
  claim anomaly_squares(stations, density)
    == anomaly_squares(stations, 0)
      - 2 * 4193 * density * products(stations, 0)
      + 4193 * density * 4193 * density * height_squares(stations)

  if stations.size > 0 { sums_shift(stations[..stations.size - 1], density) }
}

proof fn moments_shift(stations: [Station], density: Int) {
  claim covariance(stations, density)
    == covariance(stations, 0) - 4193 * density * height_variance(stations)
  claim variance(stations, density)
    == variance(stations, 0)
      - 4193 * density * (covariance(stations, 0) + covariance(stations, density))

  sums_shift(stations, density)
}

// The sum of (a × anomaly + b × height + c)², multiplied out.
proof fn squares_are_not_negative(stations: [Station], a: Int, b: Int, c: Int) {
  claim a * a * anomaly_squares(stations, 0)
      + b * b * height_squares(stations)
      + c * c * stations.size
      + 2 * a * b * products(stations, 0)
      + 2 * a * c * anomaly_sum(stations, 0)
      + 2 * b * c * height_sum(stations)
    >= 0

  if stations.last() is some(last) {
    squares_are_not_negative(stations[..stations.size - 1], a, b, c)
    term = a * anomaly(last, 0) + b * height(last) + c
    prove term * term >= 0
  }
}

// The variance of a × anomaly + b × height.
proof fn variance_is_not_negative(stations: [Station], a: Int, b: Int) {
  require stations.size >= 1
  claim a * a * variance(stations, 0)
      + 2 * a * b * covariance(stations, 0)
      + b * b * height_variance(stations)
    >= 0

  n = stations.size
  squares_are_not_negative(
    stations,
    n * a,
    n * b,
    -a * anomaly_sum(stations, 0) - b * height_sum(stations),
  )
  prove n * (
    a * a * variance(stations, 0) + 2 * a * b * covariance(stations, 0)
      + b * b * height_variance(stations)
  ) >= 0
}

proof fn cauchy_schwarz(stations: [Station]) {
  require stations.size >= 1, height_variance(stations) != 0
  claim height_variance(stations) > 0 and unexplained(stations) >= 0

  variance_is_not_negative(stations, 0, 1)
  variance_is_not_negative(stations, height_variance(stations), -covariance(stations, 0))

  // That second variance, multiplied out.
  prove height_variance(stations) * unexplained(stations) >= 0
}

proof fn variance_splits(stations: [Station], density: Int) {
  claim variance(stations, density) * height_variance(stations)
    == covariance(stations, density) * covariance(stations, density) + unexplained(stations)

  moments_shift(stations, density)
}

// So |r| is at most 1, and nothing varies with level ground.
proof fn covariance_is_bounded(stations: [Station], density: Int) {
  require stations.size >= 1
  claim covariance(stations, density) * covariance(stations, density)
    <= variance(stations, density) * height_variance(stations)

  variance_splits(stations, density)
  if height_variance(stations) != 0 {
    cauchy_schwarz(stations)
  } else {
    // Any covariance would make this variance negative.
    variance_is_not_negative(stations, 1, 0)
    variance_is_not_negative(stations, 1, -(variance(stations, 0) + 1) * covariance(stations, 0))
    prove covariance(stations, 0) == 0
  }
}

proof fn shares_rise(a: Int, b: Int, variance_a: Int, variance_b: Int, scale: Int, rest: Int) {
  require max(a, -a) <= max(b, -b), scale > 0, rest >= 0
  require variance_a * scale == a * a + rest, variance_b * scale == b * b + rest
  claim a * a * variance_b <= b * b * variance_a
  prove a * a <= b * b
  prove scale * (b * b * variance_a - a * a * variance_b) == (b * b - a * a) * rest
}

proof fn smaller_covariance_correlates_no_more(stations: [Station], a: Density, b: Density) {
  require stations.size >= 1, height_variance(stations) != 0
  require covariance_size(stations, a.units) <= covariance_size(stations, b.units)
  claim correlates_no_more(stations, a, b)

  cauchy_schwarz(stations)
  variance_splits(stations, a.units)
  variance_splits(stations, b.units)  // Both densities leave the same part unexplained.
  shares_rise(
    covariance(stations, a.units),
    covariance(stations, b.units),
    variance(stations, a.units),
    variance(stations, b.units),
    height_variance(stations),
    unexplained(stations),
  )
}

proof fn nearest_crossing_is_minimum(stations: [Station], density: Int) {
  spec slope = 4193 * height_variance(stations)

  require slope > 0, -slope <= 2 * (density * slope - covariance(stations, 0)) <= slope

  claim is_minimum(stations, density)

  moments_shift(stations, density - 1)
  moments_shift(stations, density)
  moments_shift(stations, density + 1)
}

// The minimum is rounded by at most half a thousandth, and a density that isn't within the
// tolerance is at least a whole thousandth further from it than one that is.
pub proof fn near_density_correlates_no_more(
  stations: [Station],
  minimum: Int,
  tolerance: Density,
  near: Density,
  far: Density,
) {
  require stations.size >= 1, height_variance(stations) != 0, is_minimum(stations, minimum)
  require is_within(near, minimum, tolerance), not is_within(far, minimum, tolerance)
  claim correlates_no_more(stations, near, far)

  covariance_from_minimum(stations, minimum, near.units)
  covariance_from_minimum(stations, minimum, far.units)
  smaller_covariance_correlates_no_more(stations, near, far)
}

// The covariance falls in a straight line, and crosses zero within half a thousandth of `minimum`.
pub proof fn covariance_from_minimum(stations: [Station], minimum: Int, density: Int) {
  spec slope = 4193 * height_variance(stations)

  require stations.size >= 1, height_variance(stations) != 0, is_minimum(stations, minimum)

  claim slope > 0 and -slope <= 2 * covariance(stations, minimum) <= slope
  claim covariance(stations, density) == covariance(stations, minimum) - slope * (density - minimum)

  cauchy_schwarz(stations)
  moments_shift(stations, minimum - 1)
  moments_shift(stations, minimum)
  moments_shift(stations, minimum + 1)
  moments_shift(stations, density)
}

pub proof fn level_ground_has_no_variance(stations: [Station], level: Int) {
  claim if every station in stations { height(station) == level } { height_variance(stations) == 0 }

  if every station in stations { height(station) == level } {
    sum_bounds(stations, s => height(s), level, level)
    sum_bounds(stations, s => height(s) * height(s), level * level, level * level)
  }
}

// The flatness bounds how far apart two densities can be, if both correlate weakly.
pub proof fn weak_densities_are_close(stations: [Station], flatness: Int, a: Int, b: Int) {
  require stations.size >= 1, height_variance(stations) != 0, is_flatness(stations, flatness)
  claim if is_weakly_correlated(stations, a) and is_weakly_correlated(stations, b) {
    b - a <= 2 * flatness
  }

  cauchy_schwarz(stations)
  if is_weakly_correlated(stations, a) and is_weakly_correlated(stations, b) {
    // Both covariances are near zero, and they differ in proportion to b - a.
    weak_covariance_is_small(stations, flatness, a)
    weak_covariance_is_small(stations, flatness, b)
    moments_shift(stations, a)
    moments_shift(stations, b)
  }
}

proof fn weak_covariance_is_small(stations: [Station], flatness: Int, density: Int) {
  require height_variance(stations) > 0, is_flatness(stations, flatness)
  require is_weakly_correlated(stations, density)

  spec limit = (2 * flatness + 1) * 4193 * height_variance(stations)
  claim -limit < 2 * covariance(stations, density) < limit

  variance_splits(stations, density)

  // r² is at most ½ just where the covariance's square is at most the unexplained part.
  prove covariance(stations, density) * covariance(stations, density) <= unexplained(stations)
}
