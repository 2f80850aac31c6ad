// Why the trial with the smallest covariance is the one with the smallest |r|.
//
// At every density, variance × height variance = covariance² + unexplained, where `unexplained`
// doesn't depend on the density and is never negative. So r² = covariance² / (covariance² +
// unexplained), which rises with covariance².
part of correlation

proof fn sums_shift(samples: [Sample], density: Int) {
  claim anomaly_sum(samples, density)
    == anomaly_sum(samples, 0) - 4193 * density * height_sum(samples)
  claim products(samples, density)
    == products(samples, 0) - 4193 * density * height_squares(samples)
  claim anomaly_squares(samples, density)
    == anomaly_squares(samples, 0)
      - 2 * 4193 * density * products(samples, 0)
      + 4193 * density * 4193 * density * height_squares(samples)

  if samples.size > 0 { sums_shift(samples[..samples.size - 1], density) }
}

proof fn moments_shift(samples: [Sample], density: Int) {
  claim covariance(samples, density)
    == covariance(samples, 0) - 4193 * density * height_variance(samples)
  claim variance(samples, density)
    == variance(samples, 0)
      - 4193 * density * (covariance(samples, 0) + covariance(samples, density))

  sums_shift(samples, density)
}

// The sum of (a × anomaly + b × height + c)², multiplied out.
proof fn squares_are_not_negative(samples: [Sample], a: Int, b: Int, c: Int) {
  claim a * a * anomaly_squares(samples, 0)
      + b * b * height_squares(samples)
      + c * c * samples.size
      + 2 * a * b * products(samples, 0)
      + 2 * a * c * anomaly_sum(samples, 0)
      + 2 * b * c * height_sum(samples)
    >= 0

  if samples.last() is some(last) {
    squares_are_not_negative(samples[..samples.size - 1], a, b, c)
    term = a * anomaly(last, 0) + b * last.height + c
    prove term * term >= 0
  }
}

// The variance of a × anomaly + b × height.
proof fn variance_is_not_negative(samples: [Sample], a: Int, b: Int) {
  require samples.size >= 1
  claim a * a * variance(samples, 0)
      + 2 * a * b * covariance(samples, 0)
      + b * b * height_variance(samples)
    >= 0

  n = samples.size
  squares_are_not_negative(
    samples,
    n * a,
    n * b,
    -a * anomaly_sum(samples, 0) - b * height_sum(samples),
  )
  prove n * (
    a * a * variance(samples, 0) + 2 * a * b * covariance(samples, 0)
      + b * b * height_variance(samples)
  ) >= 0
}

proof fn cauchy_schwarz(samples: [Sample]) {
  require samples.size >= 1, height_variance(samples) != 0
  claim height_variance(samples) > 0 and unexplained(samples) >= 0

  variance_is_not_negative(samples, 0, 1)
  variance_is_not_negative(samples, height_variance(samples), -covariance(samples, 0))

  // That second variance, multiplied out.
  prove height_variance(samples) * unexplained(samples) >= 0
}

proof fn variance_splits(samples: [Sample], density: Int) {
  claim variance(samples, density) * height_variance(samples)
    == covariance(samples, density) * covariance(samples, density) + unexplained(samples)

  moments_shift(samples, density)
}

// So |r| is at most 1, and nothing varies with level ground.
proof fn covariance_is_bounded(samples: [Sample], density: Int) {
  require samples.size >= 1
  claim covariance(samples, density) * covariance(samples, density)
    <= variance(samples, density) * height_variance(samples)

  variance_splits(samples, density)
  if height_variance(samples) != 0 {
    cauchy_schwarz(samples)
  } else {
    // Any covariance would make this variance negative.
    variance_is_not_negative(samples, 1, 0)
    variance_is_not_negative(samples, 1, -(variance(samples, 0) + 1) * covariance(samples, 0))
    prove covariance(samples, 0) == 0
  }
}

proof fn shares_rise(a: Int, b: Int, variance_a: Int, variance_b: Int, scale: Int, rest: Int) {
  require max(a, -a) <= max(b, -b), scale > 0, rest >= 0
  require variance_a * scale == a * a + rest, variance_b * scale == b * b + rest
  claim a * a * variance_b <= b * b * variance_a
  prove a * a <= b * b
  prove scale * (b * b * variance_a - a * a * variance_b) == (b * b - a * a) * rest
}

proof fn smaller_covariance_correlates_no_more(samples: [Sample], a: Density, b: Density) {
  require samples.size >= 1, height_variance(samples) != 0
  require covariance_size(samples, a.units) <= covariance_size(samples, b.units)
  claim correlates_no_more(samples, a, b)

  cauchy_schwarz(samples)
  variance_splits(samples, a.units)
  variance_splits(samples, b.units)  // Both densities leave the same part unexplained.
  shares_rise(
    covariance(samples, a.units),
    covariance(samples, b.units),
    variance(samples, a.units),
    variance(samples, b.units),
    height_variance(samples),
    unexplained(samples),
  )
}

proof fn nearest_crossing_is_minimum(samples: [Sample], density: Int) {
  spec slope = 4193 * height_variance(samples)

  require slope > 0, -slope <= 2 * (density * slope - covariance(samples, 0)) <= slope

  claim is_minimum(samples, density)

  moments_shift(samples, density - 1)
  moments_shift(samples, density)
  moments_shift(samples, density + 1)
}

// The minimum is rounded by at most half a thousandth, and a density that isn't within the
// tolerance is at least a whole thousandth further from it than one that is.
pub proof fn near_density_correlates_no_more(
  samples: [Sample],
  minimum: Int,
  tolerance: Density,
  near: Density,
  far: Density,
) {
  require samples.size >= 1, height_variance(samples) != 0, is_minimum(samples, minimum)
  require is_within(near, minimum, tolerance), not is_within(far, minimum, tolerance)
  claim correlates_no_more(samples, near, far)

  covariance_from_minimum(samples, minimum, near.units)
  covariance_from_minimum(samples, minimum, far.units)
  smaller_covariance_correlates_no_more(samples, near, far)
}

// The covariance falls in a straight line, and crosses zero within half a thousandth of `minimum`.
pub proof fn covariance_from_minimum(samples: [Sample], minimum: Int, density: Int) {
  spec slope = 4193 * height_variance(samples)

  require samples.size >= 1, height_variance(samples) != 0, is_minimum(samples, minimum)

  claim slope > 0 and -slope <= 2 * covariance(samples, minimum) <= slope
  claim covariance(samples, density) == covariance(samples, minimum) - slope * (density - minimum)

  cauchy_schwarz(samples)
  moments_shift(samples, minimum - 1)
  moments_shift(samples, minimum)
  moments_shift(samples, minimum + 1)
  moments_shift(samples, density)
}

pub proof fn level_ground_has_no_variance(samples: [Sample], level: Int) {
  claim if every sample in samples { sample.height == level } { height_variance(samples) == 0 }

  if every sample in samples { sample.height == level } {
    sum_bounds(samples, s => s.height, level, level)
    sum_bounds(samples, s => s.height * s.height, level * level, level * level)
  }
}

// The flatness bounds how far apart two densities can be, if both correlate weakly.
pub proof fn weak_densities_are_close(samples: [Sample], flatness: Int, a: Int, b: Int) {
  require samples.size >= 1, height_variance(samples) != 0, is_flatness(samples, flatness)
  claim if is_weakly_correlated(samples, a) and is_weakly_correlated(samples, b) {
    b - a <= 2 * flatness
  }

  cauchy_schwarz(samples)
  if is_weakly_correlated(samples, a) and is_weakly_correlated(samples, b) {
    // Both covariances are near zero, and they differ in proportion to b - a.
    weak_covariance_is_small(samples, flatness, a)
    weak_covariance_is_small(samples, flatness, b)
    moments_shift(samples, a)
    moments_shift(samples, b)
  }
}

proof fn weak_covariance_is_small(samples: [Sample], flatness: Int, density: Int) {
  require height_variance(samples) > 0, is_flatness(samples, flatness)
  require is_weakly_correlated(samples, density)

  spec limit = (2 * flatness + 1) * 4193 * height_variance(samples)
  claim -limit < 2 * covariance(samples, density) < limit

  variance_splits(samples, density)

  // r² is at most ½ just where the covariance's square is at most the unexplained part.
  prove covariance(samples, density) * covariance(samples, density) <= unexplained(samples)
}
