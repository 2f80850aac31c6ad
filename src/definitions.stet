// The textbook definitions that the claims are about. None of this runs, and it shares no constant
// or helper with the code that it checks.
import ./regional { Gradient, Trend }
import ./survey { Quantity, Station }
import ./trials { Density }

// A station's figures, which have no limit once a trend is removed. The distance and the height are
// in millionths of a meter, and the free-air anomaly is in 10^-17 mGal.
pub spec data Sample { distance: Int, height: Int, free_air: Int }

// The free-air anomaly is gravity + 0.3086 × elevation.
pub spec fn sample_at(station: Station) -> Sample {
  Sample {
    distance: station.distance.units,
    height: station.elevation.units,
    free_air: 100_000_000_000 * station.gravity.units + 30_860_000_000 * station.elevation.units,
  }
}

pub spec fn as_surveyed(stations: [Station]) -> [Sample] { stations.map(s => sample_at(s)) }

// The free-air anomaly - 0.00004193 × density × elevation. The density is in thousandths.
pub spec fn anomaly(sample: Sample, density: Int) -> Int {
  sample.free_air - 4193 * density * sample.height
}

// How fast the height and the free-air anomaly climb with distance, as rises over one run.
pub spec data Slopes { run: Int, height_rise: Int, free_air_rise: Int }

// Takes slope × distance off the height and the anomaly, which are multiplied by the run to keep
// them whole.
pub spec fn less_slopes(sample: Sample, slopes: Slopes) -> Sample {
  Sample {
    distance: sample.distance,
    height: slopes.run * sample.height - slopes.height_rise * sample.distance,
    free_air: slopes.run * sample.free_air - slopes.free_air_rise * sample.distance,
  }
}

// A thousandth of a mGal/km is 10^-12 mGal in a millionth of a meter.
pub spec fn given_slopes(gradient: Gradient) -> Slopes {
  Slopes { run: 1, height_rise: 0, free_air_rise: 100_000 * gradient.units }
}

// The slopes of the least-squares lines, or level ones for a lone station. Their intercepts can
// stay in, since a constant changes neither a correlation nor a profile that's measured from a
// station.
pub spec fn fitted_slopes(samples: [Sample]) -> Slopes {
  Slopes {
    run: max(distance_variance(samples), 1),
    height_rise: height_drift(samples),
    free_air_rise: anomaly_drift(samples, 0),
  }
}

pub spec fn slopes_of(stations: [Station], trend: Trend) -> Slopes {
  match trend {
    :given(gradient) => given_slopes(gradient)
    :fitted => fitted_slopes(as_surveyed(stations))
  }
}

// Whether `gradient` is what `slopes` take off the anomaly at `density`, in the nearest thousandths
// of a mGal/km.
pub spec fn is_gradient(slopes: Slopes, density: Density, gradient: Int) -> Bool {
  rise = slopes.free_air_rise - 4193 * density.units * slopes.height_rise
  thousandth = 100_000 * slopes.run
  -thousandth <= 2 * (gradient * thousandth - rise) <= thousandth
}

// What's left of each station's figures once `trend` is removed.
pub spec fn remainders(stations: [Station], trend: Trend) -> [Sample] {
  as_surveyed(stations).map(sample => less_slopes(sample, slopes_of(stations, trend)))
}

// Whether `value` is the anomaly at `station` less the one at `base`, once both have lost `slopes`,
// to the nearest millionth of a milligal.
pub spec fn is_relative_anomaly(
  value: Quantity,
  station: Station,
  base: Station,
  density: Density,
  slopes: Slopes,
) -> Bool {
  exact = anomaly(less_slopes(sample_at(station), slopes), density.units)
    - anomaly(less_slopes(sample_at(base), slopes), density.units)
  millionth = 100_000_000_000 * slopes.run
  -millionth <= 2 * (value.units * millionth - exact) <= millionth
}

pub spec fn distance_sum(samples: [Sample]) -> Int { samples.sum(s => s.distance) }

pub spec fn distance_squares(samples: [Sample]) -> Int { samples.sum(s => s.distance * s.distance) }

pub spec fn height_sum(samples: [Sample]) -> Int { samples.sum(s => s.height) }

pub spec fn height_squares(samples: [Sample]) -> Int { samples.sum(s => s.height * s.height) }

pub spec fn anomaly_sum(samples: [Sample], density: Int) -> Int {
  samples.sum(s => anomaly(s, density))
}

pub spec fn anomaly_squares(samples: [Sample], density: Int) -> Int {
  samples.sum(s => anomaly(s, density) * anomaly(s, density))
}

pub spec fn products(samples: [Sample], density: Int) -> Int {
  samples.sum(s => anomaly(s, density) * s.height)
}

pub spec fn distance_height_products(samples: [Sample]) -> Int {
  samples.sum(s => s.distance * s.height)
}

pub spec fn distance_anomaly_products(samples: [Sample], density: Int) -> Int {
  samples.sum(s => s.distance * anomaly(s, density))
}

// These six moments are each multiplied by the square of the number of stations.
pub spec fn distance_variance(samples: [Sample]) -> Int {
  samples.size * distance_squares(samples) - distance_sum(samples) * distance_sum(samples)
}

pub spec fn height_variance(samples: [Sample]) -> Int {
  samples.size * height_squares(samples) - height_sum(samples) * height_sum(samples)
}

pub spec fn variance(samples: [Sample], density: Int) -> Int {
  samples.size * anomaly_squares(samples, density)
    - anomaly_sum(samples, density) * anomaly_sum(samples, density)
}

pub spec fn covariance(samples: [Sample], density: Int) -> Int {
  samples.size * products(samples, density) - anomaly_sum(samples, density) * height_sum(samples)
}

// A drift is a covariance with distance.
pub spec fn height_drift(samples: [Sample]) -> Int {
  samples.size * distance_height_products(samples) - distance_sum(samples) * height_sum(samples)
}

pub spec fn anomaly_drift(samples: [Sample], density: Int) -> Int {
  samples.size * distance_anomaly_products(samples, density)
    - distance_sum(samples) * anomaly_sum(samples, density)
}

// Whether |r| at density `a` is at most |r| at `b`. Since r² is covariance² / (variance × height
// variance), this cross-multiplies. If b's covariance is 0, its r counts as 0, even with no
// variance.
pub spec fn correlates_no_more(samples: [Sample], a: Density, b: Density) -> Bool {
  at_a = covariance(samples, a.units)
  at_b = covariance(samples, b.units)
  if at_b == 0 { return at_a == 0 }
  at_a * at_a * variance(samples, b.units) <= at_b * at_b * variance(samples, a.units)
}

pub spec fn covariance_size(samples: [Sample], density: Int) -> Int {
  max(covariance(samples, density), -covariance(samples, density))
}

// Whether `density` is the thousandth of a kg/m³ that's nearest to where the covariance is zero.
pub spec fn is_minimum(samples: [Sample], density: Int) -> Bool {
  covariance_size(samples, density) <= covariance_size(samples, density - 1)
    and covariance_size(samples, density) <= covariance_size(samples, density + 1)
}

// Whether `density` is at most `tolerance` from `minimum`, which is in thousandths of a kg/m³.
pub spec fn is_within(density: Density, minimum: Int, tolerance: Density) -> Bool {
  minimum - tolerance.units <= density.units <= minimum + tolerance.units
}

// Whether the curve's minimum is at one of the densities, or between two. The covariance falls as
// the density rises, and is zero there.
pub spec fn brackets_minimum(samples: [Sample], densities: [Density]) -> Bool {
  (any density in densities { covariance(samples, density.units) >= 0 })
    and any density in densities { covariance(samples, density.units) <= 0 }
}

// Whether |r| at `density` is at most √½, which is 0.71.
pub spec fn is_weakly_correlated(samples: [Sample], density: Int) -> Bool {
  2 * covariance(samples, density) * covariance(samples, density)
    <= variance(samples, density) * height_variance(samples)
}

// Whether `root` is √(a / b) to the nearest whole number, where a half goes up.
pub spec fn is_nearest_root(root: Int, a: Int, b: Int) -> Bool {
  root >= 0
    and 4 * a < (2 * root + 1) * (2 * root + 1) * b
    and (root == 0 or (2 * root - 1) * (2 * root - 1) * b <= 4 * a)
}

// Whether `r` is Pearson's correlation at `density`, in the nearest ten-thousandths.
pub spec fn is_correlation(samples: [Sample], density: Density, r: Int) -> Bool {
  shared = covariance(samples, density.units)
  if shared == 0 { return r == 0 }

  is_nearest_root(
    if shared > 0 { r } else { -r },
    10_000 * 10_000 * shared * shared,
    variance(samples, density.units) * height_variance(samples),
  )
}

// The anomaly's variance that no density removes, times the height's.
pub spec fn unexplained(samples: [Sample]) -> Int {
  variance(samples, 0) * height_variance(samples) - covariance(samples, 0) * covariance(samples, 0)
}

// Whether `flatness` is √(2 / curvature of r²) at the minimum, in the nearest thousandths of a
// kg/m³. At x from the minimum, r² is (slope × x)² / ((slope × x)² + unexplained), where `slope` is
// how fast the covariance falls with density. So its curvature there is 2 × slope² / unexplained.
pub spec fn is_flatness(samples: [Sample], flatness: Int) -> Bool {
  slope = 4193 * height_variance(samples)
  is_nearest_root(flatness, unexplained(samples), slope * slope)
}
