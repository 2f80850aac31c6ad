// The textbook definitions that the claims are about. None of this runs, and it shares no constant
// or helper with the code that it checks.
import ./survey { Quantity, Station }
import ./trials { Density }

pub spec fn height(station: Station) -> Int { station.elevation.units }

// gravity + (0.3086 - 0.00004193 × density) × elevation, in 10^-17 mGal. Gravity and elevation are
// in millionths, and density in thousandths.
pub spec fn anomaly(station: Station, density: Int) -> Int {
  100_000_000_000 * station.gravity.units + (30_860_000_000 - 4193 * density) * height(station)
}

// Whether `value` is the anomaly at `station` less the one at `base`, to the nearest millionth of a
// milligal.
pub spec fn is_relative_anomaly(
  value: Quantity,
  station: Station,
  base: Station,
  density: Density,
) -> Bool {
  exact = anomaly(station, density.units) - anomaly(base, density.units)
  -50_000_000_000 <= value.units * 100_000_000_000 - exact <= 50_000_000_000
}

pub spec fn height_sum(stations: [Station]) -> Int { stations.sum(s => height(s)) }

pub spec fn height_squares(stations: [Station]) -> Int { stations.sum(s => height(s) * height(s)) }

pub spec fn anomaly_sum(stations: [Station], density: Int) -> Int {
  stations.sum(s => anomaly(s, density))
}

pub spec fn anomaly_squares(stations: [Station], density: Int) -> Int {
  stations.sum(s => anomaly(s, density) * anomaly(s, density))
}

pub spec fn products(stations: [Station], density: Int) -> Int {
  stations.sum(s => anomaly(s, density) * height(s))
}

// These three moments are each multiplied by the square of the number of stations.
pub spec fn height_variance(stations: [Station]) -> Int {
  stations.size * height_squares(stations) - height_sum(stations) * height_sum(stations)
}

pub spec fn variance(stations: [Station], density: Int) -> Int {
  stations.size * anomaly_squares(stations, density)
    - anomaly_sum(stations, density) * anomaly_sum(stations, density)
}

pub spec fn covariance(stations: [Station], density: Int) -> Int {
  stations.size * products(stations, density)
    - anomaly_sum(stations, density) * height_sum(stations)
}

// Whether |r| at density `a` is at most |r| at `b`. Since r² is covariance² / (variance × height
// variance), this cross-multiplies. If b's covariance is 0, its r counts as 0, even with no
// variance.
pub spec fn correlates_no_more(stations: [Station], a: Density, b: Density) -> Bool {
  at_a = covariance(stations, a.units)
  at_b = covariance(stations, b.units)
  if at_b == 0 { return at_a == 0 }
  at_a * at_a * variance(stations, b.units) <= at_b * at_b * variance(stations, a.units)
}

pub spec fn covariance_size(stations: [Station], density: Int) -> Int {
  max(covariance(stations, density), -covariance(stations, density))
}

// Whether `density` is the thousandth of a kg/m³ that's nearest to where the covariance is zero.
pub spec fn is_minimum(stations: [Station], density: Int) -> Bool {
  covariance_size(stations, density) <= covariance_size(stations, density - 1)
    and covariance_size(stations, density) <= covariance_size(stations, density + 1)
}

// Whether `density` is at most `tolerance` from `minimum`, which is in thousandths of a kg/m³.
pub spec fn is_within(density: Density, minimum: Int, tolerance: Density) -> Bool {
  minimum - tolerance.units <= density.units <= minimum + tolerance.units
}

// Whether the curve's minimum is at one of the densities, or between two. The covariance falls as
// the density rises, and is zero there.
pub spec fn brackets_minimum(stations: [Station], densities: [Density]) -> Bool {
  (any density in densities { covariance(stations, density.units) >= 0 })
    and any density in densities { covariance(stations, density.units) <= 0 }
}

// Whether |r| at `density` is at most √½, which is 0.71.
pub spec fn is_weakly_correlated(stations: [Station], density: Int) -> Bool {
  2 * covariance(stations, density) * covariance(stations, density)
    <= variance(stations, density) * height_variance(stations)
}

// Whether `root` is √(a / b) to the nearest whole number, where a half goes up.
pub spec fn is_nearest_root(root: Int, a: Int, b: Int) -> Bool {
  root >= 0
    and 4 * a < (2 * root + 1) * (2 * root + 1) * b
    and (root == 0 or (2 * root - 1) * (2 * root - 1) * b <= 4 * a)
}

// Whether `r` is Pearson's correlation at `density`, in the nearest ten-thousandths.
pub spec fn is_correlation(stations: [Station], density: Density, r: Int) -> Bool {
  shared = covariance(stations, density.units)
  if shared == 0 { return r == 0 }

  is_nearest_root(
    if shared > 0 { r } else { -r },
    10_000 * 10_000 * shared * shared,
    variance(stations, density.units) * height_variance(stations),
  )
}

// The anomaly's variance that no density removes, times the height's.
pub spec fn unexplained(stations: [Station]) -> Int {
  variance(stations, 0) * height_variance(stations)
    - covariance(stations, 0) * covariance(stations, 0)
}

// Whether `flatness` is √(2 / curvature of r²) at the minimum, in the nearest thousandths of a
// kg/m³. At x from the minimum, r² is (slope × x)² / ((slope × x)² + unexplained), where `slope` is
// how fast the covariance falls with density. So its curvature there is 2 × slope² / unexplained.
pub spec fn is_flatness(stations: [Station], flatness: Int) -> Bool {
  slope = 4193 * height_variance(stations)
  is_nearest_root(flatness, unexplained(stations), slope * slope)
}
