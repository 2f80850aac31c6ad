// How the Bouguer anomaly's correlation with elevation varies with density.
//
// The sums are exact. With floats, gravity near 980,000 mGal would cancel away most of the digits,
// and clean data would give correlations that are only rounding error.
import big { Integer }
import extra/dual { Dual }
import ./bouguer
import ./survey { Station, Survey }
import ./trials { Densities, Density }

// The anomaly is linear in density, so these three moments of the elevation and the free-air
// anomaly give the whole curve. Like every moment here, each is multiplied by the square of the
// number of stations, to keep it whole.
pub type Curve { elevation_variance: Integer, free_air_variance: Integer, covariance: Integer }

fn elevation(station: Station) -> i128 { station.elevation.units }

fn moment(stations: [Station], x: fn(Station) -> i128, y: fn(Station) -> i128) -> Integer {
  var sum_x = Integer.from_int(0), sum_y = Integer.from_int(0), sum_xy = Integer.from_int(0)
  for station in stations {
    each_x = Integer.from_i128(x(station))
    each_y = Integer.from_i128(y(station))
    sum_x = sum_x.add(each_x)
    sum_y = sum_y.add(each_y)
    sum_xy = sum_xy.add(each_x.mul(each_y))
  }

  sum_xy.mul_int(stations.size).sub(sum_x.mul(sum_y))
}

pub fn Curve.new(line: Survey) -> Curve {
  Curve {
    elevation_variance: moment(line.stations, elevation, elevation),
    free_air_variance: moment(line.stations, bouguer.free_air, bouguer.free_air),
    covariance: moment(line.stations, bouguer.free_air, elevation),
  }
}

// The covariance of the Bouguer anomaly and the elevation.
fn Curve.covariance_at(self, density: Density) -> Integer {
  @covariance.sub(@elevation_variance.mul_int(bouguer.slab_gradient(density)))
}

// The variance of the Bouguer anomaly.
fn Curve.variance_at(self, density: Density) -> Integer {
  explained = @covariance.add(@covariance_at(density)).mul_int(bouguer.slab_gradient(density))
  @free_air_variance.sub(explained)
}

// Pearson's r. It's 0 if the anomaly or the ground is level, since nothing then follows the
// terrain.
pub fn Curve.correlation(self, density: Density) -> F64 {
  covariance = @covariance_at(density)
  if covariance.is_zero() { return 0.0 }

  squared = covariance.mul(covariance)
      .divide_to_float(@variance_at(density).mul(@elevation_variance))
    else panic("the square of a covariance is at most the product of the variances")
  F64(covariance.sign()) * squared.sqrt()
}

// Returns the position of the density with the smallest |r|, or the first of them if several tie.
//
// |r| rises with the size of the covariance, so this compares covariances. They're exact, and they
// still differ where clean data has pushed |r| to 1 on both sides of the minimum.
pub fn Curve.find_least_correlated(self, densities: Densities) -> Int {
  var best = 0, least = @covariance_at(densities[0]).abs()
  for at, density in densities {
    covariance = @covariance_at(density).abs()
    if covariance.compare(least) < 0 {
      best = at
      least = covariance
    }
  }

  best
}

// Where the correlation is zero, which needn't be at a trial. Both numbers are in kg/m³.
pub data Minimum {
  density: F64,
  // √(2 / curvature of r²), to the nearest thousandth, as densities are. That's how far the density
  // has to move for |r| to reach 0.71.
  flatness: F64,
}

// In ticks for each kg/m³ and each unit of elevation.
const slab_per_density = bouguer.slab_constant * 1000

fn quotient(a: Integer, b: Integer) -> F64 {
  a.divide_to_float(b) else panic("the ground isn't level, and moments are far below 10^308")
}

// r² at `offset` kg/m³ from the minimum. It's the share of the anomaly's variance that follows the
// terrain. `scatter` is the variance that no density removes, divided by the elevation's.
fn squared_correlation<T: Float>(offset: T, scatter: F64) -> T {
  slab = offset * F64(slab_per_density)
  slab * slab / (slab * slab + scatter)
}

fn Curve.flatness(self) -> F64 {
  unexplained = @free_air_variance.mul(@elevation_variance).sub(@covariance.mul(@covariance))

  // With no scatter, the minimum is a spike, whose curvature is infinite.
  if unexplained.is_zero() { return 0.0 }

  scatter = quotient(unexplained, @elevation_variance.mul(@elevation_variance))
  curvature = dual.derivative(
    offset => dual.derivative(inner => squared_correlation(inner, scatter), offset),
    0.0,
  )
  (2.0 / curvature).sqrt().round_to(3)
}

// Returns none if the ground is level, since every density then gives the same profile.
pub fn Curve.minimum(self) -> Minimum? {
  if @elevation_variance.is_zero() { return none }

  Minimum {
    density: quotient(@covariance, @elevation_variance.mul_int(slab_per_density)),
    flatness: @flatness(),
  }
}
