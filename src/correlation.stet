// How the Bouguer anomaly's correlation with elevation varies with density.
part proofs/correlation, proofs/remainders

import big { Integer }
import extra/dual { Dual }
import ./bouguer
import ./definitions {
  Sample, Slopes, anomaly, anomaly_drift, anomaly_squares, anomaly_sum, as_surveyed,
  brackets_minimum, correlates_no_more, covariance, covariance_size, distance_anomaly_products,
  distance_height_products, distance_squares, distance_sum, distance_variance, height_drift,
  height_squares, height_sum, height_variance, is_correlation, is_flatness, is_minimum,
  is_weakly_correlated, is_within, less_slopes, products, remainders, unexplained, variance,
}
import ./exact { Thousandths }
import ./moments { Moments }
import ./regional { Trend }
import ./tilt { Tilt }
import ./trials { Densities, Density }

// The anomaly is linear in density, so these three moments of the elevation and the free-air
// anomaly give the whole curve. Like every moment here, each is multiplied by the square of the
// number of stations, to keep it whole.
pub type Curve {
  elevation_variance: Integer,
  free_air_variance: Integer,
  free_air_covariance: Integer,
  pub readonly samples: ProofOnly<List<Sample>>,
}
  claim @samples.size >= 1
  claim @elevation_variance.value() == height_variance(@samples)
  claim @free_air_variance.value() == variance(@samples, 0)
  claim @free_air_covariance.value() == covariance(@samples, 0)

// The elevation or the anomaly: its covariance with distance, and the rise of the line that it
// loses.
data Series { drift: Integer, rise: Integer }

// The covariance of run × a - a.rise × distance with the same for b, given `ab`, which is that of a
// with b, and `xx`, the variance of distance.
fn moment_left(ab: Integer, a: Series, b: Series, run: Integer, xx: Integer) -> Integer {
  claim result.value()
    == run.value() * run.value() * ab.value()
      - run.value() * b.rise.value() * a.drift.value()
      - run.value() * a.rise.value() * b.drift.value()
      + a.rise.value() * b.rise.value() * xx.value()

  crossed = a.rise.mul(b.drift).add(b.rise.mul(a.drift))
  run.mul(run.mul(ab).sub(crossed)).add(a.rise.mul(b.rise).mul(xx))
}

// Returns the curve of what's left once `trend` is removed.
pub fn Curve.new(moments: Moments, trend: Trend) -> Curve {
  claim result.samples == remainders(moments.stations, trend)
  claim if trend is :given(_) { height_variance(result.samples) == moments.hh.value() }

  Moments { xx, hh, ff, xh, xf, fh, .. } = moments
  removed = Tilt.new(moments, trend)
  proof moments_less_slopes(as_surveyed(moments.stations), removed.slopes())
  h = Series { drift: xh, rise: removed.height_rise }
  f = Series { drift: xf, rise: removed.free_air_rise }
  Curve {
    elevation_variance: moment_left(hh, h, h, removed.run, xx),
    free_air_variance: moment_left(ff, f, f, removed.run, xx),
    free_air_covariance: moment_left(fh, f, h, removed.run, xx),
    samples: proof_only(remainders(moments.stations, trend)),
  }
}

// The covariance of the Bouguer anomaly and the elevation.
fn Curve.covariance_at(self, density: Density) -> Integer {
  claim result.value() == covariance(@samples, density.units)

  proof moments_shift(@samples, density.units)

  @free_air_covariance.sub(@elevation_variance.mul_int(bouguer.slab_gradient(density)))
}

// The variance of the Bouguer anomaly.
fn Curve.variance_at(self, density: Density) -> Integer {
  claim result.value() == variance(@samples, density.units)

  proof moments_shift(@samples, density.units)

  removed =
    @free_air_covariance.add(@covariance_at(density)).mul_int(bouguer.slab_gradient(density))
  @free_air_variance.sub(removed)
}

// Pearson's r, to the places that are printed.
pub type Correlation = Decimal(4)

// It's 0 if the anomaly or the ground is level, since nothing then follows the terrain.
pub fn Curve.correlation(self, density: Density) -> Correlation {
  claim is_correlation(@samples, density, result.units)
  claim -1 <= result <= 1

  shared = @covariance_at(density)
  if shared.is_zero() { return 0 }

  proof covariance_is_bounded(@samples, density.units)

  size = exact.nearest_small_root(
    shared.mul(shared).mul_int(10_000 * 10_000),
    @variance_at(density).mul(@elevation_variance),
  )
  Correlation.units(if shared.negative { -size } else { size })
}

// Returns the position of the density with the smallest |r|, or the first of them if several tie.
//
// |r| rises with the size of the covariance, so this compares covariances. They're exact, and they
// still differ where clean data has pushed |r| to 1 on both sides of the minimum.
pub fn Curve.find_least_correlated(self, densities: Densities) -> Int {
  proved require height_variance(@samples) != 0
  claim 0 <= result < densities.size
  claim every other in densities { correlates_no_more(@samples, densities[result], other) }

  var best = 0, least = @covariance_at(densities[0]).abs()
  for at, density in densities {
    invariant least.value() == covariance_size(@samples, densities[best].units)
    invariant every other in densities[..at] {
      least.value() <= covariance_size(@samples, other.units)
    }

    size = @covariance_at(density).abs()
    if size.compare(least) < 0 {
      best = at
      least = size
    }
  }

  prove every other in densities { correlates_no_more(@samples, densities[best], other) } by {
    smaller_covariance_correlates_no_more(@samples, densities[best], other)
  }

  best
}

// A rounded r could hide which side of the minimum a density is on, so this asks the covariance.
pub fn Curve.is_bracketed_by(self, densities: Densities) -> Bool {
  claim result == brackets_minimum(@samples, densities)

  var reaches_below = false, reaches_above = false
  for at, density in densities {
    invariant reaches_below == any done in densities[..at] { covariance(@samples, done.units) >= 0 }
    invariant reaches_above == any done in densities[..at] { covariance(@samples, done.units) <= 0 }

    side = @covariance_at(density).sign()
    if side >= 0 { reaches_below = true }
    if side <= 0 { reaches_above = true }
  }

  reaches_below and reaches_above
}

// Where the correlation is zero, which needn't be at a trial.
pub data Minimum {
  density: Thousandths,
  // √(2 / curvature of r²), to the nearest thousandth, as densities are. That's how far the density
  // has to move for |r| to reach 0.71.
  flatness: Thousandths,
}

// In ticks for each kg/m³ and each unit of elevation.
const slab_per_density = bouguer.slab_constant * 1000

fn quotient(a: Integer, b: Integer) -> F64 {
  a.divide_to_float(b) else panic("the ground isn't level, and moments are far below 10^308")
}

// r² at `offset` kg/m³ from the minimum. It's the share of the anomaly's variance that follows the
// terrain. `scatter` is the variance that no density removes, divided by the elevation's.
fn squared_correlation<T: Float>(offset: T, scatter: F64) -> T {
  slab = offset * F64(slab_per_density)
  slab * slab / (slab * slab + scatter)
}

fn Curve.unexplained_variance(self) -> Integer {
  @free_air_variance.mul(@elevation_variance).sub(@free_air_covariance.mul(@free_air_covariance))
}

// The flatness in kg/m³, as nearly as floats can measure it.
fn Curve.measure_flatness(self) -> F64 {
  residual = @unexplained_variance()

  // With no scatter, the minimum is a spike, whose curvature is infinite.
  if residual.is_zero() { return 0.0 }

  scatter = quotient(residual, @elevation_variance.mul(@elevation_variance))
  curvature = dual.derivative(
    offset => dual.derivative(inner => squared_correlation(inner, scatter), offset),
    0.0,
  )
  (2.0 / curvature).sqrt()
}

// The last digit decides a verdict at the tolerance, so it's settled from the exact sums.
fn Curve.flatness(self) -> Thousandths {
  proved require height_variance(@samples) != 0
  claim is_flatness(@samples, result.units.value())

  proof cauchy_schwarz(@samples)

  slope = @elevation_variance.mul_int(bouguer.slab_constant)
  estimate = 1000.0 * @measure_flatness()
  Thousandths { units: exact.nearest_root(@unexplained_variance(), slope.mul(slope), estimate) }
}

// Returns none if what's left of the ground is level, since every density then gives the same
// profile.
pub fn Curve.minimum(self) -> Minimum? {
  claim (result is none) == (height_variance(@samples) == 0)
  claim if result is some(minimum) {
    is_minimum(@samples, minimum.density.units.value())
      and is_flatness(@samples, minimum.flatness.units.value())
  }

  if @elevation_variance.is_zero() { return none }

  proof cauchy_schwarz(@samples)

  slope = @elevation_variance.mul_int(bouguer.slab_constant)
  crossing = @free_air_covariance.div_rounded(slope, :half_up) else panic("the ground isn't level")
  proof nearest_crossing_is_minimum(@samples, crossing.value())
  Minimum { density: Thousandths { units: crossing }, flatness: @flatness() }
}
