// The variances and covariances of a survey's distance, elevation and free-air anomaly. The anomaly
// is linear in density and in the trend, so these give the whole curve for any trend.
//
// The sums are exact. With floats, gravity near 980,000 mGal would cancel away most of the digits,
// and clean data would give correlations that are only rounding error.
import big { Integer }
import ./bouguer
import ./definitions {
  anomaly_drift, anomaly_squares, anomaly_sum, as_surveyed, covariance, distance_anomaly_products,
  distance_height_products, distance_squares, distance_sum, distance_variance, height_drift,
  height_squares, height_sum, height_variance, products, variance,
}
import ./survey { Station, Survey }

// Here x is the distance, h is the elevation and f is the free-air anomaly. Each moment is
// multiplied by the square of the number of stations, to keep it whole.
pub type Moments {
  pub readonly count: Int,
  pub readonly xx: Integer,
  pub readonly hh: Integer,
  pub readonly ff: Integer,
  pub readonly xh: Integer,
  pub readonly xf: Integer,
  pub readonly fh: Integer,
  pub readonly stations: ProofOnly<List<Station>>,
}
  claim @count == @stations.size >= 1
  claim @xx.value() == distance_variance(as_surveyed(@stations))
  claim @hh.value() == height_variance(as_surveyed(@stations))
  claim @ff.value() == variance(as_surveyed(@stations), 0)
  claim @xh.value() == height_drift(as_surveyed(@stations))
  claim @xf.value() == anomaly_drift(as_surveyed(@stations), 0)
  claim @fh.value() == covariance(as_surveyed(@stations), 0)

pub fn Moments.new(line: Survey) -> Moments {
  claim result.stations == line.stations

  zero = Integer.from_int(0)
  var sum_x = zero, sum_h = zero, sum_f = zero
  var sum_xx = zero, sum_hh = zero, sum_ff = zero, sum_xh = zero, sum_xf = zero, sum_fh = zero
  for at, station in line.stations {
    spec done = as_surveyed(line.stations)[..at]

    invariant sum_x.value() == distance_sum(done)
    invariant sum_h.value() == height_sum(done)
    invariant sum_f.value() == anomaly_sum(done, 0)
    invariant sum_xx.value() == distance_squares(done)
    invariant sum_hh.value() == height_squares(done)
    invariant sum_ff.value() == anomaly_squares(done, 0)
    invariant sum_xh.value() == distance_height_products(done)
    invariant sum_xf.value() == distance_anomaly_products(done, 0)
    invariant sum_fh.value() == products(done, 0)

    x = Integer.from_int(station.distance.units)
    h = Integer.from_int(station.elevation.units)
    f = Integer.from_i128(bouguer.free_air(station))
    sum_x = sum_x.add(x)
    sum_h = sum_h.add(h)
    sum_f = sum_f.add(f)
    sum_xx = sum_xx.add(x.mul(x))
    sum_hh = sum_hh.add(h.mul(h))
    sum_ff = sum_ff.add(f.mul(f))
    sum_xh = sum_xh.add(x.mul(h))
    sum_xf = sum_xf.add(x.mul(f))
    sum_fh = sum_fh.add(f.mul(h))
  }

  count = line.stations.size
  Moments {
    count,
    xx: sum_xx.mul_int(count).sub(sum_x.mul(sum_x)),
    hh: sum_hh.mul_int(count).sub(sum_h.mul(sum_h)),
    ff: sum_ff.mul_int(count).sub(sum_f.mul(sum_f)),
    xh: sum_xh.mul_int(count).sub(sum_x.mul(sum_h)),
    xf: sum_xf.mul_int(count).sub(sum_x.mul(sum_f)),
    fh: sum_fh.mul_int(count).sub(sum_f.mul(sum_h)),
    stations: proof_only(line.stations),
  }
}
