// How the moments change when straight lines come off the height and the anomaly.
part of correlation

pub proof fn sums_less_slopes(samples: [Sample], slopes: Slopes) {
  spec left = samples.map(sample => less_slopes(sample, slopes))
  spec k = slopes.run
  spec p = slopes.free_air_rise
  spec q = slopes.height_rise
  claim distance_sum(left) == distance_sum(samples)
  claim height_sum(left) == k * height_sum(samples) - q * distance_sum(samples)
  claim anomaly_sum(left, 0) == k * anomaly_sum(samples, 0) - p * distance_sum(samples)
  claim height_squares(left)
    == k * k * height_squares(samples)
      - 2 * k * q * distance_height_products(samples)
      + q * q * distance_squares(samples)
  claim anomaly_squares(left, 0)
    == k * k * anomaly_squares(samples, 0)
      - 2 * k * p * distance_anomaly_products(samples, 0)
      + p * p * distance_squares(samples)
  claim products(left, 0)
    == k * k * products(samples, 0)
      - k * q * distance_anomaly_products(samples, 0)
      - k * p * distance_height_products(samples)
      + p * q * distance_squares(samples)

  if samples.size > 0 { sums_less_slopes(samples[..samples.size - 1], slopes) }
}

proof fn moments_less_slopes(samples: [Sample], slopes: Slopes) {
  spec left = samples.map(sample => less_slopes(sample, slopes))
  spec k = slopes.run
  spec p = slopes.free_air_rise
  spec q = slopes.height_rise
  claim height_variance(left)
    == k * k * height_variance(samples)
      - 2 * k * q * height_drift(samples)
      + q * q * distance_variance(samples)
  claim variance(left, 0)
    == k * k * variance(samples, 0)
      - 2 * k * p * anomaly_drift(samples, 0)
      + p * p * distance_variance(samples)
  claim covariance(left, 0)
    == k * k * covariance(samples, 0)
      - k * q * anomaly_drift(samples, 0)
      - k * p * height_drift(samples)
      + p * q * distance_variance(samples)

  sums_less_slopes(samples, slopes)
}

pub proof fn curve_is_fixed(a: Curve, b: Curve) {
  require a.samples == b.samples
  claim identical(a, b)

  a.elevation_variance.equals_by_value(b.elevation_variance)
  a.free_air_variance.equals_by_value(b.free_air_variance)
  a.free_air_covariance.equals_by_value(b.free_air_covariance)
}
