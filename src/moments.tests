import ./samples

// The deviations from the mean are -100, 0 and 100 m along the line, -1, 2 and -1 m in elevation,
// and -2, -1 and 3 mGal in the free-air anomaly.
test "each moment is the number of stations times a sum of products of deviations" {
  moments = Moments.new(samples.survey_of([(0, 1), (3, 1.0742), (0, 6)]))
  (meter, milligal) = (Integer.from_int(1_000_000), Integer.from_int(100_000_000_000_000_000))
  expect moments.xx == meter.mul(meter).mul_int(3 * 20_000)
  expect moments.hh == meter.mul(meter).mul_int(3 * 6)
  expect moments.ff == milligal.mul(milligal).mul_int(3 * 14)
  expect moments.xh.is_zero()
  expect moments.xf == meter.mul(milligal).mul_int(3 * 500)
  expect moments.fh == meter.mul(milligal).mul_int(3 * -3)
}
