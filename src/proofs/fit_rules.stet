// What a fitted trend guarantees. The other claims take the remainders from their definition, and
// these show that it's the right one. None of this runs.
import ../correlation
import ../definitions {
  Sample, Slopes, anomaly, anomaly_drift, anomaly_sum, as_surveyed, distance_anomaly_products,
  distance_height_products, distance_squares, distance_sum, distance_variance, fitted_slopes,
  height_drift, height_squares, height_sum, height_variance, less_slopes, remainders,
}
import ../survey { Survey }

// At every density, neither remainder has any trend left. Since a straight line came off each, that
// makes it the least-squares one.
pub proof fn fit_is_least_squares(line: Survey, density: Int) {
  spec left = remainders(line.stations, :fitted)

  require line.stations.size >= 2

  claim height_drift(left) == 0 and anomaly_drift(left, density) == 0

  surveyed = as_surveyed(line.stations)
  distances_vary(line)
  drifts_less_slopes(surveyed, fitted_slopes(surveyed), density)
}

// Whether `sample` is on the straight line through `first` and `second`.
spec fn is_in_line(sample: Sample, first: Sample, second: Sample) -> Bool {
  (sample.height - first.height) * (second.distance - first.distance)
    == (second.height - first.height) * (sample.distance - first.distance)
}

// A fit leaves no relief exactly when the ground is a straight line.
pub proof fn only_straight_ground_vanishes(line: Survey) {
  spec surveyed = as_surveyed(line.stations)
  spec left = remainders(line.stations, :fitted)

  require line.stations.size >= 2

  claim (height_variance(left) == 0)
    == every sample in surveyed { is_in_line(sample, surveyed[0], surveyed[1]) }

  distances_vary(line)
  (first, second) = (surveyed[0], surveyed[1])
  fit = fitted_slopes(surveyed)
  if height_variance(left) == 0 {
    prove every at in 0..left.size { left[at].height == left[0].height } by {
      if left[at].height != left[0].height { difference_gives_variance(left, s => s.height, at) }
    }

    prove every at in 0..left.size { is_in_line(surveyed[at], first, second) } by {
      same_remainder_is_in_line(surveyed[at], first, second, fit)
    }
  }

  if every sample in surveyed { is_in_line(sample, first, second) } {
    straight_ground_drifts(surveyed, first, second)
    prove every at in 0..left.size { left[at].height == left[0].height } by {
      in_line_has_same_remainder(surveyed[at], first, second, fit)
    }

    correlation.level_ground_has_no_variance(left, left[0].height)
  }
}

// Whether `after` is `before`, with gravity that rises by a further `rise` over each `run` of
// distance.
spec fn is_tilted(before: [Sample], after: [Sample], rise: Int, run: Int) -> Bool {
  run >= 1 and after.size == before.size and every at, sample in before {
    after[at].distance == sample.distance
      and after[at].height == sample.height
      and run * after[at].free_air == run * sample.free_air + rise * sample.distance
  }
}

// Adding any straight gradient to the readings leaves exactly the same remainders, on the same
// ground. verdict.same_remainders_same_verdict goes on from there.
pub proof fn gradient_leaves_no_trace(line: Survey, tilted: Survey, rise: Int, run: Int) {
  spec before = as_surveyed(line.stations)
  spec after = as_surveyed(tilted.stations)

  require line.stations.size >= 2, is_tilted(before, after, rise, run)

  claim remainders(tilted.stations, :fitted) == remainders(line.stations, :fitted)
  claim height_variance(after) == height_variance(before)

  distances_vary(line)
  tilted_sums(before, after, rise, run)
  prove distance_variance(after) == distance_variance(before)
    and height_drift(after) == height_drift(before)

  // The fitted slope gains exactly the gradient that was added, so the two cancel.
  prove run * anomaly_drift(after, 0)
    == run * anomaly_drift(before, 0) + rise * distance_variance(before)
}

proof fn same_remainder_is_in_line(sample: Sample, first: Sample, second: Sample, fit: Slopes) {
  spec level = less_slopes(first, fit).height

  require fit.run >= 1,
    less_slopes(sample, fit).height == level,
    less_slopes(second, fit).height == level

  claim is_in_line(sample, first, second)
}

proof fn in_line_has_same_remainder(sample: Sample, first: Sample, second: Sample, fit: Slopes) {
  spec run = second.distance - first.distance

  require run >= 1, is_in_line(sample, first, second)
  require run * fit.height_rise == (second.height - first.height) * fit.run

  claim less_slopes(sample, fit).height == less_slopes(first, fit).height
}

proof fn straight_ground_drifts(samples: [Sample], first: Sample, second: Sample) {
  spec run = second.distance - first.distance
  spec rise = second.height - first.height

  require every sample in samples { is_in_line(sample, first, second) }

  claim run * height_drift(samples) == rise * distance_variance(samples)

  straight_sums(samples, rise, run, run * first.height - rise * first.distance)
}

proof fn straight_sums(samples: [Sample], rise: Int, run: Int, base: Int) {
  require every sample in samples { run * sample.height == base + rise * sample.distance }
  claim run * height_sum(samples) == base * samples.size + rise * distance_sum(samples)
  claim run * distance_height_products(samples)
    == base * distance_sum(samples) + rise * distance_squares(samples)

  if samples.last() is some(last) { straight_sums(samples[..samples.size - 1], rise, run, base) }
}

proof fn tilted_sums(before: [Sample], after: [Sample], rise: Int, run: Int) {
  require is_tilted(before, after, rise, run)
  claim distance_sum(after) == distance_sum(before) and height_sum(after) == height_sum(before)
  claim distance_squares(after) == distance_squares(before)
  claim height_squares(after) == height_squares(before)
  claim distance_height_products(after) == distance_height_products(before)
  claim run * anomaly_sum(after, 0) == run * anomaly_sum(before, 0) + rise * distance_sum(before)
  claim run * distance_anomaly_products(after, 0)
    == run * distance_anomaly_products(before, 0) + rise * distance_squares(before)

  if before.size > 0 {
    last = before.size - 1
    tilted_sums(before[..last], after[..last], rise, run)
    prove run * after[last].free_air == run * before[last].free_air + rise * before[last].distance
  }
}

proof fn drifts_less_slopes(samples: [Sample], slopes: Slopes, density: Int) {
  spec left = samples.map(sample => less_slopes(sample, slopes))
  claim height_drift(left)
    == slopes.run * height_drift(samples) - slopes.height_rise * distance_variance(samples)
  claim anomaly_drift(left, density)
    == slopes.run * anomaly_drift(samples, 0)
      - slopes.free_air_rise * distance_variance(samples)
      - 4193 * density * height_drift(left)

  correlation.sums_less_slopes(samples, slopes)
  drift_sums_less_slopes(samples, slopes)
  drift_sums_shift(left, density)
}

proof fn drift_sums_less_slopes(samples: [Sample], slopes: Slopes) {
  spec left = samples.map(sample => less_slopes(sample, slopes))
  claim distance_height_products(left)
    == slopes.run * distance_height_products(samples)
      - slopes.height_rise * distance_squares(samples)
  claim distance_anomaly_products(left, 0)
    == slopes.run * distance_anomaly_products(samples, 0)
      - slopes.free_air_rise * distance_squares(samples)

  if samples.size > 0 { drift_sums_less_slopes(samples[..samples.size - 1], slopes) }
}

proof fn drift_sums_shift(samples: [Sample], density: Int) {
  claim anomaly_sum(samples, density)
    == anomaly_sum(samples, 0) - 4193 * density * height_sum(samples)
  claim distance_anomaly_products(samples, density)
    == distance_anomaly_products(samples, 0) - 4193 * density * distance_height_products(samples)

  if samples.size > 0 { drift_sums_shift(samples[..samples.size - 1], density) }
}

// The sum of (a × f - c)², multiplied out, is at least any one of its terms.
proof fn squares_reach_each(samples: [Sample], f: fn(Sample) -> Int, a: Int, c: Int, at: Int) {
  spec total = a * a * samples.sum(s => f(s) * f(s))
    - 2 * a * c * samples.sum(s => f(s))
    + c * c * samples.size
  claim total >= 0
  claim if 0 <= at < samples.size { total >= (a * f(samples[at]) - c) * (a * f(samples[at]) - c) }

  if samples.last() is some(last) {
    squares_reach_each(samples[..samples.size - 1], f, a, c, at)
    prove (a * f(last) - c) * (a * f(last) - c) >= 0
  }
}

// Two values that differ give a variance.
proof fn difference_gives_variance(samples: [Sample], f: fn(Sample) -> Int, at: Int) {
  spec n = samples.size
  spec sum = samples.sum(s => f(s))

  require 0 <= at < n, f(samples[at]) != f(samples[0])

  claim n * samples.sum(s => f(s) * f(s)) - sum * sum >= 1

  squares_reach_each(samples, f, n, sum, 0)
  squares_reach_each(samples, f, n, sum, at)
  prove n * f(samples[at]) - sum != 0 or n * f(samples[0]) - sum != 0
}

proof fn distances_vary(line: Survey) {
  require line.stations.size >= 2
  claim distance_variance(as_surveyed(line.stations)) >= 1

  difference_gives_variance(as_surveyed(line.stations), s => s.distance, 1)
}
