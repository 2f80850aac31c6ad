// Picks the trial density that correlates least with elevation, or says why none can be trusted.
part proofs/verdict

import big { Integer }
import ./correlation { Correlation, Curve, Minimum }
import ./definitions {
  as_surveyed, correlates_no_more, height_variance, is_flatness, is_minimum, is_within, remainders,
}
import ./moments { Moments }
import ./regional { Trend }
import ./survey { Station }
import ./trials { Densities, Density }

pub data Trial { density: Density, correlation: Correlation }

pub type Verdict =
  | picked(Trial, Minimum)
  | too_few_stations
  | level_ground
  | even_slope
  | too_flat(Minimum)
  | no_trial_near(Minimum)

// The flatness comes from the readings' own scatter, so a few that line up by luck look sharp.
// Fitting a trend uses one up.
fn min_stations(trend: Trend) -> Int {
  if trend is :fitted { 7 } else { 6 }
}

fn is_near(density: Density, minimum: Minimum, tolerance: Density) -> Bool {
  claim result == is_within(density, minimum.density.units.value(), tolerance)

  distance = minimum.density.units.sub_int(density.units).abs()
  distance.compare(Integer.from_int(tolerance.units)) <= 0
}

// The trial that correlates least is the nearest to the minimum, so it's among the near ones if
// there are any. Looking only at those settles a tie in which just the higher trial is near enough.
fn pick(curve: Curve, minimum: Minimum, densities: Densities, tolerance: Density) -> Verdict {
  spec center = minimum.density.units.value()
  proved require height_variance(curve.samples) != 0, is_minimum(curve.samples, center)
  claim every other in densities {
    if result is :picked(best, _) { correlates_no_more(curve.samples, best.density, other) }
  } by {
    if result is :picked(Trial { density, .. }, _) and not is_within(other, center, tolerance) {
      correlation.near_density_correlates_no_more(curve.samples, center, tolerance, density, other)
    }
  }

  near = Densities.of(densities.filter(density => is_near(density, minimum, tolerance)))
    else return :no_trial_near(minimum)

  density = near[curve.find_least_correlated(near)]
  :picked(Trial { density, correlation: curve.correlation(density) }, minimum)
}

// Whether `verdict` is given for a true reason, and the first one, so that a pick can't be withheld
// either.
pub spec fn is_justified(
  verdict: Verdict,
  stations: [Station],
  trend: Trend,
  densities: [Density],
  tolerance: Density,
) -> Bool {
  left = remainders(stations, trend)
  if stations.size < (if trend is :fitted { 7 } else { 6 }) { return verdict is :too_few_stations }
  if height_variance(as_surveyed(stations)) == 0 { return verdict is :level_ground }
  if height_variance(left) == 0 { return verdict is :even_slope and trend is :fitted }

  // The minimum and the flatness that are reported are those of what's left.
  :picked(_, minimum) | :too_flat(minimum) | :no_trial_near(minimum) = verdict else return false
  (center, flatness) = (minimum.density.units.value(), minimum.flatness.units.value())
  if not is_minimum(left, center) or not is_flatness(left, flatness) { return false }
  if flatness > tolerance.units { return verdict is :too_flat(_) }
  if verdict is :picked(best, _) { return is_within(best.density, center, tolerance) }
  verdict is :no_trial_near(_)
    and every density in densities { not is_within(density, center, tolerance) }
}

pub fn judge(moments: Moments, trend: Trend, densities: Densities, tolerance: Density) -> Verdict {
  spec left = remainders(moments.stations, trend)
  claim is_justified(result, moments.stations, trend, densities, tolerance)
  claim if result is :picked(best, _) {
    densities.has(best.density)
      and best.correlation == Curve.new(moments, trend).correlation(best.density)
      and every other in densities { correlates_no_more(left, best.density, other) }
  }

  curve = Curve.new(moments, trend)
  match curve.minimum() {
    _ if moments.count < min_stations(trend) => :too_few_stations
    _ if moments.hh.is_zero() => :level_ground
    none => :even_slope
    some(minimum) if minimum.flatness.units.compare(Integer.from_int(tolerance.units)) <= 0 =>
      pick(curve, minimum, densities, tolerance)
    some(minimum) => :too_flat(minimum)
  }
}
