// Picks the trial density that correlates least with elevation, or says why none can be trusted.
part proofs/verdict

import big { Integer }
import ./advice { Advice }
import ./correlation { Correlation, Curve, Minimum }
import ./definitions {
  as_surveyed, brackets_minimum, correlates_no_more, covariance, height_variance, is_correlation,
  is_flatness, is_gradient, is_minimum, is_weakly_correlated, is_within, remainders, slopes_of,
}
import ./exact { Thousandths }
import ./moments { Moments }
import ./regional { Trend }
import ./survey { Station, Survey }
import ./tilt { Tilt }
import ./trials { Densities, Density }

pub data Trial { density: Density, correlation: Correlation }

pub type Verdict =
  | picked(Trial, Minimum)
  | too_few_stations
  | level_ground
  | even_slope
  | too_flat(Minimum)
  | no_trial_near(Minimum)

pub data Assessment {
  trials: List<Trial>,
  tolerance: Density,
  trend: Trend?,
  verdict: Verdict,
  is_bracketed: Bool,             // whether the trials reach the curve's minimum
  fitted_gradient: Thousandths?,  // in mGal/km, if a trend was fitted and a density picked
  advice: Advice?,
}

// The flatness comes from the readings' own scatter, so a few that line up by luck look sharp.
// Fitting a trend uses one up.
fn min_stations(trend: Trend) -> Int {
  if trend is :fitted { 7 } else { 6 }
}

fn is_near(density: Density, minimum: Minimum, tolerance: Density) -> Bool {
  claim result == is_within(density, minimum.density.units.value(), tolerance)

  distance = minimum.density.units.sub_int(density.units).abs()
  distance.compare(Integer.from_int(tolerance.units)) <= 0
}

// The trial that correlates least is the nearest to the minimum, so it's among the near ones if
// there are any. Looking only at those settles a tie in which just the higher trial is near enough.
fn pick(curve: Curve, minimum: Minimum, densities: Densities, tolerance: Density) -> Verdict {
  spec center = minimum.density.units.value()
  proved require height_variance(curve.samples) != 0, is_minimum(curve.samples, center)
  claim every other in densities {
    if result is :picked(best, _) { correlates_no_more(curve.samples, best.density, other) }
  } by {
    if result is :picked(Trial { density, .. }, _) and not is_within(other, center, tolerance) {
      correlation.near_density_correlates_no_more(curve.samples, center, tolerance, density, other)
    }
  }

  near = Densities.of(densities.filter(density => is_near(density, minimum, tolerance)))
    else return :no_trial_near(minimum)

  density = near[curve.find_least_correlated(near)]
  :picked(Trial { density, correlation: curve.correlation(density) }, minimum)
}

// Whether `verdict` is given for a true reason, and the first one, so that a pick can't be withheld
// either.
spec fn is_justified(
  verdict: Verdict,
  stations: [Station],
  trend: Trend,
  densities: [Density],
  tolerance: Density,
) -> Bool {
  left = remainders(stations, trend)
  if stations.size < (if trend is :fitted { 7 } else { 6 }) { return verdict is :too_few_stations }
  if height_variance(as_surveyed(stations)) == 0 { return verdict is :level_ground }
  if height_variance(left) == 0 { return verdict is :even_slope and trend is :fitted }

  // The minimum and the flatness that are reported are those of what's left.
  :picked(_, minimum) | :too_flat(minimum) | :no_trial_near(minimum) = verdict else return false
  (center, flatness) = (minimum.density.units.value(), minimum.flatness.units.value())
  if not is_minimum(left, center) or not is_flatness(left, flatness) { return false }
  if flatness > tolerance.units { return verdict is :too_flat(_) }
  if verdict is :picked(best, _) { return is_within(best.density, center, tolerance) }
  verdict is :no_trial_near(_)
    and every density in densities { not is_within(density, center, tolerance) }
}

fn judge(moments: Moments, trend: Trend, densities: Densities, tolerance: Density) -> Verdict {
  spec left = remainders(moments.stations, trend)
  claim is_justified(result, moments.stations, trend, densities, tolerance)
  claim if result is :picked(best, _) {
    densities.has(best.density)
      and best.correlation == Curve.new(moments, trend).correlation(best.density)
      and every other in densities { correlates_no_more(left, best.density, other) }
  }

  curve = Curve.new(moments, trend)
  match curve.minimum() {
    _ if moments.count < min_stations(trend) => :too_few_stations
    _ if moments.hh.is_zero() => :level_ground
    none => :even_slope
    some(minimum) if minimum.flatness.units.compare(Integer.from_int(tolerance.units)) <= 0 =>
      pick(curve, minimum, densities, tolerance)
    some(minimum) => :too_flat(minimum)
  }
}

// Whether a fit is usable, and has this minimum.
spec fn is_usable_fit(fit: Minimum, stations: [Station], tolerance: Density) -> Bool {
  left = remainders(stations, :fitted)
  stations.size >= 7
    and height_variance(as_surveyed(stations)) != 0
    and height_variance(left) != 0
    and is_minimum(left, fit.density.units.value())
    and is_flatness(left, fit.flatness.units.value())
    and fit.flatness.units.value() <= tolerance.units
}

pub fn assess(
  line: Survey,
  densities: Densities,
  tolerance: Density,
  trend: Trend? = none,
) -> Assessment {
  spec left = remainders(line.stations, regional.or_zero(trend))
  spec is_fitted = trend is some(:fitted)
  spec fitted = judge(Moments.new(line), :fitted, densities, tolerance)
  claim result.trials.map(trial => trial.density) == densities
  claim result.tolerance == tolerance and result.trend == trend
  claim every trial in result.trials {
    is_correlation(left, trial.density, trial.correlation.units)
  }

  claim if result.verdict is :picked(best, _) { result.trials.has(best) }
  claim if result.verdict is :picked(best, _) {
    densities.has(best.density)
      and every other in densities { correlates_no_more(left, best.density, other) }
  }

  claim is_justified(result.verdict, line.stations, regional.or_zero(trend), densities, tolerance)

  // So what's proved of `judge` holds for this verdict.
  claim result.verdict == judge(Moments.new(line), regional.or_zero(trend), densities, tolerance)

  // A pick is never one of a wide range that would do as well: all the densities whose |r| is at
  // most 0.71, tried or not, are within twice the tolerance of each other.
  claim every a: Int, b: Int {
    if result.verdict is :picked(_, _)
        and is_weakly_correlated(left, a)
        and is_weakly_correlated(left, b) {
      b - a <= 2 * tolerance.units
    }
  } by {
    if result.verdict is :picked(_, minimum) {
      correlation.weak_densities_are_close(left, minimum.flatness.units.value(), a, b)
    }
  }

  // Nor is it far from the truth: the correlation changes sign within the tolerance of it, give or
  // take the last place that's printed.
  claim if result.verdict is :picked(best, _) {
    covariance(left, best.density.units - tolerance.units - 1) > 0
      and covariance(left, best.density.units + tolerance.units + 1) < 0
  } by {
    pick_is_near_crossing(
      result.verdict,
      line.stations,
      regional.or_zero(trend),
      densities,
      tolerance,
    )
  }

  // The warning comes exactly when a density is picked and the trials miss the minimum.
  claim result.is_bracketed == brackets_minimum(left, densities)
  claim (result.missed_minimum() is not none)
    == (result.verdict is :picked(_, _) and not brackets_minimum(left, densities))
  claim if result.missed_minimum() is some(density) { is_minimum(left, density.units.value()) }

  // The trend that's reported is the one that came off the picked density's anomaly.
  claim (result.fitted_gradient is not none) == (is_fitted and result.verdict is :picked(_, _))
  claim if result.verdict is :picked(best, _) and result.fitted_gradient is some(gradient) {
    is_gradient(slopes_of(line.stations, :fitted), best.density, gradient.units.value())
  }

  claim advice.is_due(result.advice, result.verdict, fitted, trend)

  // Without a trend, a pick that has no warning was checked by a usable fit, which agreed.
  claim if trend is none
      and result.verdict is :picked(_, minimum)
      and result.advice is none | some(:try_fit) {
    fitted is :picked(_, fit) | :no_trial_near(fit)
      and is_usable_fit(fit, line.stations, tolerance)
      and not advice.is_moved_by_fit(minimum, fit)
  }

  // A survey that can't tell densities apart never gets one.
  claim if result.verdict is :picked(_, _) {
    line.stations.size >= (if is_fitted { 7 } else { 6 })
      and any station in line.stations { station.elevation != line.stations[0].elevation }
  } by {
    varied_ground_is_not_level(line.stations)
  }

  removed = regional.or_zero(trend)
  moments = Moments.new(line)
  curve = Curve.new(moments, removed)
  tried = densities.map(density => Trial { density, correlation: curve.correlation(density) })
  verdict = judge(moments, removed, densities, tolerance)
  fitted_gradient: Thousandths? = if removed is :fitted and verdict is :picked(best, _) {
    Tilt.new(moments, removed).gradient(best.density)
  } else {
    none
  }

  Assessment {
    trials: tried,
    tolerance,
    trend,
    verdict,
    is_bracketed: curve.is_bracketed_by(densities),
    fitted_gradient,
    advice: advice.advise(verdict, trend, () => judge(moments, :fitted, densities, tolerance)),
  }
}

pub fn Assessment.picked_density(self) -> Density? {
  // The plot's claims rest on this.
  claim (result is not none) == (@verdict is :picked(_, _))
  claim if @verdict is :picked(best, _) { result == best.density }

  if @verdict is :picked(trial, _) { trial.density } else { none }
}

// Returns the curve's minimum if a density was picked but the trials don't reach that far.
pub fn Assessment.missed_minimum(self) -> Thousandths? {
  :picked(_, minimum) = @verdict else return none
  if @is_bracketed { none } else { minimum.density }
}
