// All that a run finds out about a survey: each trial's correlation, the verdict and any warnings.
// What a pick guarantees, as a result, is in proofs/assessment.stet.
part proofs/assessment

import ./advice { Advice }
import ./correlation { Curve, Minimum }
import ./definitions {
  Sample, as_surveyed, brackets_minimum, covariance, height_variance, is_correlation, is_flatness,
  is_gradient, is_minimum, is_weakly_correlated, remainders, slopes_of,
}
import ./exact { Thousandths }
import ./moments { Moments }
import ./regional { Trend }
import ./survey { Station, Survey }
import ./tilt { Tilt }
import ./trials { Densities, Density }
import ./verdict { Trial, Verdict, is_justified, judge }

pub type Assessment {
  pub readonly trials: List<Trial>,
  pub readonly tolerance: Density,
  pub readonly trend: Trend?,
  pub readonly verdict: Verdict,
  // The curve's minimum, if a density was picked but the trials don't reach that far.
  pub readonly missed_minimum: Thousandths?,
  // In mGal/km, if a trend was fitted and a density picked.
  pub readonly fitted_gradient: Thousandths?,
  pub readonly advice: Advice?,
}
  // The pick is one of the trials, with the same correlation.
  claim if @verdict is :picked(best, _) { @trials.has(best) }

pub fn Assessment.picked_density(self) -> Density? {
  // The plot's claims rest on this.
  claim (result is not none) == (@verdict is :picked(_, _))
  claim if @verdict is :picked(best, _) { result == best.density }

  if @verdict is :picked(trial, _) { trial.density } else { none }
}

spec fn Assessment.lists_trials(self, left: [Sample], densities: [Density]) -> Bool {
  @trials.map(trial => trial.density) == densities
    and every trial in @trials { is_correlation(left, trial.density, trial.correlation.units) }
}

// The warning comes exactly when a density is picked and the trials miss the minimum.
spec fn Assessment.warns_of_missed_minimum(self, left: [Sample], densities: [Density]) -> Bool {
  is_missed = @verdict is :picked(_, _) and not brackets_minimum(left, densities)
  density = @missed_minimum else return not is_missed
  is_missed and is_minimum(left, density.units.value())
}

// The trend that's reported is the one that a fit took off the picked density's anomaly.
spec fn Assessment.reports_fitted_gradient(self, stations: [Station]) -> Bool {
  (some(:fitted), :picked(best, _)) = (@trend, @verdict) else return @fitted_gradient is none
  @fitted_gradient is some(gradient)
    and is_gradient(slopes_of(stations, :fitted), best.density, gradient.units.value())
}

pub fn assess(
  line: Survey,
  densities: Densities,
  tolerance: Density,
  trend: Trend? = none,
) -> Assessment {
  spec left = remainders(line.stations, regional.or_zero(trend))
  spec fitted = judge(Moments.new(line), :fitted, densities, tolerance)
  claim result.tolerance == tolerance and result.trend == trend
  claim result.lists_trials(left, densities)
  claim result.warns_of_missed_minimum(left, densities)
  claim result.reports_fitted_gradient(line.stations)
  claim advice.is_due(result.advice, result.verdict, fitted, trend)

  // So what's proved of `judge` holds for this verdict.
  claim result.verdict == judge(Moments.new(line), regional.or_zero(trend), densities, tolerance)

  removed = regional.or_zero(trend)
  moments = Moments.new(line)
  curve = Curve.new(moments, removed)
  own = judge(moments, removed, densities, tolerance)
  var missed_minimum: Thousandths? = none, fitted_gradient: Thousandths? = none
  if own is :picked(best, minimum) {
    if not curve.is_bracketed_by(densities) { missed_minimum = minimum.density }
    if removed is :fitted {
      fitted_gradient = Tilt.new(moments, removed).gradient(best.density)
    }
  }

  Assessment {
    trials: densities.map(density => Trial { density, correlation: curve.correlation(density) }),
    tolerance,
    trend,
    verdict: own,
    missed_minimum,
    fitted_gradient,
    advice: advice.advise(own, trend, () => judge(moments, :fitted, densities, tolerance)),
  }
}
