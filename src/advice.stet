// What to tell someone if fitting a trend would change their answer, or can't check it.
import big { Integer }
import ./correlation { Minimum }
import ./exact { Thousandths }
import ./regional { Trend }
import ./verdict { Verdict }

pub type Advice =
  | fit_disagrees(Thousandths)  // holds the fit's minimum
  | fit_cannot_check
  | try_fit

// Whether the fit moves the minimum by more than both 50 kg/m³ and the fit's own flatness.
pub spec fn is_moved_by_fit(minimum: Minimum, fit: Minimum) -> Bool {
  gap = minimum.density.units.value() - fit.density.units.value()
  max(gap, -gap) > max(50 * 1000, fit.flatness.units.value())
}

// The rules of advice. `own` is the run's verdict, with any `trend` removed, and `fitted` is the
// one that --trend fit would get.
pub spec fn is_due(advice: Advice?, own: Verdict, fitted: Verdict, trend: Trend?) -> Bool {
  is_trend_in_doubt = trend is none or (trend is some(:given(gradient)) and gradient != 0)
  if not is_trend_in_doubt { return advice is none }

  match (own, fitted) {
    (:too_flat(_), :picked(_, _) | :no_trial_near(_)) => advice is some(:try_fit)
    (:picked(_, minimum) | :no_trial_near(minimum), :picked(_, fit) | :no_trial_near(fit))
      if is_moved_by_fit(minimum, fit) =>
        advice is some(:fit_disagrees(density)) and density == fit.density
    (:picked(_, _), :too_few_stations | :level_ground | :even_slope | :too_flat(_))
      if trend is none => advice is some(:fit_cannot_check)
    else => advice is none
  }
}

// In thousandths of a kg/m³. Minima that are this close agree, however sharp the fit is.
const agreement = 50_000

fn disagrees(fit: Minimum, minimum: Minimum) -> Bool {
  gap = minimum.density.units.sub(fit.density.units).abs()
  gap.compare(Integer.from_int(agreement)) > 0 and gap.compare(fit.flatness.units) > 0
}

// `judge_fit` gives the verdict with --trend fit. It's only called if there could be advice.
pub fn advise(own: Verdict, trend: Trend?, judge_fit: fn() -> Verdict) -> Advice? {
  claim is_due(result, own, judge_fit(), trend)

  // --trend 0 says that there's no trend, and --trend fit is the fit itself.
  if trend == :given(0) or trend == :fitted { return none }

  // A usable fit has a minimum that can be trusted, but no trial need be near it.
  :picked(_, fit) | :no_trial_near(fit) = judge_fit() else {
    return if own is :picked(_, _) and trend is none { :fit_cannot_check } else { none }
  }

  match own {
    :picked(_, minimum) | :no_trial_near(minimum) => if disagrees(fit, minimum) {
      :fit_disagrees(fit.density)
    } else {
      none
    }
    :too_flat(_) => :try_fit
    :too_few_stations | :level_ground | :even_slope => none
  }
}
