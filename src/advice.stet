// What to tell someone if fitting a trend would change their answer, or can't check it.
import big { Integer }
import ./correlation { Minimum }
import ./exact { Thousandths }
import ./regional { Trend }
import ./verdict { Verdict }

pub type Advice =
  | fit_disagrees(Thousandths)  // holds the fit's minimum
  | fit_cannot_check
  | try_fit

// In thousandths of a kg/m³. Minima that are this close agree, however sharp the fit is.
const agreement = 50_000

pub spec fn are_apart(minimum: Minimum, fit: Minimum) -> Bool {
  gap = minimum.density.units.value() - fit.density.units.value()
  max(gap, -gap) > max(50 * 1000, fit.flatness.units.value())
}

// --trend 0 says that there's no trend, and --trend fit is the fit itself.
pub fn is_wanted(trend: Trend?) -> Bool { trend != :given(0) and trend != :fitted }

// `own` is the run's verdict, with any `trend` removed, and `fitted` is the one with --trend fit.
pub fn compare(own: Verdict, fitted: Verdict, trend: Trend? = none) -> Advice? {
  claim match (own, fitted) {
    (:too_flat(_), :picked(_, _) | :no_trial_near(_)) => result is some(:try_fit)
    (:picked(_, minimum) | :no_trial_near(minimum), :picked(_, fit) | :no_trial_near(fit))
      if are_apart(minimum, fit) =>
        result is some(:fit_disagrees(density)) and density == fit.density
    (:picked(_, _), :too_few_stations | :level_ground | :even_slope | :too_flat(_))
      if trend is none => result is some(:fit_cannot_check)
    else => result is none
  }

  // A usable fit has a minimum that can be trusted, but no trial need be near it.
  :picked(_, fit) | :no_trial_near(fit) = fitted else {
    return if own is :picked(_, _) and trend is none { :fit_cannot_check } else { none }
  }

  match own {
    :picked(_, minimum) | :no_trial_near(minimum) => {
      gap = minimum.density.units.sub(fit.density.units).abs()
      disagrees =
        gap.compare(Integer.from_int(agreement)) > 0 and gap.compare(fit.flatness.units) > 0
      if disagrees { :fit_disagrees(fit.density) } else { none }
    }
    :too_flat(_) => :try_fit
    :too_few_stations | :level_ground | :even_slope => none
  }
}
