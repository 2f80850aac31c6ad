// What to tell someone who gave no --trend, if fitting one would change their answer.
import big { Integer }
import ./exact { Thousandths }
import ./verdict { Verdict }

pub type Advice =
  | fit_disagrees(Thousandths)  // holds the fit's minimum
  | try_fit

// In thousandths of a kg/m³. Minima that are this close agree, however sharp the fit is.
const agreement = 50_000

// `plain` is the verdict with no trend removed, and `fitted` is the one with --trend fit.
pub fn compare(plain: Verdict, fitted: Verdict) -> Advice? {
  // The fit needs a minimum that can be trusted, but no trial need be near it.
  :picked(_, fit) | :no_trial_near(fit) = fitted else return none

  match plain {
    :picked(_, minimum) => {
      gap = minimum.density.units.sub(fit.density.units).abs()
      disagrees =
        gap.compare(Integer.from_int(agreement)) > 0 and gap.compare(fit.flatness.units) > 0
      if disagrees { :fit_disagrees(fit.density) } else { none }
    }
    :too_flat(_) => :try_fit
    :no_trial_near(_) | :too_few_stations | :level_ground | :even_slope => none
  }
}
