// Picks the trial density that correlates least with elevation, or says why none can be trusted.
import ./correlation { Curve, Minimum }
import ./survey { Survey }
import ./trials { Densities, Density }

pub data Trial { density: Density, correlation: F64 }

pub type Verdict = picked(Trial, Minimum) | too_flat(Minimum) | too_few_stations | level_ground

pub data Assessment { trials: List<Trial>, tolerance: Density, verdict: Verdict }

// Some density always fits two stations exactly, so their minimum looks sharp whatever the errors.
const min_stations = 3

pub fn assess(line: Survey, densities: Densities, tolerance: Density) -> Assessment {
  curve = Curve.new(line)
  tried = densities.map(density => Trial { density, correlation: curve.correlation(density) })
  verdict: Verdict = match curve.minimum() {
    _ if line.stations.size < min_stations => :too_few_stations
    none => :level_ground
    some(minimum) if minimum.flatness <= trials.float(tolerance) =>
      :picked(tried[curve.find_least_correlated(densities)], minimum)
    some(minimum) => :too_flat(minimum)
  }

  Assessment { trials: tried, tolerance, verdict }
}

pub fn Assessment.picked_density(self) -> Density? {
  if @verdict is :picked(trial, _) { trial.density } else { none }
}

// Returns the curve's minimum if a density was picked but the trials don't reach that far.
pub fn Assessment.missed_minimum(self) -> F64? {
  :picked(_, minimum) = @verdict else return none
  is_bracketed = @trials.any(trial => trial.correlation >= 0.0)
    and @trials.any(trial => trial.correlation <= 0.0)
  if is_bracketed { none } else { minimum.density }
}
