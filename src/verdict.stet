// Picks the trial density that correlates least with elevation, or says why none can be trusted.
import big { Integer }
import ./correlation { Correlation, Curve, Minimum }
import ./definitions {
  brackets_minimum, correlates_no_more, height_variance, is_correlation, is_flatness, is_minimum,
  is_weakly_correlated,
}
import ./exact { Thousandths }
import ./survey { Survey }
import ./trials { Densities, Density }

pub data Trial { density: Density, correlation: Correlation }

pub type Verdict = picked(Trial, Minimum) | too_flat(Minimum) | too_few_stations | level_ground

pub data Assessment {
  trials: List<Trial>,
  tolerance: Density,
  verdict: Verdict,
  is_bracketed: Bool,  // whether the trials reach the curve's minimum
}

// The flatness comes from the readings' own scatter, so a few that line up by luck look sharp.
const min_stations = 6

pub fn assess(line: Survey, densities: Densities, tolerance: Density) -> Assessment {
  claim result.trials.map(trial => trial.density) == densities
  claim result.tolerance == tolerance
  claim every trial in result.trials {
    is_correlation(line.stations, trial.density, trial.correlation.units)
  }

  claim if result.verdict is :picked(best, _) { result.trials.has(best) }
  claim if result.verdict is :picked(best, _) {
    densities.has(best.density)
      and every other in densities { correlates_no_more(line.stations, best.density, other) }
  }

  // Each verdict is given only for its own reason, so a pick can't be withheld either.
  claim match result.verdict {
    :picked(_, minimum) => minimum.flatness.units.value() <= tolerance.units
    :too_flat(minimum) => minimum.flatness.units.value() > tolerance.units
    :too_few_stations => line.stations.size < 6
    :level_ground => height_variance(line.stations) == 0
  }

  // Too few stations is the reason that comes first.
  claim if line.stations.size < 6 { result.verdict is :too_few_stations }

  // The minimum and the flatness that are reported are the stations' own.
  claim if result.verdict is :picked(_, minimum) | :too_flat(minimum) {
    is_minimum(line.stations, minimum.density.units.value())
      and is_flatness(line.stations, minimum.flatness.units.value())
  }

  // A pick is never one of a wide range that would do as well: all the densities whose |r| is at
  // most 0.71, tried or not, are within twice the tolerance of each other.
  claim every a: Int, b: Int {
    if result.verdict is :picked(_, _)
        and is_weakly_correlated(line.stations, a)
        and is_weakly_correlated(line.stations, b) {
      b - a <= 2 * tolerance.units
    }
  } by {
    if result.verdict is :picked(_, minimum) {
      correlation.weak_densities_are_close(line.stations, minimum.flatness.units.value(), a, b)
    }
  }

  // The warning comes exactly when a density is picked and the trials miss the minimum.
  claim result.is_bracketed == brackets_minimum(line.stations, densities)
  claim (result.missed_minimum() is not none)
    == (result.verdict is :picked(_, _) and not brackets_minimum(line.stations, densities))
  claim if result.missed_minimum() is some(density) {
    is_minimum(line.stations, density.units.value())
  }

  // A survey that can't tell densities apart never gets one.
  claim if result.verdict is :picked(_, _) {
    line.stations.size >= 6
      and any station in line.stations { station.elevation != line.stations[0].elevation }
  }

  proof correlation.level_ground_has_no_variance(line.stations, line.stations[0].elevation.units)

  curve = Curve.new(line)
  tried = densities.map(density => Trial { density, correlation: curve.correlation(density) })
  verdict: Verdict = match curve.minimum() {
    _ if line.stations.size < min_stations => :too_few_stations
    none => :level_ground
    some(minimum) if minimum.flatness.units.compare(Integer.from_int(tolerance.units)) <= 0 =>
      :picked(tried[curve.find_least_correlated(densities)], minimum)
    some(minimum) => :too_flat(minimum)
  }

  Assessment { trials: tried, tolerance, verdict, is_bracketed: curve.is_bracketed_by(densities) }
}

pub fn Assessment.picked_density(self) -> Density? {
  // The plot's claims rest on this.
  claim (result is not none) == (@verdict is :picked(_, _))
  claim if @verdict is :picked(best, _) { result == best.density }

  if @verdict is :picked(trial, _) { trial.density } else { none }
}

// Returns the curve's minimum if a density was picked but the trials don't reach that far.
pub fn Assessment.missed_minimum(self) -> Thousandths? {
  :picked(_, minimum) = @verdict else return none
  if @is_bracketed { none } else { minimum.density }
}
