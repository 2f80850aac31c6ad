import ./trials { AnyDensity }
import ./verdict { Trial }

fn thousandths(density: AnyDensity) -> Thousandths {
  Thousandths { units: Integer.from_int(density.units) }
}

fn minimum(density: AnyDensity, flatness: AnyDensity) -> Minimum {
  Minimum { density: thousandths(density), flatness: thousandths(flatness) }
}

fn picked(density: AnyDensity, flatness: AnyDensity) -> Verdict {
  :picked(Trial { density: 2400, correlation: 0 }, minimum(density, flatness))
}

// The advice for a run without --trend.
fn compare(own: Verdict, fitted: Verdict) -> Advice? { advise(own, none, () => fitted) }

test "the minima must differ by more than 50, and by more than the fit's flatness" {
  (flatness, most): (AnyDensity, AnyDensity) = each((0, 50), (50, 50), (72.5, 72.5))
  side = each(-1, 1)
  own = each(picked(2400, 150), :no_trial_near(minimum(2400, 150)))
  expect compare(own, picked(2400 + most * side, flatness)) is none

  beyond = 2400 + (most + 0.001) * side
  expect compare(own, picked(beyond, flatness)) == :fit_disagrees(thousandths(beyond))
}

test "a fit counts though no trial is near its minimum" {
  fitted: Verdict = :no_trial_near(minimum(1000, 30))
  expect compare(picked(2400, 30), fitted) == :fit_disagrees(thousandths(1000))
  expect compare(:too_flat(minimum(2400, 300)), fitted) == :try_fit
}

test "a fit that's declined for any other reason can't check a pick, and isn't advised" {
  fitted: Verdict = each(:too_few_stations, :level_ground, :even_slope, :too_flat(minimum(0, 300)))
  expect compare(picked(2400, 30), fitted) == :fit_cannot_check
  expect compare(each(:too_flat(minimum(2400, 300)), :no_trial_near(minimum(0, 30))), fitted)
    is none
}
