// Each trial's Bouguer anomaly along the line: the numbers that are plotted and saved.
import ./assessment { Assessment }
import ./axis { Point, Value }
import ./bouguer
import ./definitions { Slopes, given_slopes, is_relative_anomaly, slopes_of }
import ./moments { Moments }
import ./regional { Gradient, Trend }
import ./survey { Station, Survey }
import ./tilt { Tilt }
import ./trials { Density }

// Each station has a point, whose x is its distance and whose y is its anomaly, in mGal.
pub data Profile { density: Density, points: List<Point> }

// Whether `profile` has each station's anomaly at its density with `trend` removed, in order,
// measured from a lowest station.
pub spec fn is_profile(profile: Profile, line: Survey, trend: Trend) -> Bool {
  profile.points.size == line.stations.size and any base in line.stations {
    every at, station in line.stations {
      base.elevation <= station.elevation
        and profile.points[at].x == station.distance
        and is_relative_anomaly(
          profile.points[at].y,
          station,
          base,
          profile.density,
          slopes_of(line.stations, trend),
        )
    }
  }
}

// Whether each trial has its profile, with the same trend removed as its correlation has. A
// density that's tried twice has the same profile each time.
pub spec fn are_profiles(profiles: [Profile], line: Survey, assessment: Assessment) -> Bool {
  profiles.size == assessment.trials.size
    and (every at, profile in profiles {
      profile.density == assessment.trials[at].density
        and is_profile(profile, line, regional.or_zero(assessment.trend))
    })
    and every one in profiles {
      every other in profiles {
        if one.density == other.density { one == other }
      }
    }
}

// How a trend comes off. A Tilt could remove a given gradient too, but its big integers are much
// slower, and it rounds a negative half the other way.
type Removal = given(Gradient) | fitted(Tilt)

spec fn Removal.slopes(self) -> Slopes {
  match self {
    :given(gradient) => given_slopes(gradient)
    :fitted(fit) => fit.slopes()
  }
}

fn Removal.new(line: Survey, trend: Trend) -> Removal {
  claim result.slopes() == slopes_of(line.stations, trend)

  match trend {
    :given(gradient) => :given(gradient)
    :fitted => :fitted(Tilt.new(Moments.new(line), trend))
  }
}

fn Removal.relative_anomaly(self, station: Station, base: Station, density: Density) -> Value {
  claim if succeeds {
    is_relative_anomaly(result, station, base, density, @slopes())
  }

  match self {
    :given(gradient) => bouguer.relative_anomaly(station, base, density, gradient)
    :fitted(fit) => fit.relative_anomaly(station, base, density)
  }
}

// Every profile is zero at the lowest station, so they fan out over the high ground. Measured from
// sea level, they'd be so far apart that they all looked straight. If several tie, it's the first.
fn lowest(line: Survey) -> Station {
  line.stations.min_by(station => station.elevation) else panic("a survey has a station")
}

fn Profile.new(line: Survey, base: Station, density: Density, removal: Removal) -> Profile {
  proved require base == lowest(line)
  claim if succeeds { result.density == density }
  claim every trend: Trend {
    if succeeds and removal.slopes() == slopes_of(line.stations, trend) {
      is_profile(result, line, trend)
    }
  }

  Profile {
    density,
    points: line.stations.map(station => Point {
      x: station.distance,
      y: removal.relative_anomaly(station, base, density),
    }),
  }
}

pub fn for_trials(line: Survey, assessment: Assessment) -> List<Profile> {
  claim if succeeds { are_profiles(result, line, assessment) }

  removal = Removal.new(line, regional.or_zero(assessment.trend))
  base = lowest(line)
  assessment.trials.map(trial => Profile.new(line, base, trial.density, removal))
}

// Returns the profile that's highlighted and saved, or none if no density was picked.
pub fn picked(profiles: [Profile], assessment: Assessment) -> read Profile? {
  claim (result is not none)
    == any profile in profiles { assessment.picked_density() == profile.density }
  claim if result is some(profile) {
    profiles.has(profile) and assessment.picked_density() == profile.density
  }

  profiles.first_where(profile => assessment.picked_density() == profile.density)
}
