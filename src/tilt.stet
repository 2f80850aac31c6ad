// The straight lines that a trend takes off a survey's anomaly and its elevation.
import big { Integer }
import ./axis { Value }
import ./bouguer
import ./definitions {
  Slopes, anomaly, is_gradient, is_relative_anomaly, less_slopes, sample_at, slopes_of,
}
import ./exact { Thousandths }
import ./moments { Moments }
import ./regional { Trend }
import ./survey { Quantity, Station }
import ./trials { Density }

// Their slopes against distance, as rises over one run, since a fitted slope isn't whole.
pub type Tilt {
  pub readonly run: Integer,
  pub readonly height_rise: Integer,
  pub readonly free_air_rise: Integer,
}
  claim @run.value() >= 1

pub spec fn Tilt.slopes(self) -> Slopes {
  Slopes {
    run: @run.value(),
    height_rise: @height_rise.value(),
    free_air_rise: @free_air_rise.value(),
  }
}

pub fn Tilt.new(moments: Moments, trend: Trend) -> Tilt {
  claim result.slopes() == slopes_of(moments.stations, trend)

  one = Integer.from_int(1)
  match trend {
    :given(gradient) => Tilt {
      run: one,
      height_rise: Integer.from_int(0),
      free_air_rise: Integer.from_int(bouguer.regional_gradient(gradient)),
    }
    :fitted => Tilt {
      run: if moments.xx.sign() > 0 { moments.xx } else { one },  // A lone station has no run.
      height_rise: moments.xh,
      free_air_rise: moments.xf,
    }
  }
}

// A least-squares line is linear in what's fitted, so each density's own line follows from two.
fn Tilt.anomaly_rise(self, density: Density) -> Integer {
  @free_air_rise.sub(@height_rise.mul_int(bouguer.slab_gradient(density)))
}

// What comes off the anomaly at `density`, in mGal/km.
pub fn Tilt.gradient(self, density: Density) -> Thousandths {
  claim is_gradient(@slopes(), density, result.units.value())

  thousandth = @run.mul_int(bouguer.regional_gradient(0.001))
  units = @anomaly_rise(density).div_rounded(thousandth, :half_up) else panic("the run isn't 0")
  Thousandths { units }
}

pub data TooLargeToPlot {}

// Returns the anomaly at `station` less the one at `base`, with this tilt removed, to the nearest
// millionth of a milligal. It's rounded only once, so the line that came off leaves no trace.
// A half goes away from zero, so a negative one goes down, unlike bouguer.relative_anomaly's.
pub fn Tilt.relative_anomaly(self, station: Station, base: Station, density: Density) -> Value {
  claim if succeeds {
    is_relative_anomaly(result, station, base, density, @slopes())
  }

  change = Integer.from_i128(bouguer.anomaly(station, density) - bouguer.anomaly(base, density))
  along = (station.distance - base.distance).units
  ticks = @run.mul(change).sub(@anomaly_rise(density).mul_int(along))
  prove ticks.value()
    == anomaly(less_slopes(sample_at(station), @slopes()), density.units)
      - anomaly(less_slopes(sample_at(base), @slopes()), density.units)

  millionth = @run.mul_int(bouguer.ticks_per_gravity_unit)
  units = ticks.div_rounded(millionth, :half_up) else panic("the run isn't 0")
  prove -millionth.value()
    <= 2 * (units.value() * millionth.value() - ticks.value())
    <= millionth.value()
  Value.of(Quantity.units(units.to_int() else fail TooLargeToPlot {})) else fail TooLargeToPlot {}
}
