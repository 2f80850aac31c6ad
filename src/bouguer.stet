// The simple Bouguer anomaly: gravity + (0.3086 - 0.00004193 × density) × elevation, in mGal.
//
// It's worked out in ticks of 10^-17 mGal, which is the smallest unit that the product of the slab
// constant, a density and an elevation needs, so nothing is rounded.
import ./axis { Value }
import ./definitions
import ./regional { Gradient }
import ./survey { Quantity, Station }
import ./trials { Density }

pub const ticks_per_gravity_unit = 100_000_000_000

// Ticks for each unit of elevation.
const free_air_gradient = 30_860_000_000

// 2πG, in ticks for each unit of density and each unit of elevation.
pub const slab_constant = 4193

// The anomaly before any slab is taken away, in ticks.
pub fn free_air(station: Station) -> i128 {
  i128(station.gravity.units) * ticks_per_gravity_unit
    + i128(station.elevation.units) * free_air_gradient
}

// The slab's pull for each unit of elevation, in ticks.
pub fn slab_gradient(density: Density) -> Int { slab_constant * density.units }

// A regional gradient, in ticks for each unit of distance.
pub fn regional_gradient(gradient: Gradient) -> Int { 100_000 * gradient.units }

pub fn anomaly(station: Station, density: Density) -> i128 {
  free_air(station) - i128(slab_gradient(density)) * station.elevation.units
}

// Returns the anomaly at `station` less the one at `base`, with `gradient` removed, to the nearest
// millionth of a milligal. A half is rounded up, so a negative one goes toward zero. That differs
// from Tilt.relative_anomaly, and shows in the saved anomalies.
pub fn relative_anomaly(
  station: Station,
  base: Station,
  density: Density,
  gradient: Gradient,
) -> Value {
  claim definitions.is_relative_anomaly(
    result,
    station,
    base,
    density,
    definitions.given_slopes(gradient),
  )

  tilt = i128(regional_gradient(gradient)) * (station.distance - base.distance).units
  ticks = anomaly(station, density) - anomaly(base, density) - tilt
  Quantity.units(Int((ticks + ticks_per_gravity_unit / 2).floor_div(ticks_per_gravity_unit)))
}

// 1000 m up, the free-air correction is 308.6 mGal, and a slab of 2670 kg/m³ pulls with 111.9531.
expect free_air(Station { distance: 0, elevation: 1000, gravity: 1 }) == 30_960_000_000_000_000_000
expect i128(slab_gradient(2670)) * 1_000_000_000 == 11_195_310_000_000_000_000

// 2 km at 0.75 mGal/km is 1.5 mGal.
expect regional_gradient(0.75) * 2_000_000_000 == 150_000_000_000_000_000

test "the anomaly is measured from the base" {
  base = Station { distance: 0, elevation: 200, gravity: 979_800 }
  summit = Station { distance: 50, elevation: 1200, gravity: 979_601 }
  expect relative_anomaly(summit, base, 2670, 0) == -2.3531
  expect relative_anomaly(summit, base, 2670, 2) == -2.4531
  expect relative_anomaly(base, base, 2670, each(0, 2)) == 0
}
