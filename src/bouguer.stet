// The simple Bouguer anomaly: gravity + (0.3086 - 0.00004193 × density) × elevation, in mGal.
//
// It's worked out in ticks of 10^-17 mGal, which is the smallest unit that the product of the slab
// constant, a density and an elevation needs, so nothing is rounded.
import ./survey { Station }
import ./trials { Density }

const ticks_per_gravity_unit = 100_000_000_000

// Ticks for each unit of elevation.
const free_air_gradient = 30_860_000_000

// 2πG, in ticks for each unit of density and each unit of elevation.
pub const slab_constant = 4193

// The anomaly before any slab is taken away, in ticks.
pub fn free_air(station: Station) -> i128 {
  i128(station.gravity.units) * ticks_per_gravity_unit
    + i128(station.elevation.units) * free_air_gradient
}

// The slab's pull for each unit of elevation, in ticks.
pub fn slab_gradient(density: Density) -> Int { slab_constant * density.units }

// 1000 m up, the free-air correction is 308.6 mGal, and a slab of 2670 kg/m³ pulls with 111.9531.
expect free_air(Station { distance: 0, elevation: 1000, gravity: 1 }) == 30_960_000_000_000_000_000
expect i128(slab_gradient(2670)) * 1_000_000_000 == 11_195_310_000_000_000_000
