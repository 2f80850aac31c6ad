// The densities to try.

// In kg/m³. It's a decimal so that a fractional step never drifts past the last trial.
pub type AnyDensity = Decimal(3)

const max_density: AnyDensity = 10_000_000
pub const max_count = 10_000

pub type Density = AnyDensity where 0 <= it <= max_density
pub type Step = AnyDensity where 0 < it <= max_density
pub type Count = Int where 1 <= it <= max_count
pub type Densities = List<Density> where it.size >= 1

pub data RangeTooHigh {}

// Returns `count` densities from `start`, each `step` above the one before.
pub fn densities(start: Density, step: Step, count: Count) -> Densities {
  spec last = start.units + (count - 1) * step.units
  claim fails == (last > max_density.units)
  claim if succeeds { result.size == count and result[0] == start }
  claim if succeeds {
    every at, density in result { density.units == start.units + at * step.units }
  }

  claim if succeeds {
    every density in result { start.units <= density.units <= last }
  }

  if count - 1 > (max_density - start).units / step.units { fail RangeTooHigh {} }
  List.filled_by(count, at => Density(start + step * at))
}

pub fn label(density: Density) -> Text { density.text().without_trailing_zeros() }

expect densities(2000, 250, 3) == [2000, 2250, 2500]
expect densities(2670, 100, 1) == [2670]
expect densities(0, 0.1, 31).last() == 3
expect densities(9_999_998, 1, 3).last() == 10_000_000
expect densities(9_999_998, 1, 4) fails RangeTooHigh {}
expect densities(0, 10_000_000, 10_000) fails RangeTooHigh {}
expect [label(2000), label(2012.5), label(0)] == ["2000", "2012.5", "0"]
