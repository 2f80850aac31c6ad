// The range of one axis, its ticks, and where a value falls along it.
import ./survey { Quantity }

// The anomaly of the densest slab over the greatest relief is below 10^10 mGal. Removing a fitted
// trend can widen that, so this has about as much room as an axis's span can have in an Int.
pub type Value = Quantity where -1_000_000_000_000 <= it <= 1_000_000_000_000

pub data Point { x: Value, y: Value }

// An end of an axis, which may be a margin beyond any value.
pub type Bound = Quantity where -3_000_000_000_000 <= it <= 3_000_000_000_000

pub type Pixels = Decimal(2)
pub type Coordinate = Pixels where 0 <= it <= 10_000
pub type Percent = Int where 0 <= it <= 100
pub type Intervals = Int where 5 <= it <= 20

pub type Axis { pub readonly low: Bound, pub readonly high: Bound } where low < high

pub spec fn Axis.contains(self, value: Quantity) -> Bool { @low <= value <= @high }

// Whether `at` is as far from `from` toward `to` as `value` is along the axis, to within a
// hundredth of a pixel.
pub spec fn Axis.is_to_scale(
  self,
  value: Quantity,
  at: Coordinate,
  from: Coordinate,
  to: Coordinate,
) -> Bool {
  span = @high.units - @low.units
  -span
    < (at.units - from.units) * span - (to.units - from.units) * (value.units - @low.units)
    < span
}

// Returns an axis that has a `margin` of the values' range to spare at each end. If they're all the
// same, it reaches 1 to each side.
pub fn Axis.covering(values: [Value], margin: Percent) -> Axis {
  require values.size >= 1
  claim every value in values { result.contains(value) }

  least = values.min() else panic("there's a value")
  most = values.max() else panic("there's a value")
  spare: Quantity = if least == most {
    1
  } else {
    Quantity.units(Int(i128((most - least).units) * margin / 100))
  }

  Axis { low: least - spare, high: most + spare }
}

// Returns the coordinate of `value`, if the axis is drawn with its low end at `from` and its high
// end at `to`.
pub fn Axis.place(self, value: Quantity, from: Coordinate, to: Coordinate) -> Coordinate {
  proved require @contains(value)
  claim min(from, to) <= result <= max(from, to)
  claim @is_to_scale(value, result, from, to)

  offset = i128((to - from).units) * (value - @low).units / (@high - @low).units
  from + Pixels.units(Int(offset))
}

// The smallest of 1, 2, 5, 10, 20 … millionths that's at least `least`.
fn round_step(least: Int) -> Int {
  var power = 1
  loop {
    for digit in [1, 2, 5] {
      if digit * power >= least { return digit * power }
    }

    power *= 10
  }
}

// Returns round values along the axis, with at most `intervals` gaps between them.
pub fn Axis.ticks(self, intervals: Intervals) -> List<Quantity> {
  claim every tick in result { @contains(tick) }

  step = round_step((@high - @low).units.ceil_div(intervals))
  var ticks = List<Quantity>()
  for multiple in @low.units.ceil_div(step)..=@high.units.floor_div(step) {
    ticks.push(Quantity.units(multiple * step))
  }

  ticks
}
