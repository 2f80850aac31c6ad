// Results that are rounded only once, from exact sums, so that they can be proved.
part proofs/exact

import big { Integer }
import ./definitions { is_nearest_root }

// Thousandths of a kg/m³ or of a mGal/km, with no limit. Nearly level ground can put the curve's
// minimum and its flatness beyond what an Int holds.
pub data Thousandths { units: Integer }

pub Thousandths is Shown {
  fn text(self) -> Text {
    sign = if @units.negative { "-" } else { "" }
    digits = @units.magnitude.decimal().pad_start(4, '0')
    point = digits.size - 3
    "{sign}{digits[..point]}.{digits[point..]}".without_trailing_zeros()
  }
}

fn floor_quotient(a: Integer, b: Integer) -> Integer {
  proved require b.value() > 0
  claim result.value() * b.value() <= a.value() < (result.value() + 1) * b.value()

  (a.div_rem_floor(b) else panic("b isn't 0")).quotient
}

// The square root of `n`, rounded down, by Newton's method. Nat.sqrt isn't proved.
fn floor_root(n: Integer, guess: Integer) -> Integer {
  proved require n.value() >= 0, guess.value() >= 1
  claim result.value() >= 0
  claim result.value() * result.value() <= n.value() < (result.value() + 1) * (result.value() + 1)

  // One step from any guess lands on the root or above it, and the later ones come down to it.
  var root = newton_step(n, guess)
  while root.mul(root).compare(n) > 0 {
    invariant root.value() >= 0 and n.value() < (root.value() + 1) * (root.value() + 1)
    decreases root.value()

    root = newton_step(n, root)
  }

  root
}

fn newton_step(n: Integer, root: Integer) -> Integer {
  proved require n.value() >= 0, root.value() >= 1
  claim result.value() >= 0 and n.value() < (result.value() + 1) * (result.value() + 1)
  claim if root.value() * root.value() > n.value() { result.value() < root.value() }

  other = floor_quotient(n, root)
  mean = root.add(other).shr(1)
  proof mean_reaches_root(n.value(), root.value(), other.value(), mean.value())
  mean
}

// Returns √(a / b) to the nearest whole number. A poor `estimate` only makes it slower.
pub fn nearest_root(a: Integer, b: Integer, estimate: F64) -> Integer {
  proved require a.value() >= 0, b.value() > 0
  claim is_nearest_root(result.value(), a.value(), b.value())

  // Twice the root, rounded down, says which side of a half the root is on.
  quotient = floor_quotient(a.mul_int(4), b)
  guess = Integer.from_float(2.0 * estimate.floor()) else Integer.from_int(0)
  twice = floor_root(quotient, guess.abs().add_int(1))
  root = twice.add_int(1).shr(1)
  proof half_is_nearest_root(a.value(), b.value(), quotient.value(), twice.value(), root.value())
  root
}

// The same, where the root is known to be small enough to work out in Ints.
pub fn nearest_small_root(a: Integer, b: Integer) -> Int {
  proved require 0 <= a.value() <= 1_000_000_000_000 * b.value(), b.value() > 0
  claim is_nearest_root(result, a.value(), b.value())

  quotient = floor_quotient(a.mul_int(4), b).to_int() else panic("it's at most 4 × 10^12")
  twice = quotient.isqrt()
  root = (twice + 1) / 2
  proof half_is_nearest_root(a.value(), b.value(), quotient, twice, root)
  root
}
