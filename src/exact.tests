import ./trials

fn root_of(a: Int, b: Int, estimate: F64) -> Int? {
  if a < 0 or b <= 0 { return none }
  nearest_root(Integer.from_int(a), Integer.from_int(b), estimate).to_int()
}

test "a root is rounded to the nearest, and a half goes up, whatever the estimate" {
  estimate = each(0.0, 2.5, -7.0, 1e300, F64.infinity())
  expect root_of(0, 1, estimate) == 0
  expect root_of(1, 4, estimate) == 1
  expect root_of(624, 100, estimate) == 2
  expect root_of(625, 100, estimate) == 3
  expect root_of(Int.max_value(), 1, estimate) == 3_037_000_500
}

test "thousandths are written as a decimal with three places is" (density: trials.AnyDensity) {
  expect "{Thousandths { units: Integer.from_int(density.units) }}"
    == density.text().without_trailing_zeros()
}

expect "{Thousandths { units: Integer.from_int(-5) }}" == "-0.005"

expect "{Thousandths { units: Integer.from_int(10).pow(25).add_int(10) }}"
  == "10000000000000000000000.01"
