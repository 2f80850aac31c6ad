type Values = List<Value> where it.size >= 1

test "an axis reaches its margin beyond the values" {
  axis = Axis.covering([120, 100, 300], 5)
  expect axis.low == 90 and axis.high == 310
}

test "values that are all the same are drawn in the middle" {
  expect Axis.covering([7, 7], 0).place(7, 100, 300) == 200
}

test "values are placed in proportion, in either direction" {
  axis = Axis.covering([-10, 30], 0)
  expect axis.low == -10 and axis.high == 30
  expect [axis.place(-10, 100, 500), axis.place(0, 100, 500), axis.place(30, 100, 500)]
    == [100, 200, 500]
  expect axis.place(0, 500, 100) == 400
}

expect Axis.covering([0, 1000], 0).ticks(5) == [0, 200, 400, 600, 800, 1000]
expect Axis.covering([-0.13, 0.11], 0).ticks(5) == [-0.1, -0.05, 0, 0.05, 0.1]
expect Axis.covering([5, 5.000001], 0).ticks(8) == [5, 5.000001]

test "any axis has enough ticks to read its scale, and not too many" (
  values: Values,
  margin: Percent,
  intervals: Intervals,
) {
  expect 2 <= Axis.covering(values, margin).ticks(intervals).size <= intervals + 1
}

test "a larger value is never drawn before a smaller one" (a: Value, b: Value, others: Values) {
  axis = Axis.covering(others + [a, b], 5)
  expect axis.place(min(a, b), 0, 10_000) <= axis.place(max(a, b), 0, 10_000)
}
