// The arithmetic behind the square roots.
part of exact

// The mean of two numbers is at least the root of their product.
proof fn mean_reaches_root(n: Int, root: Int, other: Int, mean: Int) {
  require root >= 1, other >= 0, n < (other + 1) * root, root + other <= 2 * mean + 1
  claim n < (mean + 1) * (mean + 1)
}

proof fn half_is_nearest_root(a: Int, b: Int, quotient: Int, twice: Int, root: Int) {
  require b > 0, quotient * b <= 4 * a < (quotient + 1) * b
  require twice >= 0, twice * twice <= quotient < (twice + 1) * (twice + 1)
  require 2 * root - 1 <= twice <= 2 * root
  claim is_nearest_root(root, a, b)
}
