// Why a fraction can be rounded up, and why the whole part of a product with it is still exact.

part of fraction

// What's left is less than the denominator, and the quotient is far enough below 1 to round it up.
proof fn leaves_room(
  quotient: Int,
  numerator: Int,
  a: u64,
  b: u64,
  left_by_a: u64,
  left_by_b: u64,
  one: Int,
) {
  require left_by_a < a, left_by_b < b, numerator < a * b, one >= 1 << 128

  left = left_by_b * a + left_by_a

  require quotient * (a * b) + left == numerator * one

  claim 0 <= left < a * b and (left == 0) == (left_by_a == 0 and left_by_b == 0)
  claim quotient + 1 < one

  mul_monotonic(numerator, a * b - 1, one)
}

// The fraction is `value` / `one`.
pub proof fn whole_is_exact(
  value: Int,
  one: Int,
  numerator: Int,
  denominator: Int,
  factor: Int,
  whole: Int,
) {
  require denominator > 0, 0 <= value * denominator - numerator * one <= denominator
  require 0 <= factor, factor * denominator < one, 0 <= value * factor - whole * one < one
  claim whole == rounded_down(factor * numerator, denominator)
}
