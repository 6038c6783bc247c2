// Fractions that are divided out ahead of time, so that using one takes only multiplications.
//
// A fraction is rounded up in its last bit, so a product with it is never too small. A true product
// that isn't whole is at least 1 / denominator short of the next whole number. So the whole part is
// exact as long as factor * denominator <= 2^(64 * n), and callers choose n to make that so.

import u128 { U128, mul_wide }

// A number from 0 up to 1, as n words after the binary point. The least significant comes first.
pub data Fraction<n> { words: [u64; n] }

// Returns numerator / (a * b), rounded up. That has to be less than 1.
pub fn Fraction.of(numerator: U128, a: u64, b: u64) -> Fraction<n> {
  require numerator < mul_wide(a, b)

  // This is a long division by a, whose words feed a long division by b as they appear.
  start = numerator.high.div_wide(numerator.low, a)
  var words = [u64(0); n], left_by_a = start.1, left_by_b = start.0
  for at in reverse 0..n {
    (word, remainder) = left_by_a.div_wide(0, a)
    left_by_a = remainder
    (words[at], left_by_b) = left_by_b.div_wide(word, b)
  }

  rounded_down = Fraction { words }
  if left_by_a == 0 and left_by_b == 0 { rounded_down } else { rounded_down.next_up() }
}

// Adds one in the last bit.
fn Fraction.next_up(self) -> Fraction<n> {
  var words = @words
  for at in 0..n {
    words[at] = words[at] +% 1
    if words[at] != 0 { return Fraction { words } }
  }

  panic("a fraction of two words or more never rounds up to 1")
}

// Returns the whole part of self * factor + addend, and the fraction that's left.
pub inline fn Fraction.mul_add(self, factor: u64, addend: Fraction<n>) -> (u64, Fraction<n>) {
  var words = addend.words, carry: u64 = 0
  for at in 0..n {
    // At most (2^64 - 1)^2 + 2 * (2^64 - 1), which is 2^128 - 1, so these sums never wrap.
    sum = mul_wide(@words[at], factor)
      .wrapping_add(U128 { low: words[at] })
      .wrapping_add(U128 { low: carry })
    words[at] = sum.low
    carry = sum.high
  }

  (carry, Fraction { words })
}

// Returns the whole part of self * factor.
pub inline fn Fraction.whole_of(self, factor: U128) -> U128 {
  (carry, lower) = @mul_add(factor.low, Fraction { words: [0; n] })

  // The high word's product counts for 2^64 times as much, so the low word's moves down by a word.
  var shifted = [carry; n]
  for at in 1..n { shifted[at - 1] = lower.words[at] }
  (high, upper) = @mul_add(factor.high, Fraction { words: shifted })
  U128 { high, low: upper.words[n - 1] }
}

// Like whole_of, but with just the two leading words, so it's exact while factor * denominator is
// below 2^128. Adding the factor rounds those words up.
pub inline fn Fraction.whole_of_narrow(self, factor: u64) -> u64 {
  leading = Fraction { words: [@words[n - 2], @words[n - 1]] }
  leading.mul_add(factor, Fraction { words: [factor, 0] }).0
}
