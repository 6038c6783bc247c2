// Fractions that are divided out ahead of time, so that using one takes only multiplications.
//
// A fraction is rounded up in its last bit, so a product with it is never too small. A true product
// that isn't whole is at least 1 / denominator short of the next whole number. So the whole part is
// exact as long as factor * denominator <= 2^(64 * n), and callers choose n to make that so.

part proofs/fraction

import u128 { U128, mul_wide }
import ./model { rounded_down }

// A number from 0 up to 1, as n words after the binary point. The least significant comes first.
pub data Fraction<n> { words: [u64; n] }

// The fraction, counted in units of its last bit.
pub spec fn Fraction.value(self) -> Int { value_of(@words, 0, n) }

// The same for just its two leading words.
pub spec fn Fraction.leading_value(self) -> Int { value_of(@words, n - 2, n) }

// The number that the words from `first` up to `end` make. No fraction has more than four.
spec fn value_of(words: [u64], first: Int, end: Int) -> Int {
  require 0 <= first <= end <= words.size <= 4

  (if first < end { words[first] + 0 } else { 0 })
    + (if first + 1 < end { words[first + 1] * (1 << 64) } else { 0 })
    + (if first + 2 < end { words[first + 2] * (1 << 128) } else { 0 })
    + (if first + 3 < end { words[first + 3] * (1 << 192) } else { 0 })
}

// It's the least fraction that isn't less than numerator / denominator.
pub spec fn Fraction.rounds_up(self, numerator: Int, denominator: Int) -> Bool {
  0 <= @value() * denominator - (numerator << (64 * n)) < denominator
}

// Returns numerator / (a * b), rounded up. That has to be less than 1.
pub fn Fraction.of(numerator: U128, a: u64, b: u64) -> Fraction<n> {
  require numerator < mul_wide(a, b)
  claim result.rounds_up(numerator.value(), a * b)
  claim never panics

  // This is a long division by a, whose words feed a long division by b as they appear.
  start = numerator.high.div_wide(numerator.low, a)
  var words = [u64(0); n], left_by_a = start.1, left_by_b = start.0
  for at in reverse 0..n {
    invariant left_by_a < a and left_by_b < b
    invariant value_of(words, at, n) * (a * b) + left_by_b * a + left_by_a
      == numerator.value() << (64 * (n - at))

    (word, remainder) = left_by_a.div_wide(0, a)
    left_by_a = remainder
    (words[at], left_by_b) = left_by_b.div_wide(word, b)
  }

  truncated = Fraction { words }
  proof leaves_room(truncated.value(), numerator.value(), a, b, left_by_a, left_by_b, 1 << (64 * n))
  if left_by_a == 0 and left_by_b == 0 { truncated } else { truncated.next_up() }
}

// Adds one in the last bit.
fn Fraction.next_up(self) -> Fraction<n> {
  proved require @value() + 1 < 1 << (64 * n)
  claim result.value() == @value() + 1

  var words = @words
  for at in 0..n {
    words[at] = words[at] +% 1
    if words[at] != 0 { return Fraction { words } }
  }

  panic("a fraction of two words or more never rounds up to 1")
}

// Returns the whole part of self * factor + addend, and the fraction that's left.
pub inline fn Fraction.mul_add(self, factor: u64, addend: Fraction<n>) -> (u64, Fraction<n>) {
  claim (result.0 << (64 * n)) + result.1.value() == @value() * factor + addend.value()

  var words = addend.words, carry: u64 = 0
  for at in 0..n {
    sum = mul_add_word(@words[at], factor, words[at], carry)
    words[at] = sum.low
    carry = sum.high
  }

  (carry, Fraction { words })
}

// This is at most (2^64 - 1)^2 + 2 * (2^64 - 1), which is 2^128 - 1, so the sums never wrap.
inline fn mul_add_word(word: u64, factor: u64, addend: u64, carry: u64) -> U128 {
  claim result.value() == word * factor + addend + carry

  mul_wide(word, factor).wrapping_add(U128 { low: addend }).wrapping_add(U128 { low: carry })
}

// Returns the whole part of self * factor.
pub inline fn Fraction.whole_of(self, factor: U128) -> U128 {
  claim 0 <= @value() * factor.value() - (result.value() << (64 * n)) < 1 << (64 * n)

  (carry, lower) = @mul_add(factor.low, Fraction { words: [0; n] })

  // The high word's product counts for 2^64 times as much, so the low word's moves down by a word.
  var shifted = [carry; n]
  for at in 1..n { shifted[at - 1] = lower.words[at] }
  (high, upper) = @mul_add(factor.high, Fraction { words: shifted })
  U128 { high, low: upper.words[n - 1] }
}

// Like whole_of, but with just the two leading words, so it's exact while factor * denominator is
// below 2^128. Adding the factor rounds those words up.
pub inline fn Fraction.whole_of_short(self, factor: u64) -> u64 {
  claim 0 <= (@leading_value() + 1) * factor - result * (1 << 128) < 1 << 128

  leading = Fraction { words: [@words[n - 2], @words[n - 1]] }
  leading.mul_add(factor, Fraction { words: [factor, 0] }).0
}
