// Integrates a sloping layer from its top down to a depth inside it.
//
// A sloping layer is a flat part plus a wedge. With t as the fraction of the layer that's above the
// depth, that takes in t of the flat part, t^2 of a wedge that's thickest at the bottom, and
// 2t - t^2 of one that's thickest at the top. None of the terms is negative, so rounding each of
// those fractions up can only add to the sum.

part proofs/overlap

import u128 { U128, mul_wide }
import ./fraction { Fraction }
import ./model { exact_share, scaled_share, size_of }
import ./slope { Slope, magnitude }

// The flat part and the wedge add up to at most 2^63, so with three words the sum is less than
// 2^-129 too large. True sums are multiples of 1 / thickness^2, so one that isn't a tie is more
// than 2^-129 away from one. That error therefore never changes how a sum rounds.
pub type Overlap { of_flat: Fraction<3>, of_deep_wedge: Fraction<3>, of_shallow_wedge: Fraction<3> }

pub spec fn Overlap.fits(self, offset: Int, thickness: Int) -> Bool {
  square = thickness * thickness
  0 <= offset < thickness <= u64.max_value()
    and @of_flat.rounds_up(offset * thickness, square)
    and @of_deep_wedge.rounds_up(offset * offset, square)
    and @of_shallow_wedge.rounds_up(square - (thickness - offset) * (thickness - offset), square)
}

const zero = Fraction<3> { words: [0; 3] }

// Takes in none of a layer.
pub const empty = Overlap { of_flat: zero, of_deep_wedge: zero, of_shallow_wedge: zero }

const half = Fraction<3> { words: [0, 0, 1 << 63] }

// This is 2^-129 less, which outweighs the fractions' error at a tie, and changes nothing else.
const just_under_half = Fraction<3> { words: [1 << 63, u64.max_value(), (1 << 63) - 1] }

// Describes the part of a layer that's within `offset` of its top.
pub fn Overlap.new(offset: u64, thickness: u64) -> Overlap {
  require offset < thickness
  claim result.fits(offset, thickness)
  claim never panics

  rest = thickness - offset
  outside_rest = mul_wide(thickness, thickness).wrapping_sub(mul_wide(rest, rest))
  Overlap {
    of_flat: Fraction<3>.of(mul_wide(offset, thickness), thickness, thickness),
    of_deep_wedge: Fraction<3>.of(mul_wide(offset, offset), thickness, thickness),
    of_shallow_wedge: Fraction<3>.of(outside_rest, thickness, thickness),
  }
}

// Returns how much of the layer's amount is in the overlap, to the nearest unit. A tie rounds up.
pub inline fn Overlap.share(self, amount: Int, slope: Slope) -> i128 {
  require slope.tilt <= max(amount, -amount)
  claim every offset: u64 {
    every thickness: u64 {
      if @fits(offset, thickness) {
        result == exact_share(offset, thickness, amount, slope.signed())
      }
    }
  }

  claim never panics

  units = i128(@quick_magnitude(amount, slope) else @full_magnitude(amount, slope))
  proof always_rounds_exactly(self, amount, slope, units)
  if amount < 0 { -units } else { units }
}

// Returns the share's magnitude, from two 256-bit products.
fn Overlap.full_magnitude(self, amount: Int, slope: Slope) -> u64 {
  proved require slope.tilt <= size_of(amount)
  claim @rounds_to(amount, slope, result)
  claim never panics

  // For a negative amount to round a tie up, its magnitude has to round down.
  rounding = if amount < 0 { just_under_half } else { half }
  (from_flat, left) = @of_flat.mul_add(magnitude(amount) - slope.tilt, rounding)
  (from_wedge, _) = @of_wedge(amount, slope).mul_add(slope.tilt, left)
  proof leading_word_is_near(@of_flat, size_of(amount) - slope.tilt)
  proof leading_word_is_near(@of_wedge(amount, slope), slope.tilt)
  from_flat + from_wedge
}

// Finds the same from just the leading words, or returns none if the others could change it. They
// can add no more than one to the estimate's low word for each unit of the amount.
inline fn Overlap.quick_magnitude(self, amount: Int, slope: Slope) -> u64? {
  proved require slope.tilt <= size_of(amount)
  claim if result is some(units) { @rounds_to(amount, slope, units) }
  claim never panics

  proof leading_word_is_near(@of_flat, size_of(amount) - slope.tilt)
  proof leading_word_is_near(@of_wedge(amount, slope), slope.tilt)
  estimate = mul_wide(@of_flat.words[2], magnitude(amount) - slope.tilt)
    .wrapping_add(mul_wide(@of_wedge(amount, slope).words[2], slope.tilt))
    .wrapping_add(U128 { low: half.words[2] - u64(amount < 0) })
  if magnitude(amount) <= u64.max_value() - estimate.low { estimate.high } else { none }
}

// A negative amount has its greatest magnitude where its concentration is least.
inline fn Overlap.of_wedge(self, amount: Int, slope: Slope) -> read Fraction<3> {
  if slope.rises != (amount < 0) { @of_deep_wedge } else { @of_shallow_wedge }
}

// The sum of the two products, in units of the fractions' last bit.
spec fn Overlap.products(self, amount: Int, slope: Slope) -> Int {
  wedge = if slope.rises != (amount < 0) { @of_deep_wedge } else { @of_shallow_wedge }
  @of_flat.value() * (size_of(amount) - slope.tilt) + wedge.value() * slope.tilt
}

spec fn Overlap.rounds_to(self, amount: Int, slope: Slope, units: Int) -> Bool {
  rounding = if amount < 0 { (1 << 191) - (1 << 63) } else { 1 << 191 }
  0 <= @products(amount, slope) + rounding - units * (1 << 192) < 1 << 192
}
