// Integrates a sloping layer from its top down to a depth inside it.
//
// A sloping layer is a flat part plus a wedge. With t as the fraction of the layer that's above the
// depth, that takes in t of the flat part, t^2 of a wedge that's thickest at the bottom, and
// 2t - t^2 of one that's thickest at the top. None of the terms is negative, so rounding each of
// those fractions up can only add to the sum.

import u128 { mul_wide }
import ./fraction { Fraction }
import ./slope { Slope, magnitude }

// The flat part and the wedge add up to at most 2^63, so with three words the sum is less than
// 2^-129 too large. True sums are multiples of 1 / thickness^2, so one that isn't a tie is more
// than 2^-129 away from one. That error therefore never changes how a sum rounds.
pub type Overlap { of_flat: Fraction<3>, of_deep_wedge: Fraction<3>, of_shallow_wedge: Fraction<3> }

const half: u64 = 1 << 63

// Describes the part of a layer that's within `offset` of its top.
pub fn Overlap.new(offset: u64, thickness: u64) -> Overlap {
  require offset < thickness

  rest = thickness - offset
  outside_rest = mul_wide(thickness, thickness).wrapping_sub(mul_wide(rest, rest))
  Overlap {
    of_flat: Fraction<3>.of(mul_wide(offset, thickness), thickness, thickness),
    of_deep_wedge: Fraction<3>.of(mul_wide(offset, offset), thickness, thickness),
    of_shallow_wedge: Fraction<3>.of(outside_rest, thickness, thickness),
  }
}

// Returns how much of the layer's amount is in the overlap, to the nearest unit. A tie rounds up.
pub inline fn Overlap.share(self, amount: Int, slope: Slope) -> i128 {
  require slope.tilt <= max(amount, -amount)

  // A negative amount is handled by its magnitude, which has to round a tie down. So what's added
  // for rounding is a half less 2^-129, which is enough to outweigh the fractions' error.
  is_negative = amount < 0
  rounding = Fraction {
    words: if is_negative { [half, u64.max_value(), half - 1] } else { [0, 0, half] },
  }

  of_wedge = if slope.rises != is_negative { @of_deep_wedge } else { @of_shallow_wedge }
  (from_flat, left) = @of_flat.mul_add(magnitude(amount) - slope.tilt, rounding)
  (from_wedge, _) = of_wedge.mul_add(slope.tilt, left)
  units = i128(from_flat) + from_wedge
  if is_negative { -units } else { units }
}
