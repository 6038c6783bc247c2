// Fits and integrates one layer in integers, for amounts that are small enough for floats. It takes
// half as long as large.stet, which matters since every profile needs it at the target's ends.

import u128 { mul_wide }
import ../model { compare_quotient, exact_share, exact_tilt, reach, size_of }
import ../slope { magnitude }
import ./exact { Thickness, max_product }

// Returns the tilt of the middle one of three layers, which is positive if it rises.
pub inline fn fit(thicknesses: [Thickness; 3], amounts: [Int; 3]) -> Int {
  proved require every amount in amounts {
    every thickness in thicknesses { size_of(amount) * thickness <= max_product }
  }

  claim result == exact_tilt(
    thicknesses[0],
    thicknesses[1],
    thicknesses[2],
    amounts[0],
    amounts[1],
    amounts[2],
  )
  claim never panics

  [upper, thickness, lower] = thicknesses
  [above, amount, below] = amounts
  rise_in = amount * Int(upper) - above * Int(thickness)
  rise_out = below * Int(thickness) - amount * Int(lower)
  if (rise_in < 0) != (rise_out < 0) { return 0 }

  gentler = min(small_reach(rise_in, thickness, upper), small_reach(rise_out, thickness, lower))
  tilt = Int(min(gentler, magnitude(amount)))
  if rise_in > 0 { tilt } else { -tilt }
}

// Returns the size of the tilt whose line would reach a neighbor's middle.
inline fn small_reach(rise: Int, thickness: Thickness, neighbor: Thickness) -> u64 {
  claim result == reach(rise, thickness, neighbor)
  claim never panics

  dividend = mul_wide(magnitude(rise), thickness)
  divisor = neighbor * (neighbor + thickness)
  (quotient, _) = dividend.high.div_wide(dividend.low, divisor)
  proof compare_quotient(size_of(rise) * thickness, divisor, quotient)
  quotient
}

// Returns how much of a layer's amount is within `offset` of its top. A tie rounds up.
pub inline fn share(offset: Thickness, thickness: Thickness, amount: Int, tilt: Int) -> Int {
  proved require offset < thickness and size_of(tilt) <= size_of(amount)
  proved require size_of(amount) * thickness <= max_product
  claim result == exact_share(offset, thickness, amount, tilt)
  claim never panics

  square = thickness * thickness
  twice_scaled = i128(amount * Int(thickness) - tilt * Int(thickness - offset)) * (2 * offset)

  // Only numbers that aren't negative can be divided, so max_product is added to the quotient.
  dividend = u128.wrap(twice_scaled + i128(square) * (1 + 2 * max_product))
  (quotient, _) = dividend.high.div_wide(dividend.low, 2 * square)
  proof compare_quotient(twice_scaled + square, 2 * square, quotient - max_product)
  Int(quotient) - max_product
}
