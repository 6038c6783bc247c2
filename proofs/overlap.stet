// Why an overlap's fractions are wide enough to round every share as the model does.

part of overlap

proof fn leading_word_is_near(fraction: Fraction<3>, factor: Int) {
  require factor >= 0

  leading = fraction.words[2] * factor
  claim 0 <= leading <= u64.max_value() * factor
  claim 0 <= fraction.value() * factor - leading * (1 << 128) <= ((1 << 128) - 1) * factor
}

proof fn always_rounds_exactly(overlap: Overlap, amount: Int, slope: Slope, units: Int) {
  require slope.tilt <= size_of(amount) <= 1 << 63, overlap.rounds_to(amount, slope, units)

  signed = if amount < 0 { -units } else { units }
  claim every offset: u64 {
    every thickness: u64 {
      if overlap.fits(offset, thickness) {
        exact_share(offset, thickness, amount, slope.signed()) == signed
      }
    }
  } by {
    rounds_exactly(overlap, offset, thickness, amount, slope, units)
  }
}

proof fn rounds_exactly(
  overlap: Overlap,
  offset: Int,
  thickness: Int,
  amount: Int,
  slope: Slope,
  units: Int,
) {
  require overlap.fits(offset, thickness), slope.tilt <= size_of(amount) <= 1 << 63
  require overlap.rounds_to(amount, slope, units)
  claim exact_share(offset, thickness, amount, slope.signed())
    == if amount < 0 { -units } else { units }

  square = thickness * thickness
  scaled = scaled_share(offset, thickness, amount, slope.signed())
  exact = if amount < 0 { -scaled } else { scaled }
  products_are_near(overlap, offset, thickness, amount, slope)
  error_is_harmless(overlap.products(amount, slope), exact, square, amount < 0, units)
}

proof fn products_are_near(
  overlap: Overlap,
  offset: Int,
  thickness: Int,
  amount: Int,
  slope: Slope,
) {
  require overlap.fits(offset, thickness), slope.tilt <= size_of(amount) <= 1 << 63

  square = thickness * thickness
  scaled = scaled_share(offset, thickness, amount, slope.signed())
  exact = if amount < 0 { -scaled } else { scaled }
  claim 0
    <= overlap.products(amount, slope) * square - exact * (1 << 192)
    <= (1 << 63) * (square - 1)

  is_deep = slope.rises != (amount < 0)
  wedge = if is_deep { overlap.of_deep_wedge } else { overlap.of_shallow_wedge }
  of_wedge = if is_deep {
    offset * offset
  } else {
    square - (thickness - offset) * (thickness - offset)
  }

  level = size_of(amount) - slope.tilt
  prove exact == offset * thickness * level + of_wedge * slope.tilt
  errors_add_up(
    overlap.of_flat.value(),
    offset * thickness,
    level,
    wedge.value(),
    of_wedge,
    slope.tilt,
    square,
  )
}

// Takes two fractions that are rounded up from numerator / square, each with its factor.
proof fn errors_add_up(
  a: Int,
  a_numerator: Int,
  x: Int,
  b: Int,
  b_numerator: Int,
  y: Int,
  square: Int,
) {
  a_error = a * square - a_numerator * (1 << 192)
  b_error = b * square - b_numerator * (1 << 192)

  require 0 <= a_error < square, 0 <= b_error < square, x >= 0, y >= 0, x + y <= 1 << 63

  claim 0
    <= (a * x + b * y) * square - (a_numerator * x + b_numerator * y) * (1 << 192)
    <= (1 << 63) * (square - 1)
}

proof fn error_is_harmless(products: Int, exact: Int, square: Int, is_negative: Bool, units: Int) {
  require 0 < square < 1 << 128
  require 0 <= products * square - exact * (1 << 192) <= (1 << 63) * (square - 1)

  rounding = if is_negative { (1 << 191) - (1 << 63) } else { 1 << 191 }
  left = products + rounding - units * (1 << 192)

  require 0 <= left < 1 << 192

  twice_error = 2 * (units * square - exact)
  claim if is_negative { -square <= twice_error < square } else { -square < twice_error <= square }

  mul_nonnegative(left, square)
}
