// Converts between narrow grids when the amounts are too large for floats. A narrow plan has no
// wide fractions, but with thin layers every product fits in 128 bits, so it can just be divided.

import u128
import ../grid { Grid }
import ../laws/totals { scaled_is_within }
import ../model {
  compare_quotient, exact_share, exact_tilt, is_exact, thickness_of, reach, size_of,
}
import ../pass { ConvertError, Outside }
import ../slope { Slope, flat, magnitude }
import ./exact { Thickness, max_thickness }

pub spec fn is_thin(grid: Grid) -> Bool {
  every layer in 0..grid.layer_count() { thickness_of(grid, layer) <= max_thickness }
}

pub fn convert(source: Grid, target: Grid, amounts: [Int], edit out: [Int]) -> Outside
    fails ConvertError {
  require amounts.size == source.layer_count(), out.size == target.layer_count()
  proved require is_thin(source)
  claim if succeeds { result.accounts_for(source, target, amounts, out) }
  claim if succeeds {
    result.is_exact(source, target, amounts) and is_exact(source, target, amounts, out)
  }

  claim if fails error { error.is_first_overflow(source, target, amounts) }

  pass.convert(
    source,
    target,
    amounts,
    edit out,
    (_, layer) => fit(
      [source.thickness(layer - 1), source.thickness(layer), source.thickness(layer + 1)],
      [amounts[layer - 1], amounts[layer], amounts[layer + 1]],
    ),
    (boundary, layer, slope) => {
      offset = u64(target.boundaries[boundary] - source.boundaries[layer])
      share(offset, source.thickness(layer), amounts[layer], slope)
    },
  )
}

// Fits the middle one of three layers, as Limiter.fit does.
pub inline fn fit(thicknesses: [Thickness; 3], amounts: [Int; 3]) -> Slope {
  claim result.signed() == exact_tilt(
    thicknesses[0],
    thicknesses[1],
    thicknesses[2],
    amounts[0],
    amounts[1],
    amounts[2],
  )
  claim never panics

  rise_in = i128(amounts[1]) * thicknesses[0] - i128(amounts[0]) * thicknesses[1]
  rise_out = i128(amounts[2]) * thicknesses[1] - i128(amounts[1]) * thicknesses[2]
  if (rise_in < 0) != (rise_out < 0) { return flat }

  limited = limit(magnitude(amounts[1]), rise_in, thicknesses[1], thicknesses[0])
  Slope { tilt: limit(limited, rise_out, thicknesses[1], thicknesses[2]), rises: rise_in > 0 }
}

// Reduces a tilt to that of the line that reaches a neighbor's middle, if it's steeper.
inline fn limit(tilt: u64, rise: i128, thickness: Thickness, neighbor: Thickness) -> u64 {
  proved require size_of(rise) <= 1 << 88
  claim result == min(tilt, reach(rise, thickness, neighbor))
  claim never panics

  dividend = u128.wrap(rise.abs() * thickness)
  divisor = neighbor * (neighbor + thickness)
  proof compare_quotient(size_of(rise) * thickness, divisor, 1 << 64)
  if dividend.high >= divisor { return tilt }
  (quotient, _) = dividend.high.div_wide(dividend.low, divisor)
  proof compare_quotient(size_of(rise) * thickness, divisor, quotient)
  min(tilt, quotient)
}

// Returns how much of a layer's amount is within `offset` of its top, as Overlap.share does.
pub inline fn share(offset: u64, thickness: Thickness, amount: Int, slope: Slope) -> i128 {
  require offset < thickness
  proved require slope.tilt <= size_of(amount)
  claim result == exact_share(offset, thickness, amount, slope.signed())
  claim never panics

  proof scaled_is_within(offset, thickness, amount, slope.signed())
  bend = i128(slope.tilt) * (offset * (thickness - offset))
  scaled = i128(amount) * (offset * thickness) + if slope.rises { -bend } else { bend }

  // For a negative amount to round a tie up, its magnitude has to round down.
  square = thickness * thickness
  dividend = u128.wrap(scaled.abs() + (square - u64(amount < 0)) / 2)
  prove size_of(scaled) <= square << 63 by { mul_monotonic(size_of(amount), 1 << 63, square) }
  units = i128(dividend.high.div_wide(dividend.low, square).0)
  if amount < 0 { -units } else { units }
}
