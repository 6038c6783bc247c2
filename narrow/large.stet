// Converts between narrow grids when the amounts are too large for floats. A narrow plan has no
// wide fractions, but with thin layers every product fits in 128 bits, so it can just be divided.

import u128
import ../grid { Grid }
import ../pass { ConvertError, Outside }
import ../slope { Slope, flat, magnitude }
import ./exact { max_thickness }

type Thickness = u64 where 0 < it <= max_thickness

// No layer of the source may be thicker than max_thickness.
pub fn convert(source: Grid, target: Grid, amounts: [Int], edit out: [Int]) -> Outside
    fails ConvertError {
  require amounts.size == source.layer_count(), out.size == target.layer_count()
  claim if succeeds { result.accounts_for(source, target, amounts, out) }

  pass.convert(
    source,
    target,
    amounts,
    edit out,
    layer => fit(
      [source.thickness(layer - 1), source.thickness(layer), source.thickness(layer + 1)],
      [amounts[layer - 1], amounts[layer], amounts[layer + 1]],
    ),
    (layer, depth, slope) => {
      share(u64(depth - source.boundaries[layer]), source.thickness(layer), amounts[layer], slope)
    },
  )
}

// Fits the middle one of three layers, as Limiter.fit does.
inline fn fit(thicknesses: [Thickness; 3], amounts: [Int; 3]) -> Slope {
  rise_in = i128(amounts[1]) * thicknesses[0] - i128(amounts[0]) * thicknesses[1]
  rise_out = i128(amounts[2]) * thicknesses[1] - i128(amounts[1]) * thicknesses[2]
  if (rise_in < 0) != (rise_out < 0) { return flat }

  limited = limit(magnitude(amounts[1]), rise_in, thicknesses[1], thicknesses[0])
  Slope { tilt: limit(limited, rise_out, thicknesses[1], thicknesses[2]), rises: rise_in > 0 }
}

// Reduces a tilt to that of the line that reaches a neighbor's middle, if it's steeper.
inline fn limit(tilt: u64, rise: i128, thickness: Thickness, neighbor: Thickness) -> u64 {
  dividend = u128.wrap(rise.abs() * thickness)
  divisor = neighbor * (neighbor + thickness)
  if dividend.high >= divisor { return tilt }
  min(tilt, dividend.high.div_wide(dividend.low, divisor).0)
}

// Returns how much of a layer's amount is within `offset` of its top, as Overlap.share does.
inline fn share(offset: u64, thickness: Thickness, amount: Int, slope: Slope) -> i128 {
  require offset < thickness

  bend = i128(slope.tilt) * (offset * (thickness - offset))
  scaled = i128(amount) * (offset * thickness) + if slope.rises { -bend } else { bend }

  // For a negative amount to round a tie up, its magnitude has to round down.
  square = thickness * thickness
  dividend = u128.wrap(scaled.abs() + (square - u64(amount < 0)) / 2)
  units = i128(dividend.high.div_wide(dividend.low, square).0)
  if amount < 0 { -units } else { units }
}
