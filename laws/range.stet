// Proves that no new layer's concentration leaves the range that the source had.

import ../grid { Grid }
import ../model {
  exact_share, layer_at, scaled_share, share_above, size_of, thickness_of, tilt_in, total_down_to,
}
import ./peaks { slopes_make_no_peak }
import ./totals { scaled_never_falls, shares_at_ends, total_in_layer }

// No layer's concentration is below `bound` / `scale`, or above it if the scale is negative.
pub spec fn is_bounded(grid: Grid, amounts: [Int], bound: Int, scale: Int) -> Bool {
  amounts.size == grid.layer_count() and scale != 0 and every layer in 0..amounts.size {
    scale * amounts[layer] >= bound * thickness_of(grid, layer)
  }
}

// A bound on the source's concentrations holds between any two of its depths, but for less than one
// unit of rounding.
pub proof fn bounds_are_kept(
  grid: Grid,
  amounts: [Int],
  bound: Int,
  scale: Int,
  upper: Int,
  lower: Int,
) {
  require is_bounded(grid, amounts, bound, scale), grid.top() <= upper <= lower <= grid.bottom()

  amount = total_down_to(grid, amounts, lower) - total_down_to(grid, amounts, upper)
  claim scale * amount > bound * (lower - upper) - size_of(scale)

  first = if upper == grid.bottom() { amounts.size - 1 } else { layer_at(grid, upper) }
  last = if lower == grid.bottom() { amounts.size - 1 } else { layer_at(grid, lower) }
  total_in_layer(grid, amounts, first, upper)
  total_in_layer(grid, amounts, last, lower)
  ends_are_bounded(grid, amounts, bound, scale, first)
  from = upper - grid.boundaries[first]
  to = lower - grid.boundaries[last]
  thickness = thickness_of(grid, first)
  tilt = tilt_in(grid, amounts, first)
  if first == last {
    part_is_bounded(from, to, thickness, amounts[first], tilt, bound, scale)
  } else {
    part_is_bounded(from, thickness, thickness, amounts[first], tilt, bound, scale)
    layers_are_bounded(grid, amounts, bound, scale, first + 1, last)
    part_is_bounded(
      0,
      to,
      thickness_of(grid, last),
      amounts[last],
      tilt_in(grid, amounts, last),
      bound,
      scale,
    )
    shares_at_ends(thickness, amounts[first], tilt)
    shares_at_ends(thickness_of(grid, last), amounts[last], tilt_in(grid, amounts, last))
    parts_add_up(
      amounts[first] - share_above(grid, amounts, first, upper),
      amounts[..last].sum() - amounts[..first + 1].sum(),
      share_above(grid, amounts, last, lower),
      thickness - from,
      grid.boundaries[last] - grid.boundaries[first + 1],
      to,
      bound,
      scale,
    )
  }
}

proof fn ends_are_bounded(grid: Grid, amounts: [Int], bound: Int, scale: Int, layer: Int) {
  require is_bounded(grid, amounts, bound, scale), 0 <= layer < amounts.size

  tilt = tilt_in(grid, amounts, layer)
  thickness = thickness_of(grid, layer)
  amount = amounts[layer]
  claim scale * (amount - tilt) >= bound * thickness, scale * (amount + tilt) >= bound * thickness

  // Each end's concentration is between the layer's own and its neighbor's.
  if 0 < layer < amounts.size - 1 {
    slopes_make_no_peak(grid, amounts, layer - 1)
    slopes_make_no_peak(grid, amounts, layer)
  }
}

proof fn layers_are_bounded(
  grid: Grid,
  amounts: [Int],
  bound: Int,
  scale: Int,
  first: Int,
  end: Int,
) {
  require is_bounded(grid, amounts, bound, scale), 0 <= first <= end <= amounts.size
  decreases end - first
  claim scale * (amounts[..end].sum() - amounts[..first].sum())
    >= bound * (grid.boundaries[end] - grid.boundaries[first])

  if first < end {
    layers_are_bounded(grid, amounts, bound, scale, first, end - 1)
  }
}

// Rounding moves a share by at most half a unit, and doesn't move one at either end of its layer.
proof fn part_is_bounded(
  upper: Int,
  lower: Int,
  thickness: Int,
  amount: Int,
  tilt: Int,
  bound: Int,
  scale: Int,
) {
  require 0 <= upper <= lower <= thickness, thickness > 0, scale != 0
  require scale * (amount - tilt) >= bound * thickness, scale * (amount + tilt) >= bound * thickness

  part = exact_share(lower, thickness, amount, tilt) - exact_share(upper, thickness, amount, tilt)
  excess = scale * part - bound * (lower - upper)
  claim excess > -size_of(scale)
  claim if upper == 0 {
    2 * excess + size_of(scale) >= if scale > 0 { 1 } else { 0 }
  }

  claim if lower == thickness {
    2 * excess + size_of(scale) >= if scale < 0 { 1 } else { 0 }
  }

  shares_at_ends(thickness, amount, tilt)
  scaled_never_falls(upper, lower, thickness, scale * amount - bound * thickness, scale * tilt)
  square = thickness * thickness
  from = scaled_share(upper, thickness, amount, tilt)
  to = scaled_share(lower, thickness, amount, tilt)
  upper_error = 2 * (exact_share(upper, thickness, amount, tilt) * square - from)
  lower_error = 2 * (exact_share(lower, thickness, amount, tilt) * square - to)
  error_is_bounded(2 * excess, lower_error - upper_error, square, scale, 2)
  if upper == 0 { error_is_bounded(2 * excess, lower_error, square, scale, 1) }
  if lower == thickness { error_is_bounded(2 * excess, -upper_error, square, scale, 1) }
}

proof fn error_is_bounded(excess: Int, error: Int, square: Int, scale: Int, halves: Int) {
  require square > 0, excess * square >= scale * error, size_of(error) <= halves * square
  claim excess >= -halves * size_of(scale)
  claim if scale > 0 and error > -halves * square { excess > -halves * scale }
  claim if scale < 0 and error < halves * square { excess > halves * scale }
}

// Takes the amounts in the end of one layer, some whole layers and the start of another, and then
// their thicknesses.
proof fn parts_add_up(a: Int, b: Int, c: Int, x: Int, y: Int, z: Int, bound: Int, scale: Int) {
  require scale != 0, scale * b >= bound * y
  require 2 * (scale * a - bound * x) + size_of(scale) >= if scale < 0 { 1 } else { 0 }
  require 2 * (scale * c - bound * z) + size_of(scale) >= if scale > 0 { 1 } else { 0 }
  claim scale * (a + b + c) > bound * (x + y + z) - size_of(scale)
}
