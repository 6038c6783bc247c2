// Proves that none of the model's slopes makes a new peak or dip.

import ../grid { Grid }
import ../model { reach, size_of, thickness_of, tilt_in }

// From one layer's middle to the next one's, the sloped profile only moves the way that their two
// concentrations do: through the upper layer, across the boundary, and through the lower layer. So
// it turns only where the source turns, and never goes beyond it there.
pub proof fn slopes_make_no_peak(grid: Grid, amounts: [Int], layer: Int) {
  require amounts.size == grid.layer_count(), 0 <= layer < amounts.size - 1

  // These are concentrations, times both thicknesses.
  upper = thickness_of(grid, layer)
  lower = thickness_of(grid, layer + 1)
  from = amounts[layer] * lower
  just_above = (amounts[layer] + tilt_in(grid, amounts, layer)) * lower
  just_below = (amounts[layer + 1] - tilt_in(grid, amounts, layer + 1)) * upper
  to = amounts[layer + 1] * upper
  claim from <= just_above <= just_below <= to or from >= just_above >= just_below >= to

  rise = to - from
  sign = if rise >= 0 { 1 } else { -1 }
  first = sign * tilt_in(grid, amounts, layer)
  second = sign * tilt_in(grid, amounts, layer + 1)
  tilts_dont_pass(size_of(rise), upper, lower, first, second)
}

proof fn tilts_dont_pass(rise: Int, upper: Int, lower: Int, first: Int, second: Int) {
  require rise >= 0, upper > 0, lower > 0
  require 0 <= first <= reach(rise, upper, lower), 0 <= second <= reach(rise, lower, upper)
  claim first * lower + second * upper <= rise

  // Each line stops short of where the one between the two middles crosses the boundary.
  prove (first * lower + second * upper) * (upper + lower) <= rise * (upper + lower)
}
