// Proves that none of the model's slopes makes a new peak or dip.

import ../grid { Grid }
import ../model { exact_tilt, reach, size_of, thickness_of, tilt_in }

// From one layer's middle to the next one's, the sloped profile only moves the way that their two
// concentrations do: through the upper layer, across the boundary, and through the lower layer. So
// it turns only where the source turns, and never goes beyond it there.
pub proof fn slopes_make_no_peak(grid: Grid, amounts: [Int], layer: Int) {
  require amounts.size == grid.layer_count(), 0 <= layer < amounts.size - 1

  // These are concentrations, times both thicknesses.
  upper = thickness_of(grid, layer)
  lower = thickness_of(grid, layer + 1)
  from = amounts[layer] * lower
  just_above = (amounts[layer] + tilt_in(grid, amounts, layer)) * lower
  just_below = (amounts[layer + 1] - tilt_in(grid, amounts, layer + 1)) * upper
  to = amounts[layer + 1] * upper
  claim from <= just_above <= just_below <= to or from >= just_above >= just_below >= to

  rise = to - from
  tilt_is_limited(grid, amounts, layer)
  tilt_is_limited(grid, amounts, layer + 1)
  sign = if rise >= 0 { 1 } else { -1 }
  first = sign * tilt_in(grid, amounts, layer)
  second = sign * tilt_in(grid, amounts, layer + 1)
  tilts_dont_pass(size_of(rise), upper, lower, first, second)
}

proof fn tilt_is_limited(grid: Grid, amounts: [Int], layer: Int) {
  require amounts.size == grid.layer_count(), 0 <= layer < amounts.size

  tilt = tilt_in(grid, amounts, layer)
  thickness = thickness_of(grid, layer)
  claim if layer > 0 {
    upper = thickness_of(grid, layer - 1)
    stops_short(tilt, amounts[layer] * upper - amounts[layer - 1] * thickness, thickness, upper)
  }

  claim if layer < amounts.size - 1 {
    lower = thickness_of(grid, layer + 1)
    stops_short(tilt, amounts[layer + 1] * thickness - amounts[layer] * lower, thickness, lower)
  }

  unfold exact_tilt
}

// The tilt follows the rise, and its line doesn't pass the neighbor's middle.
spec fn stops_short(tilt: Int, rise: Int, thickness: Int, neighbor: Int) -> Bool {
  require thickness > 0, neighbor > 0

  0 <= (if rise >= 0 { tilt } else { -tilt }) <= reach(rise, thickness, neighbor)
}

proof fn tilts_dont_pass(rise: Int, upper: Int, lower: Int, first: Int, second: Int) {
  require rise >= 0, upper > 0, lower > 0
  require 0 <= first <= reach(rise, upper, lower), 0 <= second <= reach(rise, lower, upper)
  claim first * lower + second * upper <= rise

  mul_monotonic(first, reach(rise, upper, lower), lower * (lower + upper))
  mul_monotonic(second, reach(rise, lower, upper), upper * (upper + lower))
  prove (first * lower + second * upper) * (upper + lower) <= rise * (upper + lower)
}
