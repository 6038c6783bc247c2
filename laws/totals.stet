// Proves that the model's totals never fall, so that nonnegative amounts never become negative.

import ../grid { Grid }
import ../model {
  exact_amount, exact_share, layer_at, scaled_share, share_above, size_of, thickness_of, tilt_in,
  total_down_to,
}

pub spec fn is_nonnegative(amounts: [Int]) -> Bool {
  every amount in amounts { amount >= 0 }
}

pub proof fn exact_amounts_are_nonnegative(source: Grid, target: Grid, amounts: [Int]) {
  require amounts.size == source.layer_count()
  claim if is_nonnegative(amounts) {
    every layer in 0..target.layer_count() { exact_amount(source, target, amounts, layer) >= 0 }
  }

  if is_nonnegative(amounts) {
    prove every layer in 0..target.layer_count() {
      exact_amount(source, target, amounts, layer) >= 0
    } by {
      totals_never_fall(source, amounts, target.boundaries[layer], target.boundaries[layer + 1])
    }
  }
}

// A deeper total is never less.
pub proof fn totals_never_fall(grid: Grid, amounts: [Int], upper: Int, lower: Int) {
  require amounts.size == grid.layer_count(), is_nonnegative(amounts), upper <= lower
  claim 0 <= total_down_to(grid, amounts, upper) <= total_down_to(grid, amounts, lower)
  claim total_down_to(grid, amounts, lower) <= amounts.sum()

  if grid.top() < upper < grid.bottom() { total_is_in_its_layer(grid, amounts, upper) }
  if grid.top() < lower < grid.bottom() { total_is_in_its_layer(grid, amounts, lower) }
  if grid.top() < upper and lower < grid.bottom() {
    layer = layer_at(grid, upper)
    top = grid.boundaries[layer]
    if layer == layer_at(grid, lower) {
      tilt = tilt_in(grid, amounts, layer)
      shares_never_fall(upper - top, lower - top, thickness_of(grid, layer), amounts[layer], tilt)
    }
  }
}

proof fn total_is_in_its_layer(grid: Grid, amounts: [Int], depth: Int) {
  require amounts.size == grid.layer_count(), is_nonnegative(amounts)
  require grid.top() < depth < grid.bottom()

  layer = layer_at(grid, depth)
  claim 0 <= amounts[..layer].sum() <= total_down_to(grid, amounts, depth)
  claim total_down_to(grid, amounts, depth) <= amounts[..layer + 1].sum() <= amounts.sum()

  offset = depth - grid.boundaries[layer]
  share_is_within(offset, thickness_of(grid, layer), amounts[layer], tilt_in(grid, amounts, layer))
}

// A share has its layer's sign, and is no larger.
pub proof fn share_is_within(offset: Int, thickness: Int, amount: Int, tilt: Int) {
  require 0 <= offset <= thickness, thickness > 0, size_of(tilt) <= size_of(amount)
  claim min(amount, 0) <= exact_share(offset, thickness, amount, tilt) <= max(amount, 0)

  scaled_is_within(offset, thickness, amount, tilt)
}

pub proof fn scaled_is_within(offset: Int, thickness: Int, amount: Int, tilt: Int) {
  require 0 <= offset <= thickness, size_of(tilt) <= size_of(amount)

  scaled = scaled_share(offset, thickness, amount, tilt)
  claim if amount >= 0 { 0 <= scaled <= amount * thickness * thickness }
  claim if amount <= 0 { amount * thickness * thickness <= scaled <= 0 }

  // The integral only moves one way, from nothing at the top to the whole amount at the bottom.
  if amount >= 0 {
    scaled_never_falls(0, offset, thickness, amount, tilt)
    scaled_never_falls(offset, thickness, thickness, amount, tilt)
  } else {
    scaled_never_falls(0, offset, thickness, -amount, -tilt)
    scaled_never_falls(offset, thickness, thickness, -amount, -tilt)
  }
}

proof fn shares_never_fall(upper: Int, lower: Int, thickness: Int, amount: Int, tilt: Int) {
  require 0 <= upper <= lower <= thickness, thickness > 0, size_of(tilt) <= amount
  claim exact_share(upper, thickness, amount, tilt) <= exact_share(lower, thickness, amount, tilt)

  scaled_never_falls(upper, lower, thickness, amount, tilt)
}

pub proof fn scaled_never_falls(upper: Int, lower: Int, thickness: Int, amount: Int, tilt: Int) {
  require 0 <= upper <= lower <= thickness, size_of(tilt) <= amount
  claim scaled_share(upper, thickness, amount, tilt) <= scaled_share(lower, thickness, amount, tilt)

  // The difference is the distance between the offsets times the concentration halfway along, which
  // is a mix of those at the layer's two ends.
  mul_nonnegative(amount - tilt, 2 * thickness - upper - lower)
  mul_nonnegative(amount + tilt, upper + lower)
}

// Any part of a layer has that layer's sign, and is no larger.
pub proof fn part_fits(grid: Grid, amounts: [Int], layer: Int, upper: Int, lower: Int) {
  require amounts.size == grid.layer_count(), 0 <= layer < amounts.size
  require grid.boundaries[layer] <= upper <= lower <= grid.boundaries[layer + 1]

  amount = amounts[layer]
  part = total_down_to(grid, amounts, lower) - total_down_to(grid, amounts, upper)
  claim min(amount, 0) <= part <= max(amount, 0)

  total_in_layer(grid, amounts, layer, upper)
  total_in_layer(grid, amounts, layer, lower)
  from = upper - grid.boundaries[layer]
  to = lower - grid.boundaries[layer]
  thickness = thickness_of(grid, layer)
  tilt = tilt_in(grid, amounts, layer)
  share_is_within(from, thickness, amount, tilt)
  share_is_within(to, thickness, amount, tilt)
  if amount >= 0 {
    shares_never_fall(from, to, thickness, amount, tilt)
  } else {
    scaled_never_falls(from, to, thickness, -amount, -tilt)
  }
}

// A total can be worked out from any layer that reaches its depth, even if that's at one end.
pub proof fn total_in_layer(grid: Grid, amounts: [Int], layer: Int, depth: Int) {
  require amounts.size == grid.layer_count(), 0 <= layer < amounts.size
  require grid.boundaries[layer] <= depth <= grid.boundaries[layer + 1]
  claim total_down_to(grid, amounts, depth)
    == amounts[..layer].sum() + share_above(grid, amounts, layer, depth)

  shares_at_ends(thickness_of(grid, layer), amounts[layer], tilt_in(grid, amounts, layer))
  if layer + 1 < amounts.size {
    shares_at_ends(
      thickness_of(grid, layer + 1),
      amounts[layer + 1],
      tilt_in(grid, amounts, layer + 1),
    )
  }
}

pub proof fn total_at_boundary(grid: Grid, amounts: [Int], at: Int) {
  require amounts.size == grid.layer_count(), 0 <= at <= amounts.size
  claim total_down_to(grid, amounts, grid.boundaries[at]) == amounts[..at].sum()

  layer = min(at, amounts.size - 1)
  total_in_layer(grid, amounts, layer, grid.boundaries[at])
}

pub proof fn shares_at_ends(thickness: Int, amount: Int, tilt: Int) {
  require thickness > 0
  claim exact_share(0, thickness, amount, tilt) == 0
  claim exact_share(thickness, thickness, amount, tilt) == amount
}
