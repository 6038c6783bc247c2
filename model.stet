// Says what a conversion should give, in integers of any size. Only claims use it. The code is
// proved against it, and laws/ proves that it keeps the promises in SPEC.md.

import ./bounds { max_layers, max_total }
import ./grid { Grid }

pub spec fn is_exact(source: Grid, target: Grid, amounts: [Int], converted: [Int]) -> Bool {
  amounts.size == source.layer_count()
    and converted.size == target.layer_count()
    and every layer, amount in converted { amount == exact_amount(source, target, amounts, layer) }
}

pub spec fn fits_in_int(n: Int) -> Bool { Int.min_value() <= n <= Int.max_value() }

// The amount that the target's layer should get.
pub spec fn exact_amount(source: Grid, target: Grid, amounts: [Int], layer: Int) -> Int {
  require amounts.size == source.layer_count(), 0 <= layer < target.layer_count()

  total_down_to(source, amounts, target.boundaries[layer + 1])
    - total_down_to(source, amounts, target.boundaries[layer])
}

// All that the profile has above a depth, rounded once.
pub spec fn total_down_to(grid: Grid, amounts: [Int], depth: Int) -> Int {
  opaque

  require amounts.size == grid.layer_count()

  if depth <= grid.top() { return 0 }
  if depth >= grid.bottom() { return amounts.sum() }
  layer = layer_at(grid, depth)
  amounts[..layer].sum() + share_above(grid, amounts, layer, depth)
}

pub spec fn layer_at(grid: Grid, depth: Int) -> Int {
  require grid.top() <= depth < grid.bottom()
  claim 0 <= result < grid.layer_count()
  claim grid.boundaries[result] <= depth < grid.boundaries[result + 1]

  (grid.boundaries.find_where(boundary => boundary > depth) else never) - 1
}

pub spec fn thickness_of(grid: Grid, layer: Int) -> Int {
  require 0 <= layer < grid.layer_count()
  claim result > 0

  grid.boundaries[layer + 1] - grid.boundaries[layer]
}

// The part of one of the profile's layers that's above a depth.
pub spec fn share_above(grid: Grid, amounts: [Int], layer: Int, depth: Int) -> Int {
  require amounts.size == grid.layer_count(), 0 <= layer < amounts.size

  offset = depth - grid.boundaries[layer]
  exact_share(offset, thickness_of(grid, layer), amounts[layer], tilt_in(grid, amounts, layer))
}

// A layer's concentration runs straight from (amount - tilt) / thickness at its top to
// (amount + tilt) / thickness at its bottom. The top and bottom layers are flat.
pub spec fn tilt_in(grid: Grid, amounts: [Int], layer: Int) -> Int {
  require amounts.size == grid.layer_count(), 0 <= layer < amounts.size

  if layer == 0 or layer == amounts.size - 1 { return 0 }
  exact_tilt(
    thickness_of(grid, layer - 1),
    thickness_of(grid, layer),
    thickness_of(grid, layer + 1),
    amounts[layer - 1],
    amounts[layer],
    amounts[layer + 1],
  )
}

// Takes the thicknesses of three layers, and then their amounts, and fits the middle one.
pub spec fn exact_tilt(
  upper: Int,
  thickness: Int,
  lower: Int,
  above: Int,
  amount: Int,
  below: Int,
) -> Int {
  opaque

  require upper > 0, thickness > 0, lower > 0
  claim size_of(result) <= size_of(amount)

  rise_in = amount * upper - above * thickness
  rise_out = below * thickness - amount * lower
  gentler = min(reach(rise_in, thickness, upper), reach(rise_out, thickness, lower))
  tilt = min(gentler, size_of(amount))
  if rise_in > 0 and rise_out > 0 { tilt } else if rise_in < 0 and rise_out < 0 { -tilt } else { 0 }
}

// The size of the tilt whose line would reach a neighbor's middle, rounded down. The rise is the
// difference between the two concentrations, times both thicknesses.
pub spec fn reach(rise: Int, thickness: Int, neighbor: Int) -> Int {
  require thickness > 0, neighbor > 0
  claim result >= 0 and if rise == 0 { result == 0 }

  rounded_down(size_of(rise) * thickness, neighbor * (neighbor + thickness))
}

// The part of a layer that's within `offset` of its top, to the nearest unit. A tie rounds up.
pub spec fn exact_share(offset: Int, thickness: Int, amount: Int, tilt: Int) -> Int {
  require thickness > 0

  square = thickness * thickness
  rounded_down(2 * scaled_share(offset, thickness, amount, tilt) + square, 2 * square)
}

// The integral of the concentration down to `offset`, times the square of the thickness.
pub spec fn scaled_share(offset: Int, thickness: Int, amount: Int, tilt: Int) -> Int {
  amount * offset * thickness - tilt * offset * (thickness - offset)
}

pub spec fn rounded_down(dividend: Int, divisor: Int) -> Int {
  opaque

  require divisor > 0
  claim result * divisor <= dividend < (result + 1) * divisor

  if dividend >= 0 { dividend / divisor } else { -((divisor - 1 - dividend) / divisor) }
}

// Compares a rounded quotient with a whole number, without dividing.
pub proof fn compare_quotient(dividend: Int, divisor: Int, whole: Int) {
  require divisor > 0
  claim (rounded_down(dividend, divisor) >= whole) == (dividend >= whole * divisor)
  claim (rounded_down(dividend, divisor) <= whole) == (dividend < (whole + 1) * divisor)
}

pub proof fn sum_is_bounded(amounts: [Int]) {
  require amounts.size <= max_layers, every amount in amounts { fits_in_int(amount) }
  claim size_of(amounts.sum()) <= max_total

  sum_bounds(amounts, amount => amount, Int.min_value(), Int.max_value())
}

pub spec fn size_of(n: Int) -> Int { max(n, -n) }

// It has the sign of the whole, and is no larger.
pub spec fn is_part_of(part: Int, whole: Int) -> Bool { 0 <= part <= whole or whole <= part <= 0 }
