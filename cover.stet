// Divides a revised amount between the depths that the source covers and those beyond its ends.

import ./grid { Grid }
import ./model { exact_amount, is_part_of, rounded_down, size_of, thickness_of }
import ./pieces { start_between }

// The depths that a target layer's pieces span, and the `goal` that they should end with together.
pub data Covered { top: Int, bottom: Int, goal: Int } where top < bottom

pub fn Covered.thickness(self) -> u64 { u64(i128(@bottom) - @top) }

// What's `above` and `below` the source is left out. A layer with no pieces has no covered part.
pub data Parts { above: Int, covered: Covered?, below: Int }

// Divides any layer of the target. A total doesn't say where its salt is: it could all be in the
// covered part, or be spread evenly. So the pieces change as little as those two allow.
pub inline fn parts_of(
  source: Grid,
  target: Grid,
  original: [Int],
  layer: Int,
  revised: Int,
) -> Parts {
  require original.size == source.layer_count(), 0 <= layer < target.layer_count()
  claim match result.covered {
    some(covered) => (covered.top, covered.bottom) == covered_depths(source, target, layer)
    none => covered_thickness(source, target, layer) == 0
  }

  claim result.goal() == exact_goal(source, target, original, layer, revised)
  claim result.above == exact_above(source, target, original, layer, revised)
  claim result.above + result.goal() + result.below == revised
  claim is_part_of(result.above, revised)
    and is_part_of(result.goal(), revised)
    and is_part_of(result.below, revised)
  claim target.boundaries[layer] < source.top() or result.above == 0
  claim target.boundaries[layer + 1] > source.bottom() or result.below == 0

  spec converted = exact_amount(source, target, original, layer)
  claim is_part_of(result.goal() - converted, revised - converted)
  claim if is_only_filled(source, target, layer, converted, revised) { result.goal() == converted }
  claim never panics

  (upper, lower) = (target.boundaries[layer], target.boundaries[layer + 1])
  if lower <= source.top() { return Parts { above: revised, covered: none, below: 0 } }
  if upper >= source.bottom() { return Parts { above: 0, covered: none, below: revised } }

  (top, bottom) = (max(upper, source.top()), min(lower, source.bottom()))
  if top == upper and bottom == lower {
    return Parts { above: 0, covered: Covered { top, bottom, goal: revised }, below: 0 }
  }

  (thickness, whole) = (u64(i128(bottom) - top), target.thickness(layer))
  start = start_between(source, original, top, bottom)
  share = proportion(revised, thickness, whole)
  prove start == converted and thickness == covered_thickness(source, target, layer)
  proof rounding_keeps_below(revised, thickness, whole, size_of(start))
  goal = Int(start.clamp(min(share, revised), max(share, revised)))
  rest = revised - goal
  above = proportion(rest, u64(i128(top) - upper), whole - thickness)
  Parts { above, covered: Covered { top, bottom, goal }, below: rest - above }
}

// Returns amount * part / whole to the nearest unit, with a half away from zero.
fn proportion(amount: Int, part: u64, whole: u64) -> Int {
  require part <= whole, whole > 0
  claim result == exact_proportion(amount, part, whole)

  Int((i128(amount) * part).div_round(whole, :half_up) else never)
}

spec fn Parts.goal(self) -> Int {
  if @covered is some(covered) { covered.goal } else { 0 }
}

// The top and bottom of a target layer's pieces. If it has none, the bottom is no deeper.
pub spec fn covered_depths(source: Grid, target: Grid, layer: Int) -> (Int, Int) {
  require 0 <= layer < target.layer_count()

  (max(target.boundaries[layer], source.top()), min(target.boundaries[layer + 1], source.bottom()))
}

pub spec fn covered_thickness(source: Grid, target: Grid, layer: Int) -> Int {
  require 0 <= layer < target.layer_count()

  (top, bottom) = covered_depths(source, target, layer)
  max(bottom - top, 0)
}

// The target's layer has gained no more than if the water that the source covers went on through
// the rest of it. For negative amounts, it has lost no more.
pub spec fn is_only_filled(
  source: Grid,
  target: Grid,
  layer: Int,
  converted: Int,
  revised: Int,
) -> Bool {
  require 0 <= layer < target.layer_count()

  is_part_of(converted, revised)
    and size_of(revised) * covered_thickness(source, target, layer)
      <= size_of(converted) * thickness_of(target, layer)
}

// What a target layer's pieces should end with: their start, unless that's outside the span from
// the layer's covered share to its revised amount.
pub spec fn exact_goal(
  source: Grid,
  target: Grid,
  original: [Int],
  layer: Int,
  revised: Int,
) -> Int {
  require original.size == source.layer_count(), 0 <= layer < target.layer_count()

  whole = thickness_of(target, layer)
  (upper, lower) = uncovered(source, target, layer)
  share = exact_proportion(revised, whole - upper - lower, whole)
  start = exact_amount(source, target, original, layer)
  max(min(share, revised), min(start, max(share, revised)))
}

// The part of the rest that's left out above the source.
spec fn exact_above(source: Grid, target: Grid, original: [Int], layer: Int, revised: Int) -> Int {
  require original.size == source.layer_count(), 0 <= layer < target.layer_count()

  rest = revised - exact_goal(source, target, original, layer, revised)
  (upper, lower) = uncovered(source, target, layer)
  if upper == 0 { 0 } else { exact_proportion(rest, upper, upper + lower) }
}

// How much of the target's layer is above the source, and how much is below it.
spec fn uncovered(source: Grid, target: Grid, layer: Int) -> (Int, Int) {
  require 0 <= layer < target.layer_count()

  (top, bottom) = (target.boundaries[layer], target.boundaries[layer + 1])
  (max(min(bottom, source.top()) - top, 0), max(bottom - max(top, source.bottom()), 0))
}

// A half rounds away from zero, unlike in a conversion, where model.exact_share rounds it up.
spec fn exact_proportion(amount: Int, part: Int, whole: Int) -> Int {
  opaque

  require 0 <= part <= whole, whole > 0
  claim is_part_of(result, amount)
  claim (part != 0 or result == 0) and (part != whole or result == amount)
  claim -whole < 2 * (size_of(result) * whole - size_of(amount) * part) <= whole

  size = rounded_down(2 * size_of(amount) * part + whole, 2 * whole)
  if amount < 0 { -size } else { size }
}

// A share that's within a whole number still is once it's rounded.
proof fn rounding_keeps_below(amount: Int, part: Int, whole: Int, bound: Int) {
  require 0 <= part <= whole, whole > 0
  claim if size_of(amount) * part <= bound * whole {
    size_of(exact_proportion(amount, part, whole)) <= bound
  }
}

// What the first `count` of the target's layers leave out above the source, and below it.
pub spec fn left_out(
  source: Grid,
  target: Grid,
  original: [Int],
  revised: [Int],
  count: Int,
) -> (Int, Int) {
  require original.size == source.layer_count(), 0 <= count <= revised.size <= target.layer_count()
  decreases count

  if count == 0 { return (0, 0) }
  layer = count - 1
  rest = revised[layer] - exact_goal(source, target, original, layer, revised[layer])
  part = exact_above(source, target, original, layer, revised[layer])
  (above, below) = left_out(source, target, original, revised, layer)
  (above + part, below + rest - part)
}

// Each end has the revised amounts of the layers beyond it, and its part of a partly covered one's.
pub spec fn are_left_out(
  source: Grid,
  target: Grid,
  original: [Int],
  revised: [Int],
  above: Int,
  below: Int,
) -> Bool {
  original.size == source.layer_count()
    and revised.size == target.layer_count()
    and left_out(source, target, original, revised, revised.size) == (above, below)
}
