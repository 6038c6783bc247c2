// Compares narrow plans with wide ones, on grids of up to a million layers, and at the floats'
// limits.

import random { Rng }
import /grid { Grid }
import /narrow/exact { max_product, max_thickness }
import /narrow/plan { NarrowPlan }
import /wide { WidePlan }

fn uneven_grid(edit rng: Rng, top: Int, layers: Size, thickest: Int) -> Grid {
  var depths: List<Int> = [top]
  for at in 0..layers {
    depths.push(depths[at] + rng.between(1 + thickest / 8, thickest + 1))
  }

  Grid(depths)
}

// The profiles are gentle, steep, of either sign, and too large for floats.
fn profiles(edit rng: Rng, grid: Grid, thickest: Int) -> List<List<Int>> {
  layers = grid.layer_count()
  most = max_product / max(thickest + 1, layers) / 2
  level = most / (thickest + 1) / 2
  [
    List.filled_by(layers, i => Int(grid.thickness(i)) * level + i * i % 1000),
    List.filled_by(layers, _ => rng.between(0, most)),
    List.filled_by(layers, _ => rng.between(-most, most)),
    List.filled_by(layers, _ => rng.between(-8 * most, 8 * most)),
  ]
}

fn compare(source: Grid, target: Grid, thickest: Int, profiles: [List<Int>]) {
  narrow = NarrowPlan.of(source, target) else panic("the grids are narrow")
  wide = WidePlan(source, target)
  half_limit = max_product / max(thickest, source.layer_count()) / 2

  // No tilt is larger than its layer's amount.
  quick_limit = min(half_limit, max_product / (thickest * thickest))
  var out = List.filled(target.layer_count(), -1), expected = copy out
  for amounts in profiles {
    outside = wide.convert(source, target, amounts, edit expected)
    if narrow.convert(source, target, amounts, edit out) != outside or out != expected {
      panic("{amounts.size} layers from depth {source.top()} convert to {out.size} differently")
    }

    // A wrong answer from the floats may be caught and replaced, so they're asked directly too.
    if amounts.all(amount => -half_limit <= amount < half_limit) {
      out.fill(-1)
      if narrow.convert_carefully(source, target, amounts, edit out) != outside or out != expected {
        panic("the careful floats fail on {amounts.size} layers from depth {source.top()}")
      }
    }

    if amounts.all(amount => 0 <= amount < quick_limit) {
      out.fill(-1)
      if narrow.convert_quickly(source, target, amounts, edit out) != outside or out != expected {
        panic("the quick floats fail on {amounts.size} layers from depth {source.top()}")
      }
    }
  }
}

fn compare_uneven(edit rng: Rng, from: Size, to: Size) {
  thickest = 1 << rng.below(24)
  source = uneven_grid(edit rng, 0, from, thickest)
  target = uneven_grid(edit rng, rng.between(-thickest, thickest), to, thickest * from / to)
  compare(source, target, thickest + 1, profiles(edit rng, source, thickest))
}

// One layer is `thickest`, and the others are that, a little less, or as thin as can be. The grid
// reaches one end of the depths that floats hold.
fn source_at_limits(edit rng: Rng, layers: Size, thickest: Int) -> Grid {
  marked = rng.below(layers)
  var depths: List<Int> = [0]
  for at in 0..layers {
    choices = [thickest, thickest - 1, rng.between(1, thickest), 1]
    depths.push(depths[at] + if at == marked { thickest } else { choices[rng.below(4)] })
  }

  top = if rng.below(2) == 0 { -(1 << 53) } else { (1 << 53) - depths[layers] }
  Grid(depths.map(depth => top + depth))
}

// Its boundaries are on, beside or between the source's. Each end may go on to the end of the Ints.
fn target_at_limits(edit rng: Rng, source: Grid, layers: Size) -> Grid {
  var depths = Set<Int>()
  if rng.below(2) == 0 { depths.add(Int.min_value()) }
  if rng.below(2) == 0 { depths.add(Int.max_value()) }
  while depths.size <= layers {
    near = source.boundaries[rng.below(source.boundaries.size)]
    reach = if rng.below(2) == 0 { 1 } else { 1 << rng.below(26) }
    depths.add(near + rng.between(-reach, reach))
  }

  Grid(depths.keys().sorted())
}

// The amounts reach the largest that floats are given, and the first that they aren't. The ramps'
// tilts are on both sides of the quick arithmetic's limit.
fn profiles_at_limits(edit rng: Rng, grid: Grid, thickest: Int) -> List<List<Int>> {
  layers = grid.layer_count()
  limit = max_product / max(thickest, layers)
  var found = List<List<Int>>()
  for most in [limit - 1, limit] {
    found.push(List.filled(layers, most))
    found.push(List.filled(layers, -most - 1))
    found.push(List.filled_by(layers, _ => [most, most / 2, 0, -most - 1][rng.below(4)]))
    found.push(List.filled_by(layers, i => most - most / layers * i))
  }

  for step in -2..=2 {
    rise = min(2 * max_product / (thickest * thickest), limit / layers / 2) + step
    found.push(List.filled_by(layers, i => rise * (i + 1) * Int(grid.thickness(i)) / thickest))
  }

  found
}

fn compare_at_limits(edit rng: Rng, thickest: Int) {
  source = source_at_limits(edit rng, rng.between(8, [20, 600][rng.below(2)]), thickest)
  target = target_at_limits(edit rng, source, rng.between(8, 2 * source.layer_count()))
  compare(source, target, thickest, profiles_at_limits(edit rng, source, thickest))
}

fn main() {
  var rng = random.new(1)
  for _ in 0..20_000 {
    compare_uneven(edit rng, rng.between(8, 600), rng.between(8, 600))
  }

  for (from, to) in [(1_000_000, 999_999), (999_999, 1_000_000), (1_000_000, 8), (8, 1_000_000)] {
    compare_uneven(edit rng, from, to)
  }

  for thickest in [max_thickness, max_thickness - 1, 1 << 16, 3] {
    for _ in 0..1500 { compare_at_limits(edit rng, thickest) }
  }
}
