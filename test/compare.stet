// Compares narrow plans with wide ones, on grids of up to a million layers.

import random { Rng }
import /grid { Grid }
import /narrow/exact { max_product }
import /narrow/plan { NarrowPlan }
import /wide { WidePlan }

fn uneven_grid(edit rng: Rng, top: Int, layers: Size, thickest: Int) -> Grid {
  var depths: List<Int> = [top]
  for at in 0..layers {
    depths.push(depths[at] + rng.between(1 + thickest / 8, thickest + 1))
  }

  Grid(depths)
}

// The profiles are gentle, steep, of either sign, and too large for floats.
fn profiles(edit rng: Rng, grid: Grid, thickest: Int) -> List<List<Int>> {
  layers = grid.layer_count()
  most = max_product / max(thickest + 1, layers) / 2
  level = most / (thickest + 1) / 2
  [
    List.filled_by(layers, i => Int(grid.thickness(i)) * level + i * i % 1000),
    List.filled_by(layers, _ => rng.between(0, most)),
    List.filled_by(layers, _ => rng.between(-most, most)),
    List.filled_by(layers, _ => rng.between(-8 * most, 8 * most)),
  ]
}

fn compare(edit rng: Rng, from: Size, to: Size) {
  thickest = 1 << rng.below(24)
  source = uneven_grid(edit rng, 0, from, thickest)
  target = uneven_grid(edit rng, rng.between(-thickest, thickest), to, thickest * from / to)
  narrow = NarrowPlan.of(source, target) else panic("the grids are narrow")
  wide = WidePlan(source, target)
  var out = List.filled(to, -1), expected = List.filled(to, -1)
  for amounts in profiles(edit rng, source, thickest) {
    outside = narrow.convert(source, target, amounts, edit out)
    if outside != wide.convert(source, target, amounts, edit expected) or out != expected {
      panic("{from} layers of up to {thickest} convert to {to} differently")
    }
  }
}

fn main() {
  var rng = random.new(1)
  for _ in 0..20_000 { compare(edit rng, rng.between(8, 600), rng.between(8, 600)) }
  for (from, to) in [(1_000_000, 999_999), (999_999, 1_000_000), (1_000_000, 8), (8, 1_000_000)] {
    compare(edit rng, from, to)
  }
}
