// Compares the package with the plain version, unit for unit.

import random
import regrid { Gap, Grid, Plan }
import ./plain
import ./samples

fn amount_in(gap: Gap?) -> i128 {
  if gap is some(:left_out(_, amount)) { amount } else { 0 }
}

fn compare(source: [Int], target: [Int], amounts: [Int]) {
  expected = plain.convert(source, target, amounts)
  plan = Plan(Grid(source), Grid(target))
  if expected.amounts.find_where(amount => Int.of(amount) is none) is some(layer) {
    expect plan.convert(amounts) fails :overflow(found) and found == layer
    return
  }

  converted = plan.convert(amounts)
  expect converted.amounts.map(amount => i128(amount)) == expected.amounts
  expect amount_in(converted.report.above) == expected.above
  expect amount_in(converted.report.below) == expected.below
}

test "depths and amounts of any size convert exactly" (seed: u64) {
  var rng = random.new(seed)
  for _ in 0..20 {
    depth_bits = min(4 + rng.below(70), 64)
    source = samples.boundaries(edit rng, depth_bits)
    target = samples.boundaries(edit rng, depth_bits)
    compare(source, target, samples.amounts(edit rng, source.size - 1, min(1 + rng.below(70), 64)))
  }
}

// Generated Ints lean toward the ends of their range, which evenly drawn ones never reach.
test "extreme depths and amounts convert exactly" (layers: [(Int, Int); 5], depths: [Int; 6]) {
  source = Set.of(layers.map(layer => layer.0)).keys().sorted()
  target = Set.of(depths).keys().sorted()
  if source.size < 2 or target.size < 2 { return }
  compare(source, target, layers[..source.size - 1].map(layer => layer.1))
}

test "every pair of small grids converts exactly" {
  var subsets: List<List<Int>> = [[]]
  for depth in [0, 1, 3, 4, 7] { subsets += subsets.map(subset => subset + [depth]) }
  grids = subsets.filter(subset => subset.size >= 2)
  for source in grids {
    for target in grids { compare(source, target, [1, 15, 20, 99][..source.size - 1]) }
  }
}
