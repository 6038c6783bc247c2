import random
import /tests/samples
import /wide { WidePlan }

fn even_grid(layers: Size, thickness: Int) -> Grid {
  Grid(List.filled_by(layers + 1, i => i * thickness))
}

fn compare_with_wide(source: Grid, target: Grid, amounts: [Int]) {
  plan = NarrowPlan.of(source, target) else return
  var out = List.filled(target.layer_count(), -1), expected = List.filled(target.layer_count(), -1)
  outside = plan.convert(source, target, amounts, edit out) catch _ {
    expect WidePlan(source, target).convert(source, target, amounts, edit expected) fails _
    expect out == expected
    return
  }

  expect outside == WidePlan(source, target).convert(source, target, amounts, edit expected)
  expect out == expected

  // A wrong answer from the floats may be caught and replaced, so they're asked directly too.
  if amounts.all(amount => -plan.amount_limit / 2 <= amount < plan.amount_limit / 2) {
    out.fill(-1)
    expect plan.convert_carefully(source, target, amounts, edit out) == outside and out == expected
  }

  if amounts.all(amount => 0 <= amount < plan.amount_limit / 2 and F64(amount) < plan.tilt_limit) {
    out.fill(-1)
    expect plan.convert_quickly(source, target, amounts, edit out) == outside and out == expected
  }
}

test "a narrow plan gives a wide plan's answers" (seed: u64) {
  var rng = random.new(seed)
  for _ in 0..10 {
    (source, target, amounts) = samples.long_case(edit rng, rng.between(8, 70), rng.between(8, 70))
    compare_with_wide(Grid(source), Grid(target), amounts)
  }
}

test "sources of several tiles give a wide plan's answers" (seed: u64) {
  var rng = random.new(seed)
  from = 256 * rng.between(1, 3) + rng.between(-2, 9)
  to = if rng.below(2) == 0 { rng.between(8, 20) } else { rng.between(8, from + 20) }
  (source, target, amounts) = samples.long_case(edit rng, from, to)
  compare_with_wide(Grid(source), Grid(target), amounts)
}

test "boundaries on both sides of a tile's edge give a wide plan's answers" {
  layers = each(255, 256, 257, 512, 1100)
  edge = 3 * each(255, 511)
  target = Grid([1] + List.filled_by(13, i => edge - 6 + i) + [3200])
  compare_with_wide(even_grid(layers, 3), target, List.filled_by(layers, i => 7 * i * i + 1))
}

test "each profile gets the quickest arithmetic that's exact for it" {
  target = each(even_grid(8, 70_000), even_grid(20, 30_000))
  source = even_grid(9, 1 << 16)
  plan = NarrowPlan.of(source, target) else panic("they're narrow")
  var out = List.filled(target.layer_count(), 0)
  gentle = List.filled_by(9, i => 100_000_000 + i * 100_000)
  expect plan.convert_quickly(source, target, gentle, edit out) is not none

  steep = List.filled_by(9, i => i * 100_000_000)
  for amounts in [steep, gentle.map(amount => -amount)] {
    expect plan.convert_quickly(source, target, amounts, edit out) is none
    expect plan.convert_carefully(source, target, amounts, edit out) is not none
  }

  expect plan.convert_carefully(source, target, gentle.map(amount => amount * 100), edit out)
    is none
}

// Past the limit, a quick answer is so seldom wrong that comparing answers can't be relied on.
test "one tilt at the limit stops the quick arithmetic, whether it rises or falls" {
  source = even_grid(20, 1 << 16)
  target = each(even_grid(19, 68_000), even_grid(40, 33_000))  // Both divide every inner layer.
  plan = NarrowPlan.of(source, target) else panic("they're narrow")
  var out = List.filled(target.layer_count(), 0)
  limit = max_product >> 32
  direction = each(1, -1)
  for sloping in 1..19 {
    for tilt in [limit - 1, limit] {
      amounts = List.filled_by(20, i => 1_000_000 + 2 * tilt * direction * (i - sloping).sign())
      expect (plan.convert_quickly(source, target, amounts, edit out) is none) == (tilt == limit)
    }
  }
}

test "short grids and thick layers aren't narrow" {
  expect NarrowPlan.of(even_grid(7, 10), even_grid(20, 3)) is none
  expect NarrowPlan.of(even_grid(20, 3), even_grid(7, 10)) is none
  expect NarrowPlan.of(even_grid(8, max_thickness + 1), even_grid(20, 3)) is none
  expect NarrowPlan.of(even_grid(8, max_thickness), even_grid(20, 3)) is not none
}
