// Tries the rules in NOTES.md directly, without saying how a slope is fitted or a total is rounded.

import random
import regrid { Grid, Plan }
import /narrow/plan { NarrowPlan }
import ./helpers { convert }
import ./samples

test "a total survives a long chain of conversions" (seed: u64) {
  var rng = random.new(seed)
  bits = rng.between(4, 64)
  var boundaries = samples.boundaries(edit rng, bits)
  var amounts = samples.amounts(edit rng, boundaries.size - 1, rng.between(1, 60))
  total = amounts.sum()
  for _ in 0..100 {
    next = samples.boundaries_within(edit rng, boundaries, bits)
    amounts = convert(boundaries, next, amounts).amounts
    boundaries = next
    expect amounts.sum() == total
  }
}

test "a total survives a long chain of conversions between long grids" (seed: u64) {
  var rng = random.new(seed)
  first = samples.narrow_source(edit rng, rng.between(30, 300))
  var boundaries = copy first, amounts = samples.narrow_profile(edit rng, first)
  total = amounts.sum()
  is_nonnegative = amounts.all(amount => amount >= 0)
  for _ in 0..30 {
    next = samples.narrow_within(edit rng, first, rng.between(8, 2 * first.size))
    amounts = convert(boundaries, next, amounts).amounts
    boundaries = next
    expect amounts.sum() == total
    if is_nonnegative {
      expect every amount in amounts { amount >= 0 }
    }
  }
}

test "long grids lose nothing, and make no negative amount" (seed: u64) {
  var rng = random.new(seed)
  for _ in 0..5 {
    (source, target, drawn) = samples.long_case(edit rng, rng.between(8, 300), rng.between(8, 300))

    // Even the total of these fits in an Int, so no layer overflows.
    amounts = drawn.map(amount => amount.abs() >> 9)
    converted = convert(source, target, amounts)
    expect converted.amounts.sum() + converted.report.left_out() == amounts.sum()
    expect every amount in converted.amounts { amount >= 0 }
  }
}

fn covers(boundaries: [Int], depth: Int) -> Bool {
  boundaries[0] <= depth < boundaries[boundaries.size - 1]
}

test "the report names just the depths that one grid lacks" (seed: u64) {
  var rng = random.new(seed)
  source = samples.boundaries(edit rng, 5)
  shift = rng.between(-30, 30)
  target = samples.boundaries(edit rng, 5).map(depth => depth + shift)
  amounts = samples.amounts(edit rng, source.size - 1, 20)
  converted = convert(source, target, amounts)
  expect converted.amounts.sum() + converted.report.left_out() == amounts.sum()

  var left_out = List<Int>(), unfilled = List<Int>()
  for end in [converted.report.above, converted.report.below] {
    match end {
      some(:left_out(depths, _)) => for depth in depths.top..depths.bottom { left_out.push(depth) }
      some(:unfilled(depths)) => for depth in depths.top..depths.bottom { unfilled.push(depth) }
      some(:kept(_)) => panic("a conversion has no depths to keep")
      none => {}
    }
  }

  column = List.filled_by(100, i => i - 50)
  expect left_out == column.filter(depth => covers(source, depth) and not covers(target, depth))
  expect unfilled == column.filter(depth => covers(target, depth) and not covers(source, depth))
}

test "a layer that draws on no negative amount isn't negative" (seed: u64) {
  var rng = random.new(seed)
  for _ in 0..50 {
    bits = rng.between(4, 64)
    source = samples.boundaries(edit rng, bits)
    target = samples.boundaries(edit rng, bits)
    amounts = List.filled_by(source.size - 1, _ => samples.number(edit rng, rng.between(1, 60)))
    for at, amount in convert(source, target, amounts).amounts {
      if amount >= 0 { continue }
      expect any i in 0..amounts.size {
        amounts[i] < 0 and source[i] < target[at + 1] and target[at] < source[i + 1]
      }
    }
  }
}

test "an identical grid changes nothing" (seed: u64) {
  var rng = random.new(seed)
  boundaries = samples.boundaries(edit rng, rng.between(4, 64))
  amounts = samples.amounts(edit rng, boundaries.size - 1, 64)
  expect convert(boundaries, boundaries, amounts).amounts == amounts
}

test "splitting layers and merging them again changes nothing" (seed: u64) {
  var rng = random.new(seed)
  bits = rng.between(4, 64)
  coarse = samples.boundaries(edit rng, bits)
  fine = Set.of(coarse + samples.boundaries_within(edit rng, coarse, bits)).keys().sorted()
  amounts = samples.amounts(edit rng, coarse.size - 1, 64)
  expect convert(fine, coarse, convert(coarse, fine, amounts).amounts).amounts == amounts
}

// Lists the profile's runs from the top, with 1 for a rise in concentration and -1 for a fall. It
// skips a step that could be undone by moving both amounts less than `slack`.
fn runs(boundaries: [Int], amounts: [Int], slack: Int) -> List<Int> {
  var directions = List<Int>()
  for at in 1..amounts.size {
    upper = i128(boundaries[at]) - boundaries[at - 1]
    lower = i128(boundaries[at + 1]) - boundaries[at]
    rise = amounts[at] * upper - amounts[at - 1] * lower
    if rise != 0 and rise.abs() >= slack * (upper + lower) { directions.push(Int(rise.sign())) }
  }

  directions.dedup()
  directions
}

fn check_peaks(source: [Int], target: [Int], amounts: [Int]) {
  // Runs alternate, so one list is within another if it's shorter or the same.
  before = runs(source, amounts, 0)
  after = runs(target, convert(source, target, amounts).amounts, 1)
  expect after.size < before.size or after == before
}

test "no peak or dip appears, beyond the rounding of a unit" (seed: u64) {
  var rng = random.new(seed)
  for _ in 0..50 {
    source = samples.boundaries(edit rng, 7)
    depth_count = source[source.size - 1] - source[0] + 1
    every_depth = List.filled_by(depth_count, i => source[0] + i)
    target = if rng.below(2) == 0 {
      every_depth
    } else {
      samples.boundaries_within(edit rng, source, 7)
    }

    amounts = samples.amounts(edit rng, source.size - 1, rng.between(1, 60))
    check_peaks(source, target, amounts)
  }
}

fn check_range(source: [Int], target: [Int], amounts: [Int]) {
  for at, amount in convert(source, target, amounts).amounts {
    thickness = i128(target[at + 1]) - target[at]
    var reaches_up = false, reaches_down = false
    for i, source_amount in amounts {
      source_thickness = i128(source[i + 1]) - source[i]
      reaches_up = reaches_up or (amount - 1) * source_thickness < source_amount * thickness
      reaches_down = reaches_down or (amount + 1) * source_thickness > source_amount * thickness
    }

    expect reaches_up and reaches_down
  }
}

test "no concentration leaves the range that the source had" (seed: u64) {
  var rng = random.new(seed)
  for _ in 0..50 {
    bits = rng.between(4, 64)
    source = samples.boundaries(edit rng, bits)
    target = samples.boundaries_within(edit rng, source, bits)
    check_range(source, target, samples.amounts(edit rng, source.size - 1, rng.between(1, 60)))
  }
}

test "boundaries that barely move can shift hundreds of units between steady layers" {
  inner = [(1000, 2000), (1001, 1999), (1002, 2001), (999, 2001), (999, 1998)]
  grids = inner.map(((upper, lower)) => Grid([0, upper, lower, 3000]))
  plans = List.filled_by(5, i => Plan(grids[i], grids[(i + 1) % 5]))
  var amounts = List.filled(3, 35_515)
  for _ in 0..3000 {
    for plan in plans { amounts = plan.convert(amounts).amounts }
  }

  expect amounts == [35_834, 35_461, 35_250]
}

// This is the example in README.md. The middle boundary passes 35.4 units on each step down, which
// rounds to 35, and 70.8 on its step back, which rounds to 71. So each cycle moves a unit down.
test "the ripples of many conversions can add up, though the total is kept" {
  grids = [20_000, 20_001, 20_002].map(middle => [0, 10_000, middle, 30_000, 40_000])
  var amounts = List.filled(4, 354_000)
  for step in 0..3000 {
    check_range(grids[step % 3], grids[(step + 1) % 3], amounts)
    amounts = convert(grids[step % 3], grids[(step + 1) % 3], amounts).amounts
  }

  expect amounts == [354_000, 353_000, 355_000, 354_000]
}

type Direction = coarser | finer

// The longer sources have more than one of the coarsener's tiles.
fn narrow_grids(edit rng: random.Rng, direction: Direction) -> (List<Int>, List<Int>) {
  from = rng.between(9, if rng.below(4) == 0 { 600 } else { 60 })
  to = match direction {
    :coarser => rng.between(8, from - 1)
    :finer => rng.between(from, 3 * from)
  }

  source = samples.narrow_source(edit rng, from)
  target = samples.narrow_within(edit rng, source, to)
  expect NarrowPlan.of(Grid(source), Grid(target)) is not none
  (source, target)
}

test "a narrow plan makes no peak or dip, and keeps the range" (seed: u64, direction: Direction) {
  var rng = random.new(seed)
  (source, target) = narrow_grids(edit rng, direction)
  for _ in 0..3 {
    amounts = samples.narrow_profile(edit rng, source)
    check_peaks(source, target, amounts)
    check_range(source, target, amounts)
  }
}

// A coarser grid hides most of a noisy source's peaks, so a new one could pass for one of those.
test "a narrow plan keeps a staircase rising" (seed: u64, direction: Direction) {
  var rng = random.new(seed)
  (source, target) = narrow_grids(edit rng, direction)
  var level = rng.between(-3000, 3000)
  amounts = List.filled_by(source.size - 1, i => {
    level += rng.below(1 << rng.below(12))
    level * (source[i + 1] - source[i])
  })

  expect not runs(target, convert(source, target, amounts).amounts, 1).has(-1)
}

// Code that flattened every slope would pass all of the tests above.
test "a straight profile is kept exactly between its end layers" (seed: u64) {
  var rng = random.new(seed)
  inner = samples.boundaries(edit rng, 20)
  source = [inner[0] - 7] + inner + [inner[inner.size - 1] + 300]
  target = samples.boundaries_within(edit rng, inner, 20)
  expect convert(source, target, straight_profile(source)).amounts == straight_profile(target)
}

// The concentration is 2^21 plus twice the depth.
fn straight_profile(boundaries: [Int]) -> List<Int> {
  totals = boundaries.map(depth => (1 << 21) * depth + depth * depth)
  List.filled_by(totals.size - 1, i => totals[i + 1] - totals[i])
}
