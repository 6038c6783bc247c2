// Tries the rules in NOTES.md on bringing back a change, without saying how a change is shared.

import random
import regrid { Gap, Grid, Plan }
import ./samples

test "if the model changes nothing, nothing changes" (seed: u64) {
  var rng = random.new(seed)
  (source, target, original) = samples.modest_case(edit rng)
  plan = Plan(Grid(source), Grid(target))
  back = plan.bring_back(original, plan.convert(original).amounts)
  expect back.amounts == original and back.report.left_out() == 0
}

test "a layer that overlaps no changed layer comes back as it was" (seed: u64) {
  var rng = random.new(seed)
  (source, target, original) = samples.modest_case(edit rng)
  plan = Plan(Grid(source), Grid(target))
  converted = plan.convert(original).amounts
  revised = samples.modest_revision(edit rng, converted)
  for at, amount in plan.bring_back(original, revised).amounts {
    if amount == original[at] { continue }
    expect any i in 0..revised.size {
      revised[i] != converted[i] and target[i] < source[at + 1] and source[at] < target[i + 1]
    }
  }
}

test "every change comes back or is reported, and held layers stay as they were" (seed: u64) {
  var rng = random.new(seed)
  (source, target, original) = samples.modest_case(edit rng)
  plan = Plan(Grid(source), Grid(target))
  converted = plan.convert(original).amounts
  revised = samples.modest_revision(edit rng, converted)
  total = original.sum() + revised.sum() - converted.sum()
  usual = plan.bring_back(original, revised)
  expect usual.amounts.sum() + usual.report.left_out() == total

  held = samples.held(edit rng, original.size)
  back = plan.bring_back_holding(original, revised, held)
  expect back.amounts.sum() + back.report.left_out() == total
  expect every at, amount in back.amounts { not held[at] or amount == original[at] }
}

test "no loss makes an amount negative, with no sensors or as they come and go" (seed: u64) {
  var rng = random.new(seed)
  (source, target, drawn) = samples.modest_case(edit rng)
  plan = Plan(Grid(source), Grid(target))
  for has_sensors in [false, true] {
    var amounts = drawn.map(amount => amount.abs() >> rng.below(50))
    for _ in 0..5 {
      converted = plan.convert(amounts).amounts
      revised = converted.map(amount => amount >> (rng.below(3) * rng.below(30)))
      amounts = if has_sensors {
        plan.bring_back_holding(amounts, revised, samples.held(edit rng, amounts.size)).amounts
      } else {
        plan.bring_back(amounts, revised).amounts
      }

      expect every amount in amounts { amount >= 0 }
    }
  }
}

test "with no layer held, the amounts and the report are bring_back's" (seed: u64) {
  var rng = random.new(seed)
  (source, target, original) = samples.modest_case(edit rng)
  plan = Plan(Grid(source), Grid(target))
  revised = samples.modest_revision(edit rng, plan.convert(original).amounts)
  usual = plan.bring_back(original, revised)
  back = plan.bring_back_holding(original, revised, original.map(_ => false))
  expect back.amounts == usual.amounts
  expect back.report.gaps == usual.report and back.report.unplaced.is_empty()
}

test "holding a layer only matters to those that share a target layer with it" (seed: u64) {
  var rng = random.new(seed)
  (source, target, original) = samples.modest_case(edit rng)
  plan = Plan(Grid(source), Grid(target))
  revised = samples.modest_revision(edit rng, plan.convert(original).amounts)
  var held = samples.held(edit rng, original.size)
  before = plan.bring_back_holding(original, revised, held).amounts
  layer = rng.below(original.size)
  held[layer] = not held[layer]
  for at, amount in plan.bring_back_holding(original, revised, held).amounts {
    if amount == before[at] { continue }
    expect any i in 0..revised.size {
      [at, layer].all(either => target[i] < source[either + 1] and source[either] < target[i + 1])
    }
  }
}

// Layers that all have this concentration.
fn steady(boundaries: [Int], concentration: Int) -> List<Int> {
  List.filled_by(boundaries.size - 1, i => concentration * (boundaries[i + 1] - boundaries[i]))
}

fn has_concentration(gap: Gap?, concentration: Int) -> Bool {
  gap is not some(:left_out(depths, amount))
    or amount == concentration * (depths.bottom - depths.top)
}

test "the same water at every depth changes nothing, and each gap has its own salt" (seed: u64) {
  var rng = random.new(seed)
  for _ in 0..10 {
    bits = rng.between(4, 40)
    (source, target) = (samples.boundaries(edit rng, bits), samples.boundaries(edit rng, bits))
    concentration = samples.number(edit rng, rng.between(1, 20))
    original = steady(source, concentration)
    back = Plan(Grid(source), Grid(target)).bring_back_holding(
      original,
      steady(target, concentration),
      samples.held(edit rng, original.size),
    )
    expect back.amounts == original and back.report.unplaced.is_empty()
    expect has_concentration(back.report.gaps.above, concentration)
    expect has_concentration(back.report.gaps.below, concentration)
  }
}

test "no layer comes back saltier than all of the water in both profiles" (seed: u64) {
  var rng = random.new(seed)
  for _ in 0..10 {
    bits = rng.between(4, 40)
    (source, target) = (samples.boundaries(edit rng, bits), samples.boundaries(edit rng, bits))
    saltiest = rng.between(1, 1 << rng.below(20))
    ceilings = steady(source, saltiest)
    original = ceilings.map(most => rng.between(0, most))
    revised = steady(target, saltiest).map(most => rng.between(0, most))
    back = Plan(Grid(source), Grid(target))
      .bring_back_holding(original, revised, samples.held(edit rng, original.size))
    expect every at, amount in back.amounts { 0 <= amount <= ceilings[at] }
  }
}
