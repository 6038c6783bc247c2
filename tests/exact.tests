// Compares the package with the plain version, unit for unit.

import random
import regrid { Converted, Grid, Plan, Unplaced }
import ./helpers { amount_in, bring_back, convert }
import ./plain
import ./samples

// How a call ends, in a form that suits both versions.
type Outcome = answer(plain.Answer) | overflow(Int)

fn expected_outcome(answer: plain.Answer) -> Outcome {
  layer = answer.amounts.find_where(amount => Int.of(amount) is none) else return :answer(answer)
  :overflow(layer)
}

fn outcome_of(converted: Converted) -> Outcome {
  :answer(plain.Answer {
    above: amount_in(converted.report.above),
    amounts: converted.amounts.map(amount => i128(amount)),
    below: amount_in(converted.report.below),
  })
}

fn compare(source: [Int], target: [Int], amounts: [Int]) {
  found = outcome_of(convert(source, target, amounts)) catch :overflow(layer) { :overflow(layer) }
  expect found == expected_outcome(plain.convert(source, target, amounts))
}

test "depths and amounts of any size convert exactly" (seed: u64) {
  var rng = random.new(seed)
  for _ in 0..20 {
    depth_bits = min(4 + rng.below(70), 64)
    source = samples.boundaries(edit rng, depth_bits)
    target = samples.boundaries(edit rng, depth_bits)
    compare(source, target, samples.amounts(edit rng, source.size - 1, min(1 + rng.below(70), 64)))
  }
}

// Generated Ints lean toward the ends of their range, which evenly drawn ones never reach.
test "extreme depths and amounts convert exactly" (layers: [(Int, Int); 5], depths: [Int; 6]) {
  source = Set.of(layers.map(layer => layer.0)).keys().sorted()
  target = Set.of(depths).keys().sorted()
  if source.size < 2 or target.size < 2 { return }
  compare(source, target, layers[..source.size - 1].map(layer => layer.1))
}

test "every pair of small grids converts exactly" {
  var subsets: List<List<Int>> = [[]]
  for depth in [0, 1, 3, 4, 7] { subsets += subsets.map(subset => subset + [depth]) }
  grids = subsets.filter(subset => subset.size >= 2)
  for source in grids {
    for target in grids { compare(source, target, [1, 15, 20, 99][..source.size - 1]) }
  }
}

test "grids that are long enough for rows convert exactly" (seed: u64) {
  var rng = random.new(seed)
  for _ in 0..3 {
    (source, target, amounts) = samples.long_case(edit rng, rng.between(7, 26), rng.between(7, 26))
    compare(source, target, amounts)
  }
}

test "amounts and thicknesses at the limits of floats convert exactly" {
  thickness = each(3, (1 << 24) - 1, 1 << 24, (1 << 24) + 1)
  most = (1 << 49) / max(thickness, 9) + each(-1, 0)
  top = each(-(1 << 53) - 1, -(1 << 53), (1 << 53) - 9 * thickness, (1 << 53) - 9 * thickness + 1)
  sign = each(1, -1)
  source = List.filled_by(10, i => top + i * thickness)
  layers = each(8, 18)
  target = List.filled_by(layers + 1, i => top + i * 9 * thickness / layers)
  compare(source, target, List.filled_by(9, i => sign * (most >> (8 - i))))
}

test "a target may reach to the ends of the Ints" {
  source = List.filled_by(17, i => i * i)
  inner = List.filled_by(each(7, 16, 30), i => 9 * i - 10)
  target = [Int.min_value()] + inner + [Int.max_value()]
  compare(source, target, List.filled_by(16, i => 1000 * i * i))
}

test "an overflow between thin layers is reported" {
  source = List.filled_by(17, i => 2 * i)
  target = List.filled_by(each(9, 20), i => 5 * i)
  compare(source, target, List.filled_by(16, i => if i < 9 { i } else { Int.max_value() }))
}

test "a station's profile converts exactly, to a model's layers and back" {
  var rng = random.new(1)
  var instruments: List<Int> = [0]
  for at in 0..200 { instruments.push(instruments[at] + rng.between(200, 2600)) }
  surface = each(-1000, 0, 731)
  model = List.filled_by(81, i => surface + (instruments[200] - surface) * i / 80)
  measured = List.filled_by(200, i => {
    thickness = instruments[i + 1] - instruments[i]
    thickness * (30_000 + instruments[i] / 35) + rng.below(thickness * 60)
  })

  compare(instruments, model, measured)
  compare(model, instruments, convert(instruments, model, measured).amounts)
}

// With no layer held, it tries bring_back too.
fn compare_back(source: [Int], target: [Int], original: [Int], revised: [Int], held: [Bool]) {
  (answer, rests) = plain.bring_back_holding(source, target, original, revised, held)
  found = {
    back = Plan(Grid(source), Grid(target)).bring_back_holding(original, revised, held)
    unplaced = List.filled_by(rests.size, layer => Unplaced { layer, amount: rests[layer] })
    expect back.report.unplaced == unplaced.filter(part => part.amount != 0)
    outcome_of(Converted { amounts: back.amounts, report: back.report.gaps })
  } catch :overflow(layer) {
    :overflow(layer)
  }

  expect found == expected_outcome(answer)
  if held.has(true) { return }
  usual = outcome_of(bring_back(source, target, original, revised)) catch :overflow(layer) {
    :overflow(layer)
  }

  expect usual == expected_outcome(answer)
}

fn none_held(layers: Size) -> List<Bool> { List.filled(layers, false) }

fn compare_revision(edit rng: random.Rng, source: [Int], target: [Int], original: [Int]) {
  converted = plain.convert(source, target, original).amounts
  revised = samples.revision(edit rng, converted)
  for held in [none_held(original.size), samples.held(edit rng, original.size)] {
    compare_back(source, target, original, revised, held)
  }
}

test "a change of any size comes back exactly" (seed: u64) {
  var rng = random.new(seed)
  for _ in 0..8 {
    depth_bits = min(4 + rng.below(70), 64)
    source = samples.boundaries(edit rng, depth_bits)
    target = samples.boundaries(edit rng, depth_bits)
    original = samples.amounts(edit rng, source.size - 1, min(1 + rng.below(70), 64))
    compare_revision(edit rng, source, target, original)
  }
}

test "a change comes back exactly between long grids" (seed: u64) {
  var rng = random.new(seed)
  (source, target, original) = samples.long_case(edit rng, rng.between(7, 26), rng.between(1, 12))
  compare_revision(edit rng, source, target, original)
}

test "an extreme change comes back exactly, with layers held or without" (
  from: [(Int, Int, Bool); 5],
  to: [(Int, Int); 4],
) {
  source = Set.of(from.map(layer => layer.0)).keys().sorted()
  target = Set.of(to.map(layer => layer.0)).keys().sorted()
  if source.size < 2 or target.size < 2 { return }
  layers = from[..source.size - 1]
  revised = to[..target.size - 1].map(layer => layer.1)
  for held in [none_held(layers.size), layers.map(layer => layer.2)] {
    compare_back(source, target, layers.map(layer => layer.1), revised, held)
  }
}

// Thin layers with few units make many ties, and many pieces that just reach their limits. This
// takes the first few of five such layers, and tries them with either sign.
fn compare_small(target: [Int], revised: [Int; 2], held: [Bool]) {
  for sign in [1, -1] {
    compare_back(
      [0, 1, 3, 4, 7, 9][..held.size + 1],
      target,
      [2, 1, 3, 4, 5][..held.size].map(amount => sign * amount),
      revised[..target.size - 1].map(amount => sign * amount),
      held,
    )
  }
}

test "every small change comes back exactly" {
  target = each([0, 9], [0, 2, 9], [-1, 5, 8], [2, 6, 12])
  for amount in -6..30 { compare_small(target, [amount, 9], none_held(5)) }
}

test "a small change comes back exactly, whichever layers are held" {
  target = each([0, 7], [-1, 5, 8])
  choice = each(0..16)
  held = List.filled_by(4, i => (choice >> i) % 2 == 1)
  for amount in -2..18 { compare_small(target, [amount, 5], held) }
}
