// Compares the floats with the wide fractions, right up to their limits. Thin layers matter as much
// as thick ones, since they allow the largest amounts, and often just miss a whole number.

import random { Rng }
import /overlap { Overlap }
import /slope { Limiter, Slope }

fn signed(slope: Slope) -> F64 {
  F64(slope.tilt) * if slope.rises { 1.0 } else { -1.0 }
}

fn spread(n: Int) -> Floats { [F64(n); 8] }

// Half of these are in the top eighth of the range.
fn up_to(edit rng: Rng, most: Int) -> Int {
  most - rng.below(if rng.below(2) == 0 { most / 8 + 1 } else { most })
}

fn any_thickest(edit rng: Rng) -> Int { up_to(edit rng, max_thickness >> rng.below(24)) }

fn check_fit(thicknesses: [Int; 3], amounts: [Int; 3], arithmetic: Arithmetic) {
  limiters = Limiters(spread(thicknesses[0]), spread(thicknesses[1]), spread(thicknesses[2]))
  tilt = limiters.fit(spread(amounts[0]), spread(amounts[1]), spread(amounts[2]), arithmetic)[0]
  thickest = max(thicknesses[0], max(thicknesses[1], thicknesses[2]))
  if arithmetic is :quick and tilt.abs() * F64(thickest * thickest) >= F64(max_product) { return }

  limiter = Limiter(u64(thicknesses[0]), u64(thicknesses[1]), u64(thicknesses[2]))
  expect tilt == signed(limiter.fit(amounts[0], amounts[1], amounts[2]))
}

test "tilts are exact" (seed: u64, arithmetic: Arithmetic) {
  var rng = random.new(seed)
  for _ in 0..200 {
    thickest = any_thickest(edit rng)
    thicknesses = [up_to(edit rng, thickest), up_to(edit rng, thickest), up_to(edit rng, thickest)]
    most = max_product / thickest / if rng.below(2) == 0 { 1 } else { thickest }
    least = if arithmetic is :quick { 0 } else { -most }
    amounts = [rng.between(least, most), rng.between(least, most), rng.between(least, most)]
    check_fit(thicknesses, amounts, arithmetic)
  }
}

test "a tilt that's a whole number isn't rounded below it" (arithmetic: Arithmetic) {
  for thickness in 1..100 { check_fit([thickness; 3], [100, 202, 304], arithmetic) }
}

test "a layer with a missing neighbor is flat" (arithmetic: Arithmetic) {
  (above, below) = each((0, 5), (5, 0), (0, 0))
  limiters = Limiters(spread(above), spread(5), spread(below))
  expect limiters.fit(spread(10), spread(200), spread(3000), arithmetic) == [0.0; 8]
}

fn check_total(offset: Int, thickness: Int, amount: Int, tilt: Int, arithmetic: Arithmetic) {
  // Odd totals as well as even ones, since a float's own ties go to even.
  passed = row(k => origin + F64(k))
  layers = Fitted {
    thickness: spread(thickness),
    amount: spread(amount),
    tilt: spread(tilt),
    passed,
  }

  slope = Slope { tilt: u64(tilt.abs()), rises: tilt > 0 }
  share = if offset == thickness {
    amount
  } else {
    Int(Overlap(u64(offset), u64(thickness)).share(amount, slope))
  }

  expect Overlaps(spread(offset), spread(thickness)).totals(layers, arithmetic)
    == row(k => passed[k] + F64(share))
}

test "totals are exact" (seed: u64, arithmetic: Arithmetic) {
  var rng = random.new(seed)
  for _ in 0..200 {
    thickness = any_thickest(edit rng)
    units = up_to(edit rng, max_product / thickness)
    amount = if arithmetic is :careful and rng.below(2) == 0 { -units } else { units }
    gentle = min(units, max_product / (thickness * thickness) - 1)
    steepest = if arithmetic is :quick { gentle } else { units }
    tilt = rng.between(-steepest, steepest)
    check_total(rng.between(0, thickness), thickness, amount, tilt, arithmetic)
  }
}

test "every small layer's totals are exact" {
  for thickness in 1..7 {
    for offset in 0..=thickness {
      for amount in -9..=9 {
        for tilt in -amount.abs()..=amount.abs() {
          check_total(offset, thickness, amount, tilt, :careful)
          if amount >= 0 { check_total(offset, thickness, amount, tilt, :quick) }
        }
      }
    }
  }
}

// As in overlap.tests, these are 1 / (2 w^2) away from a tie.
test "the nearest misses of a tie round the right way" {
  thickness = each(max_thickness - 1, 1_000_001, 3501)
  amount = thickness * each(1, max_product / (thickness * thickness))
  offset = thickness / 2 + each(0, 1)
  tilt = each(2, -2)
  check_total(offset, thickness, amount, tilt, each(Arithmetic.all))
  check_total(offset, thickness, -amount, tilt, :careful)
}

test "a remainder counts the bits that a product rounds off" {
  expect floor_of_ratio(F64((1 << 30) + 1), F64((1 << 30) - 1), F64(1 << 20), F64(1 << 40))
    == F64((1 << 40) - 1)
}
