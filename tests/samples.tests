// Draws grids and profiles of every magnitude, since the arithmetic's hard cases depend on that.

import random { Rng }

// Any Int that fits in this many bits.
pub fn number(edit rng: Rng, bits: Int) -> Int { Int.wrap(rng.next()) >> (64 - bits) }

// From 1 to 9 layers. Some boundaries are bunched, which puts thin layers beside thick ones.
pub fn boundaries(edit rng: Rng, bits: Int) -> List<Int> {
  var depths = Set<Int>()
  wanted = 2 + rng.below(9)
  while depths.size < wanted {
    depths.add(number(edit rng, if rng.below(4) == 0 { 4 } else { max(bits, 4) }))
  }

  depths.keys().sorted()
}

// Another grid from the same top to the same bottom.
pub fn boundaries_within(edit rng: Rng, other: [Int], bits: Int) -> List<Int> {
  top = other[0]
  bottom = other[other.size - 1]
  [top] + boundaries(edit rng, bits).filter(depth => top < depth < bottom) + [bottom]
}

pub fn amounts(edit rng: Rng, count: Int, bits: Int) -> List<Int> {
  List.filled_by(count, _ => number(edit rng, bits))
}

// Exactly this many layers. In some grids they're even, and in some, runs of them are very thin.
pub fn long_boundaries(edit rng: Rng, top: Int, layers: Size, thickest: Int) -> List<Int> {
  style = rng.below(4)
  var depths: List<Int> = [top]
  for at in 0..layers {
    thickness = match style {
      0 => thickest
      1 if at / 11 % 2 == 0 => 1
      else => rng.between(1, thickest)
    }

    depths.push(depths[at] + thickness)
  }

  depths
}

// Amounts of up to `most`, which may follow a smooth concentration, be noise, or have either sign.
pub fn profile(edit rng: Rng, depths: [Int], most: Int) -> List<Int> {
  layers = depths.size - 1
  thickest = List.filled_by(layers, i => depths[i + 1] - depths[i]).max() else 1
  style = rng.below(3)
  List.filled_by(layers, i => {
    level = most / thickest / (2 * layers) * (layers + i)
    match style {
      0 => level * (depths[i + 1] - depths[i]) + rng.below(3)
      1 => rng.between(0, most)
      else => rng.between(0, most) * (1 - 2 * rng.below(2))
    }
  })
}

// Two grids with these counts of layers, and a profile for the first. The thicknesses and amounts
// are on both sides of what floats can hold, and the grids' ends may meet, cross or miss.
pub fn long_case(edit rng: Rng, from: Size, to: Size) -> (List<Int>, List<Int>, List<Int>) {
  thickest = rng.between(1, 1 << rng.below(26))
  source = long_boundaries(edit rng, number(edit rng, rng.between(1, 56)), from, thickest)
  column = source[from] - source[0]
  shift = match rng.below(4) {
    0 => 0
    1 => rng.between(-2 * column, 2 * column)
    else => rng.between(-thickest, thickest)
  }

  var target = long_boundaries(edit rng, source[0] + shift, to, 1 + 2 * column / to)
  if rng.below(2) == 0 and target[to - 1] < source[from] { target[to] = source[from] }
  bits = if rng.below(8) == 0 { 62 } else { rng.between(25, 52) }
  (source, target, profile(edit rng, source, max((1 << bits) / thickest, 1)))
}

// A long case whose amounts total an Int many times over, so that no modest revision overflows.
// Most get a narrow plan, whose conversions come from floats.
pub fn modest_case(edit rng: Rng) -> (List<Int>, List<Int>, List<Int>) {
  (source, target, drawn) = long_case(edit rng, rng.between(1, 100), rng.between(1, 100))
  (source, target, drawn.map(amount => amount >> 12))
}

// A source that gets a narrow plan, with room for `narrow_within` to pick its boundaries.
pub fn narrow_source(edit rng: Rng, layers: Size) -> List<Int> {
  thickest = rng.between(1, 1 << rng.below(23))
  long_boundaries(edit rng, number(edit rng, rng.between(1, 50)), layers, thickest)
    .map(depth => 4 * depth)
}

// A grid of exactly this many layers, from the other's top to its bottom. It shares some of the
// other's boundaries, and divides some of its layers.
pub fn narrow_within(edit rng: Rng, other: [Int], layers: Size) -> List<Int> {
  require layers <= other[other.size - 1] - other[0]

  var depths = Set.of([other[0], other[other.size - 1]])
  while depths.size <= layers {
    layer = rng.below(other.size - 1)
    depths.add(rng.between(other[layer], other[layer + 1]))
  }

  depths.keys().sorted()
}

// A profile of any shape, whose amounts may be on either side of what floats can hold. Even their
// total fits in an Int.
pub fn narrow_profile(edit rng: Rng, depths: [Int]) -> List<Int> {
  layers = depths.size - 1
  thickest = List.filled_by(layers, i => depths[i + 1] - depths[i]).max() else 1
  most = max((1 << rng.between(10, 54)) / max(thickest, layers), 1)
  if rng.below(2) == 0 { return profile(edit rng, depths, most) }

  // Long rises and falls, in steps of very different heights, leave few layers flat.
  var level = most / thickest / 2, direction = 1
  tallest = level / layers + 1
  List.filled_by(layers, i => {
    if rng.below(30) == 0 { direction = -direction }
    level += direction * rng.below((tallest >> rng.below(6)) + 1)
    level * (depths[i + 1] - depths[i])
  })
}

// What a model might make of these amounts. It leaves some alone, moves some a little or by up to
// their own size, and may replace some outright.
pub fn revision(edit rng: Rng, converted: [i128]) -> List<Int> {
  kinds = rng.between(2, 4)
  converted.map(amount => {
    revised = match rng.below(kinds) {
      0 => amount
      1 => amount + rng.between(-4, 4)
      2 => amount + amount / 64 * (rng.between(-64, 64) >> rng.below(6))
      else => i128(number(edit rng, rng.between(1, 64)))
    }

    Int(revised.clamp(Int.min_value(), Int.max_value()))
  })
}

// Unlike revision, this keeps a modest case from overflowing. It changes about a third of the
// layers, by up to twice their amount and a few units.
pub fn modest_revision(edit rng: Rng, converted: [Int]) -> List<Int> {
  converted.map(amount => {
    reach = ((2 * amount.abs()) >> rng.below(8)) + 3
    if rng.below(3) == 0 { amount + rng.between(-reach, reach) } else { amount }
  })
}

// A yes or no for each layer. None may be held, or a few, or most, or all.
pub fn held(edit rng: Rng, layers: Size) -> List<Bool> {
  eighths = rng.below(9)
  List.filled_by(layers, _ => rng.below(8) < eighths)
}
