// Draws grids and profiles of every magnitude, since the arithmetic's hard cases depend on that.

import random { Rng }

// Any Int that fits in this many bits.
pub fn number(edit rng: Rng, bits: Int) -> Int { Int.wrap(rng.next()) >> (64 - bits) }

// From 1 to 9 layers. Some boundaries are bunched, which puts thin layers beside thick ones.
pub fn boundaries(edit rng: Rng, bits: Int) -> List<Int> {
  var depths = Set<Int>()
  wanted = 2 + rng.below(9)
  while depths.size < wanted {
    depths.add(number(edit rng, if rng.below(4) == 0 { 4 } else { max(bits, 4) }))
  }

  depths.keys().sorted()
}

// Another grid from the same top to the same bottom.
pub fn boundaries_within(edit rng: Rng, other: [Int], bits: Int) -> List<Int> {
  top = other[0]
  bottom = other[other.size - 1]
  [top] + boundaries(edit rng, bits).filter(depth => top < depth < bottom) + [bottom]
}

pub fn amounts(edit rng: Rng, count: Int, bits: Int) -> List<Int> {
  List.filled_by(count, _ => number(edit rng, bits))
}
