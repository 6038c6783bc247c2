// The terms of apply's claims. Those that take `revised` also suit just its first few layers.

part of change

// A layer that's held, or that no change reaches, has its original amount.
spec fn Changed.keeps_layers(
  self,
  source: Grid,
  target: Grid,
  original: [Int],
  revised: [Int],
  held: [Bool],
) -> Bool {
  require original.size == source.layer_count(), revised.size <= target.layer_count()
  require held.size == original.size

  @amounts.size == original.size and every layer, amount in @amounts {
    if held[layer] or is_untouched(source, target, original, revised, layer) {
      amount == original[layer]
    }
  }
}

// The new amounts and all that didn't come back add up to the original total plus the changes.
spec fn Changed.conserves(
  self,
  source: Grid,
  target: Grid,
  original: [Int],
  revised: [Int],
) -> Bool {
  require original.size == source.layer_count(), revised.size <= target.layer_count()

  converted = amount_between(source, original, target.top(), target.boundaries[revised.size])
  @amounts.sum() + @above + @below + @unplaced.sum(part => part.amount)
    == original.sum() + revised.sum() - converted
}

spec fn Changed.has_no_negative(self) -> Bool {
  @amounts.all(amount => amount >= 0) and @above >= 0 and @below >= 0
}

// What didn't come back adds up in an i128, and is at an end that has a gap.
spec fn Changed.suits_report(self, source: Grid, target: Grid) -> Bool {
  @unplaced.sum(part => size_of(part.amount)) <= max_unplaced
    and size_of(@above) + size_of(@below) <= max_total
    and (target.top() < source.top() or @above == 0)
    and (target.bottom() > source.bottom() or @below == 0)
}

// Every one of the target's layers that overlaps this layer of the source is as it was converted,
// or has only had the part beyond the source filled.
pub spec fn is_untouched(
  source: Grid,
  target: Grid,
  original: [Int],
  revised: [Int],
  layer: Int,
) -> Bool {
  require original.size == source.layer_count(), revised.size <= target.layer_count()
  require 0 <= layer < original.size

  every at, amount in revised {
    if overlaps(source, layer, target.boundaries[at], target.boundaries[at + 1]) {
      converted = exact_amount(source, target, original, at)
      amount == converted or is_only_filled(source, target, at, converted, amount)
    }
  }
}

spec fn overlaps(grid: Grid, layer: Int, top: Int, bottom: Int) -> Bool {
  require 0 <= layer < grid.layer_count()

  top < grid.boundaries[layer + 1] and grid.boundaries[layer] < bottom
}

// Some layer that's held is at least partly between these depths.
spec fn overlaps_held(source: Grid, held: [Bool], top: Int, bottom: Int) -> Bool {
  require held.size == source.layer_count()

  any layer in 0..held.size { held[layer] and overlaps(source, layer, top, bottom) }
}

// Some layer of the target overlaps both of these layers of the source.
pub spec fn share_a_layer(source: Grid, target: Grid, one: Int, other: Int) -> Bool {
  require 0 <= one < source.layer_count(), 0 <= other < source.layer_count()

  any at in 0..target.layer_count() {
    (top, bottom) = (target.boundaries[at], target.boundaries[at + 1])
    overlaps(source, one, top, bottom) and overlaps(source, other, top, bottom)
  }
}

// Each is some or all of the change in one target layer, which overlaps a held layer. They're in
// order.
pub spec fn are_unplaced(
  source: Grid,
  target: Grid,
  original: [Int],
  revised: [Int],
  held: [Bool],
  unplaced: [Unplaced],
) -> Bool {
  require original.size == source.layer_count(), revised.size <= target.layer_count()
  require held.size == original.size

  every at, part in unplaced {
    part.layer < revised.size
      and (at == 0 or unplaced[at - 1].layer < part.layer)
      and part.amount != 0
      and is_part_of(
        part.amount,
        revised[part.layer] - exact_amount(source, target, original, part.layer),
      )
      and overlaps_held(
        source,
        held,
        target.boundaries[part.layer],
        target.boundaries[part.layer + 1],
      )
  }
}
