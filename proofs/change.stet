// Why apply's claims hold: every unit is accounted for, every piece starts within the limits, no
// amount becomes negative, and nothing overflows.

part of change

// What's known once the first `count` of the target's layers have been brought back.
spec fn Changed.is_partway(
  self,
  source: Grid,
  target: Grid,
  original: [Int],
  revised: [Int],
  held: [Bool],
  count: Int,
) -> Bool {
  require original.size == source.layer_count(), 0 <= count <= revised.size <= target.layer_count()
  require held.size == original.size

  reached = target.boundaries[count]
  @keeps_layers(source, target, original, revised[..count], held)
    and @conserves(source, target, original, revised[..count])
    and left_out(source, target, original, revised, count) == (@above, @below)
    and are_unplaced(source, target, original, revised[..count], held, @unplaced)
    and (target.top() < source.top() or @above == 0)
    and (target.bottom() > source.bottom() or @below == 0)
    and @unplaced.sum(part => size_of(part.amount))
      <= (2 * count + boundaries_above(source, reached)) * max_amount
    and if is_nonnegative(original) and is_nonnegative(revised) {
      keeps_all_below(source, original, @amounts, reached) and @above >= 0 and @below >= 0
    }
}

// No sum overflows. That's what shows that apply returns, which others_are_ignored needs, and the
// prover only sees it if this is an invariant of its own.
spec fn Changed.is_bounded(self, source: Grid, target: Grid, count: Int) -> Bool {
  require 0 <= count <= target.layer_count()

  are_bounded(source, @amounts, target.boundaries[count], count)
    and size_of(@above) + size_of(@below) <= count * max_amount
}

// The limits take in the original and the goal, and no amount is close to overflowing.
spec fn can_add(
  source: Grid,
  original: [Int],
  covered: Covered,
  limits: Limits,
  amounts: [i128],
) -> Bool {
  limits.admits_all(source, original)
    and limits.admits(covered.goal, covered.bottom - covered.top)
    and every amount in amounts { size_of(amount) <= max_running_amount }
}

// One target layer's change took the amounts from `before` to `after`, and left `rest` unplaced.
spec fn is_added(
  source: Grid,
  original: [Int],
  held: [Bool],
  covered: Covered,
  limits: Limits,
  before: [i128],
  after: [i128],
  rest: Int,
) -> Bool {
  require original.size == source.layer_count(), held.size == original.size
  require before.size == original.size, after.size == original.size
  require source.top() <= covered.top, covered.bottom <= source.bottom()

  (top, bottom) = (covered.top, covered.bottom)
  change = covered.goal - amount_between(source, original, top, bottom)
  stays_nonnegative = is_nonnegative(original)
    and limits.lowest.amount >= 0
    and keeps_all_below(source, original, before, top)
  after.sum() + rest == before.sum() + change
    and is_part_of(rest, change)
    and (rest == 0 or overlaps_held(source, held, top, bottom))
    and size_of(change)
      <= (2 + boundaries_above(source, bottom) - boundaries_above(source, top)) * max_amount
    and (not stays_nonnegative or keeps_all_below(source, original, after, bottom))
    and every layer, amount in after {
      share = amount - before[layer]
      share == share_between(source, original, held, top, bottom, covered.goal, limits, layer)
        and (share == 0 or (overlaps(source, layer, top, bottom) and not held[layer]))
        and size_of(share) <= min(size_of(change), largest_share(source, layer, top, bottom))
    }
}

// The layers from `first` on have each gained a share, and the others are as they were.
spec fn has_added(shares: [i128], first: Int, before: [i128], after: [i128]) -> Bool {
  after.size == before.size
    and after.sum() == before.sum() + shares.sum()
    and every layer, amount in after {
      amount
        == before[layer] + if 0 <= layer - first < shares.size { shares[layer - first] } else { 0 }
    }
}

proof fn pieces_are_within(
  source: Grid,
  original: [Int],
  top: Int,
  bottom: Int,
  pieces: [Piece],
  limits: Limits,
) {
  require limits.admits_all(source, original)
  require every piece in pieces { piece.is_between(source, original, top, bottom) }
  claim every piece in pieces { starts_within(piece, limits) }

  prove every piece in pieces { starts_within(piece, limits) } by {
    upper = max(top, source.boundaries[piece.layer])
    lower = min(bottom, source.boundaries[piece.layer + 1])
    bounds_are_kept(source, original, limits.lowest.amount, limits.lowest.thickness, upper, lower)
    bounds_are_kept(
      source,
      original,
      -limits.highest.amount,
      0 - limits.highest.thickness,
      upper,
      lower,
    )
  }
}

// What one layer originally had below a depth.
spec fn original_below(source: Grid, original: [Int], layer: Int, depth: Int) -> Int {
  require original.size == source.layer_count(), 0 <= layer < original.size

  top = max(depth, source.boundaries[layer])
  bottom = source.boundaries[layer + 1]
  if top < bottom { amount_between(source, original, top, bottom) } else { 0 }
}

// No piece ends below zero, so each layer has at least what its unchanged pieces started with.
spec fn keeps_all_below(source: Grid, original: [Int], amounts: [i128], depth: Int) -> Bool {
  original.size == source.layer_count()
    and amounts.size == original.size
    and every layer, amount in amounts { amount >= original_below(source, original, layer, depth) }
}

proof fn less_is_below(source: Grid, original: [Int], layer: Int, upper: Int, lower: Int) {
  require original.size == source.layer_count(), 0 <= layer < original.size
  require is_nonnegative(original), upper <= lower
  claim 0
    <= original_below(source, original, layer, lower)
    <= original_below(source, original, layer, upper)
  claim original_below(source, original, layer, upper) <= original[layer]

  top = source.boundaries[layer]
  bottom = source.boundaries[layer + 1]
  from = min(max(upper, top), bottom)
  to = min(max(lower, top), bottom)
  part_fits(source, original, layer, from, to)
  part_fits(source, original, layer, from, bottom)
  part_fits(source, original, layer, to, bottom)
}

proof fn shares_keep_all_below(
  source: Grid,
  original: [Int],
  covered: Covered,
  pieces: [Piece],
  shares: [i128],
  before: [i128],
  after: [i128],
) {
  (top, bottom) = (covered.top, covered.bottom)

  require pieces.size > 0, shares.size == pieces.size
  require has_added(shares, pieces[0].layer, before, after)
  require every at, piece in pieces {
    piece.layer == pieces[0].layer + at and piece.is_between(source, original, top, bottom)
  }

  can_keep = is_nonnegative(original)
    and keeps_all_below(source, original, before, top)
    and every at, share in shares { pieces[at].start + share >= 0 }
  claim if can_keep { keeps_all_below(source, original, after, bottom) }

  if can_keep {
    prove every layer, amount in after {
      amount >= original_below(source, original, layer, bottom)
    } by {
      less_is_below(source, original, layer, top, bottom)
      at = layer - pieces[0].layer
      if 0 <= at < pieces.size {
        prove pieces[at].layer == layer and pieces[at].is_between(source, original, top, bottom)
      }
    }
  }
}

proof fn starts_whole(source: Grid, original: [Int], amounts: [i128], depth: Int) {
  require original.size == source.layer_count(), amounts.size == original.size
  require every layer, amount in amounts { amount == original[layer] }
  claim if is_nonnegative(original) { keeps_all_below(source, original, amounts, depth) }

  prove if is_nonnegative(original) {
    every layer, amount in amounts { amount >= original_below(source, original, layer, depth) }
  } by {
    prove every layer, amount in amounts {
      amount >= original_below(source, original, layer, depth)
    } by {
      less_is_below(source, original, layer, depth, depth)
    }
  }
}

proof fn ends_nonnegative(source: Grid, original: [Int], amounts: [i128], depth: Int) {
  claim if is_nonnegative(original) and keeps_all_below(source, original, amounts, depth) {
    every amount in amounts { amount >= 0 }
  }

  if is_nonnegative(original) and keeps_all_below(source, original, amounts, depth) {
    prove every layer in 0..amounts.size { amounts[layer] >= 0 } by {
      less_is_below(source, original, layer, depth, depth)
    }
  }
}

// Beyond the source, a target layer gets nothing from a conversion, and has no pieces.
proof fn only_covered_counts(source: Grid, target: Grid, original: [Int], layer: Int) {
  require original.size == source.layer_count(), 0 <= layer < target.layer_count()

  (upper, lower) = (target.boundaries[layer], target.boundaries[layer + 1])
  top = covered_depths(source, target, layer).0
  bottom = covered_depths(source, target, layer).1
  claim amount_between(source, original, upper, lower)
    == if top < bottom { amount_between(source, original, top, bottom) } else { 0 }
  claim boundaries_above(source, upper) <= boundaries_above(source, lower)
  claim boundaries_above(source, upper) <= boundaries_above(source, top)
  claim boundaries_above(source, bottom) <= boundaries_above(source, lower)
}

// A change may be huge if its layer has many pieces, but only two such layers reach a source layer:
// one across its top, and one across its bottom.
spec fn largest_share(source: Grid, layer: Int, top: Int, bottom: Int) -> Int {
  require 0 <= layer < source.layer_count()

  crosses = top < source.boundaries[layer] < bottom or top < source.boundaries[layer + 1] < bottom
  if crosses { max_change } else { 2 * max_amount }
}

// Takes the depth that the changes have reached, and how many there have been.
spec fn are_bounded(source: Grid, amounts: [i128], depth: Int, count: Int) -> Bool {
  amounts.size == source.layer_count() and every layer, amount in amounts {
    size_of(amount)
      <= (count + 1) * 2 * max_amount
        + (if source.boundaries[layer] < depth { max_change } else { 0 })
        + (if source.boundaries[layer + 1] < depth { max_change } else { 0 })
  }
}

// There's one piece for each layer that the covered depths overlap.
proof fn pieces_are_in_order(
  source: Grid,
  original: [Int],
  held: [Bool],
  covered: Covered,
  pieces: [Piece],
) {
  (top, bottom) = (covered.top, covered.bottom)

  require held.size == source.layer_count(), pieces.size > 0
  require every at, piece in pieces {
    piece.layer == pieces[0].layer + at and piece.is_between(source, original, top, bottom)
  }

  (first, end) = (pieces[0].layer, pieces[0].layer + pieces.size)
  claim end <= held.size
  claim every layer in first..end { overlaps(source, layer, top, bottom) }
  claim pieces.size <= 1 + boundaries_above(source, bottom) - boundaries_above(source, top)
  claim if held[first..end].has(true) { overlaps_held(source, held, top, bottom) }

  prove end == pieces[pieces.size - 1].layer + 1
}

proof fn change_is_bounded(source: Grid, original: [Int], top: Int, bottom: Int, pieces: [Piece]) {
  require original.size == source.layer_count(), top < bottom, pieces.size <= max_layers
  require every amount in original { fits_in_int(amount) }
  claim size_of(pieces.sum(piece => piece.start)) <= pieces.size * max_amount
  claim every layer in 0..original.size {
    if source.boundaries[layer] <= top and bottom <= source.boundaries[layer + 1] {
      fits_in_int(amount_between(source, original, top, bottom))
    }
  }

  prove every layer in 0..original.size {
    if source.boundaries[layer] <= top and bottom <= source.boundaries[layer + 1] {
      fits_in_int(amount_between(source, original, top, bottom))
    }
  } by {
    if source.boundaries[layer] <= top and bottom <= source.boundaries[layer + 1] {
      part_fits(source, original, layer, top, bottom)
    }
  }
}

// Each boundary within a target layer adds a piece to it, so these limit what all the changes
// total.
spec fn boundaries_above(source: Grid, depth: Int) -> Int {
  claim 0 <= result <= source.boundaries.size
  claim every at, boundary in source.boundaries { (boundary < depth) == (at < result) }

  source.boundaries.find_where(boundary => boundary >= depth) else source.boundaries.size
}
