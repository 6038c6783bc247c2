// Why every piece starts within the limits, no amount becomes negative, and nothing overflows.

part of change

proof fn pieces_are_within(
  source: Grid,
  original: [Int],
  top: Int,
  bottom: Int,
  pieces: [Piece],
  limits: Limits,
) {
  require limits.admits_all(source, original)
  require every piece in pieces { piece.is_between(source, original, top, bottom) }
  claim every piece in pieces { starts_within(piece, limits) }

  prove every piece in pieces { starts_within(piece, limits) } by {
    upper = max(top, source.boundaries[piece.layer])
    lower = min(bottom, source.boundaries[piece.layer + 1])
    bounds_are_kept(source, original, limits.lowest.amount, limits.lowest.thickness, upper, lower)
    bounds_are_kept(
      source,
      original,
      -limits.highest.amount,
      0 - limits.highest.thickness,
      upper,
      lower,
    )
  }
}

// What one layer originally held below a depth.
spec fn held_below(source: Grid, original: [Int], layer: Int, depth: Int) -> Int {
  require original.size == source.layer_count(), 0 <= layer < original.size

  top = max(depth, source.boundaries[layer])
  bottom = source.boundaries[layer + 1]
  if top < bottom { held_between(source, original, top, bottom) } else { 0 }
}

// No piece ends below zero, so each layer has at least what its unchanged pieces started with.
spec fn keeps_all_below(source: Grid, original: [Int], amounts: [i128], depth: Int) -> Bool {
  original.size == source.layer_count()
    and amounts.size == original.size
    and every layer, amount in amounts { amount >= held_below(source, original, layer, depth) }
}

proof fn less_is_below(source: Grid, original: [Int], layer: Int, upper: Int, lower: Int) {
  require original.size == source.layer_count(), 0 <= layer < original.size
  require is_nonnegative(original), upper <= lower
  claim 0
    <= held_below(source, original, layer, lower)
    <= held_below(source, original, layer, upper)
  claim held_below(source, original, layer, upper) <= original[layer]

  top = source.boundaries[layer]
  bottom = source.boundaries[layer + 1]
  from = min(max(upper, top), bottom)
  to = min(max(lower, top), bottom)
  part_fits(source, original, layer, from, to)
  part_fits(source, original, layer, from, bottom)
  part_fits(source, original, layer, to, bottom)
}

proof fn starts_whole(source: Grid, original: [Int], amounts: [i128], depth: Int) {
  require original.size == source.layer_count(), amounts.size == original.size
  require every layer, amount in amounts { amount == original[layer] }
  claim if is_nonnegative(original) { keeps_all_below(source, original, amounts, depth) }

  prove if is_nonnegative(original) {
    every layer, amount in amounts { amount >= held_below(source, original, layer, depth) }
  } by {
    prove every layer, amount in amounts {
      amount >= held_below(source, original, layer, depth)
    } by {
      less_is_below(source, original, layer, depth, depth)
    }
  }
}

proof fn ends_nonnegative(source: Grid, original: [Int], amounts: [i128], depth: Int) {
  claim if is_nonnegative(original) and keeps_all_below(source, original, amounts, depth) {
    every amount in amounts { amount >= 0 }
  }

  if is_nonnegative(original) and keeps_all_below(source, original, amounts, depth) {
    prove every layer in 0..amounts.size { amounts[layer] >= 0 } by {
      less_is_below(source, original, layer, depth, depth)
    }
  }
}

proof fn only_overlap_counts(source: Grid, original: [Int], upper: Int, lower: Int) {
  require original.size == source.layer_count(), upper < lower

  top = max(upper, source.top())
  bottom = min(lower, source.bottom())
  claim held_between(source, original, upper, lower)
    == if top < bottom { held_between(source, original, top, bottom) } else { 0 }
}

// A change may be huge if its layer has many pieces, but only two such layers reach a source layer:
// one across its top, and one across its bottom.
spec fn largest_share(source: Grid, layer: Int, top: Int, bottom: Int) -> Int {
  require 0 <= layer < source.layer_count()

  crosses = top < source.boundaries[layer] < bottom or top < source.boundaries[layer + 1] < bottom
  if crosses { max_change } else { 2 * max_amount }
}

// Takes the depth that the changes have reached, and how many there have been.
spec fn are_bounded(source: Grid, amounts: [i128], depth: Int, count: Int) -> Bool {
  amounts.size == source.layer_count() and every layer, amount in amounts {
    size_of(amount)
      <= (count + 1) * 2 * max_amount
        + (if source.boundaries[layer] < depth { max_change } else { 0 })
        + (if source.boundaries[layer + 1] < depth { max_change } else { 0 })
  }
}

proof fn change_is_bounded(source: Grid, original: [Int], top: Int, bottom: Int, pieces: [Piece]) {
  require original.size == source.layer_count(), top < bottom, pieces.size <= max_layers
  require every amount in original { fits_in_int(amount) }
  claim size_of(pieces.sum(piece => piece.start)) <= max_total
  claim every layer in 0..original.size {
    if source.boundaries[layer] <= top and bottom <= source.boundaries[layer + 1] {
      fits_in_int(held_between(source, original, top, bottom))
    }
  }

  sum_bounds(pieces, piece => piece.start, Int.min_value(), Int.max_value())
  prove every layer in 0..original.size {
    if source.boundaries[layer] <= top and bottom <= source.boundaries[layer + 1] {
      fits_in_int(held_between(source, original, top, bottom))
    }
  } by {
    if source.boundaries[layer] <= top and bottom <= source.boundaries[layer + 1] {
      part_fits(source, original, layer, top, bottom)
    }
  }
}

// Each boundary within a target layer adds a piece to it, so these limit what all the changes
// total.
spec fn boundaries_above(source: Grid, depth: Int) -> Int {
  claim 0 <= result <= source.boundaries.size
  claim every at, boundary in source.boundaries { (boundary < depth) == (at < result) }

  source.boundaries.find_where(boundary => boundary >= depth) else source.boundaries.size
}

proof fn more_are_above(source: Grid, upper: Int, lower: Int) {
  require upper < lower

  top = max(upper, source.top())
  bottom = min(lower, source.bottom())
  claim boundaries_above(source, upper) <= boundaries_above(source, lower)
  claim boundaries_above(source, upper) <= boundaries_above(source, top)
  claim boundaries_above(source, bottom) <= boundaries_above(source, lower)
}
