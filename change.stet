// Brings a change that was made on the target grid back to the source's layers.

part proofs/change, proofs/holding

import ./bounds { max_amount, max_change, max_layers, max_running_amount, max_total, max_unplaced }
import ./cover {
  Covered, are_left_out, covered_depths, exact_goal, is_only_filled, left_out, parts_of,
}
import ./grid { Grid }
import ./laws/range { bounds_are_kept }
import ./laws/totals { is_nonnegative, part_fits }
import ./limits { Limits, limits_of }
import ./model { exact_amount, fits_in_int, is_part_of, size_of }
import ./pieces { Piece, held_between, pieces_between }
import ./placing { can_share, shares_of_change, starts_within }
import ./report { Unplaced }

// The source's new amounts, what's left out above and below it, and the changes that had no room.
// The amounts are wide, since a gain in one of a layer's pieces may be undone in the next.
pub data Changed { amounts: List<i128>, above: i128, below: i128, unplaced: List<Unplaced> }

// Every one of the target's layers that overlaps this layer of the source is as it was converted,
// or has only had the part beyond the source filled.
pub spec fn is_untouched(
  source: Grid,
  target: Grid,
  original: [Int],
  revised: [Int],
  layer: Int,
) -> Bool {
  require original.size == source.layer_count(), revised.size <= target.layer_count()
  require 0 <= layer < original.size

  every at, amount in revised {
    if overlaps(source, layer, target.boundaries[at], target.boundaries[at + 1]) {
      converted = exact_amount(source, target, original, at)
      amount == converted or is_only_filled(source, target, at, converted, amount)
    }
  }
}

spec fn overlaps(grid: Grid, layer: Int, top: Int, bottom: Int) -> Bool {
  require 0 <= layer < grid.layer_count()

  top < grid.boundaries[layer + 1] and grid.boundaries[layer] < bottom
}

// Some layer that's held is at least partly between these depths.
spec fn holds_any(source: Grid, held: [Bool], top: Int, bottom: Int) -> Bool {
  require held.size == source.layer_count()

  any layer in 0..held.size { held[layer] and overlaps(source, layer, top, bottom) }
}

// Some layer of the target overlaps both of these layers of the source.
pub spec fn share_a_layer(source: Grid, target: Grid, one: Int, other: Int) -> Bool {
  require 0 <= one < source.layer_count(), 0 <= other < source.layer_count()

  any at in 0..target.layer_count() {
    (top, bottom) = (target.boundaries[at], target.boundaries[at + 1])
    overlaps(source, one, top, bottom) and overlaps(source, other, top, bottom)
  }
}

// Each is some or all of the change in one target layer, which overlaps a held layer. They're in
// order.
pub spec fn are_unplaced(
  source: Grid,
  target: Grid,
  original: [Int],
  revised: [Int],
  held: [Bool],
  unplaced: [Unplaced],
) -> Bool {
  require original.size == source.layer_count(), revised.size <= target.layer_count()
  require held.size == original.size

  every at, part in unplaced {
    part.layer < revised.size
      and (at == 0 or unplaced[at - 1].layer < part.layer)
      and part.amount != 0
      and is_part_of(
        part.amount,
        revised[part.layer] - exact_amount(source, target, original, part.layer),
      )
      and holds_any(source, held, target.boundaries[part.layer], target.boundaries[part.layer + 1])
  }
}

// Adds each target layer's change to the layers that its pieces are part of, unless they're held.
pub fn apply(source: Grid, target: Grid, original: [Int], revised: [Int], held: [Bool]) -> Changed {
  require original.size == source.layer_count(), revised.size == target.layer_count()
  require held.size == original.size
  claim result.amounts.size == original.size
  claim every layer, amount in result.amounts {
    if held[layer] or is_untouched(source, target, original, revised, layer) {
      amount == original[layer]
    }
  }

  claim result.amounts.sum()
      + result.above
      + result.below
      + result.unplaced.sum(part => part.amount)
    == original.sum()
      + revised.sum()
      - held_between(source, original, target.top(), target.bottom())
  claim if is_nonnegative(original) and is_nonnegative(revised) {
    result.amounts.all(amount => amount >= 0) and result.above >= 0 and result.below >= 0
  }

  claim every i, amount in result.amounts {
    range = limits_of(source, target, original, revised)
    amount
      == original[i] + shares_above(source, target, original, revised, held, range, revised.size, i)
  }

  claim are_left_out(source, target, original, revised, result.above, result.below)
  claim are_unplaced(source, target, original, revised, held, result.unplaced)
  claim result.unplaced.sum(part => size_of(part.amount)) <= max_unplaced
  claim target.top() < source.top() or result.above == 0
  claim target.bottom() > source.bottom() or result.below == 0
  claim size_of(result.above) + size_of(result.below) <= max_total
  claim never panics
  claim terminates

  spec has_no_negative = is_nonnegative(original) and is_nonnegative(revised)
  limits = limits_of(source, target, original, revised)
  var amounts = original.map(amount => i128(amount)), above: i128 = 0, below: i128 = 0
  var unplaced = List<Unplaced>()
  proof starts_whole(source, original, amounts, target.top())
  for layer, amount in revised {
    spec reached = target.boundaries[layer]

    invariant amounts.size == original.size and are_bounded(source, amounts, reached, layer)

    // A layer is only ever touched by a change that overlaps it.
    invariant every i in 0..original.size {
      if is_untouched(source, target, original, revised[..layer], i) { amounts[i] == original[i] }
    }

    invariant are_unplaced(source, target, original, revised[..layer], held, unplaced)
    invariant unplaced.sum(part => size_of(part.amount))
      <= (2 * layer + boundaries_above(source, reached)) * max_amount

    invariant amounts.sum() + above + below + unplaced.sum(part => part.amount)
      == original.sum()
        + revised[..layer].sum()
        - held_between(source, original, target.top(), reached)
    invariant if has_no_negative {
      keeps_all_below(source, original, amounts, reached) and above >= 0 and below >= 0
    }

    invariant left_out(source, target, original, revised, layer) == (above, below)
    invariant size_of(above) + size_of(below) <= layer * max_amount

    proof only_overlap_counts(source, original, reached, target.boundaries[layer + 1])
    proof more_are_above(source, reached, target.boundaries[layer + 1])
    parts = parts_of(source, target, original, layer, amount)
    above += parts.above
    below += parts.below
    if parts.covered is some(covered) {
      rest = add_change(source, original, held, covered, limits, edit amounts)
      if rest != 0 { unplaced.push(Unplaced { layer, amount: rest }) }
    }
  }

  proof ends_nonnegative(source, original, amounts, target.bottom())
  Changed { amounts, above, below, unplaced }
}

// Adds the change in one target layer. Returns the part that its pieces have no room for.
fn add_change(
  source: Grid,
  original: [Int],
  held: [Bool],
  covered: Covered,
  limits: Limits,
  edit amounts: [i128],
) -> i128 {
  require original.size == source.layer_count(), amounts.size == original.size
  require held.size == original.size
  require source.top() <= covered.top, covered.bottom <= source.bottom()

  spec top = covered.top
  spec bottom = covered.bottom
  spec goal = covered.goal
  proved require limits.admits_all(source, original) and limits.admits(goal, bottom - top)
  proved require every amount in amounts { size_of(amount) <= max_running_amount }

  spec change = goal - held_between(source, original, top, bottom)
  claim amounts.sum() + result == (old amounts).sum() + change
  claim is_part_of(result, change) and (result == 0 or holds_any(source, held, top, bottom))
  claim size_of(change)
    <= (2 + boundaries_above(source, bottom) - boundaries_above(source, top)) * max_amount
  claim every i, amount in amounts { not held[i] or amount == (old amounts)[i] }
  claim every i, amount in amounts {
    amount == (old amounts)[i] + share_between(source, original, held, top, bottom, goal, limits, i)
  }

  claim every i, amount in amounts {
    size_of(amount - (old amounts)[i])
      <= if overlaps(source, i, top, bottom) { size_of(change) } else { 0 }
  }

  claim every i, amount in amounts {
    size_of(amount - (old amounts)[i]) <= largest_share(source, i, top, bottom)
  }

  claim if is_nonnegative(original)
      and limits.lowest.amount >= 0
      and keeps_all_below(source, original, old amounts, top) {
    keeps_all_below(source, original, amounts, bottom)
  }

  pieces = pieces_between(source, original, covered.top, covered.bottom)
  proof pieces_are_within(source, original, top, bottom, pieces, limits)
  first = pieces[0].layer
  (shares, rest) = shares_of_change(pieces, held[first..first + pieces.size], covered.goal, limits)
  proof change_is_bounded(source, original, top, bottom, pieces)
  proof sum_bounds(pieces, piece => piece.start, Int.min_value(), Int.max_value())
  prove pieces.size <= 1 + boundaries_above(source, bottom) - boundaries_above(source, top)
  for at, share in shares {
    invariant amounts.sum() == (old amounts).sum() + shares[..at].sum()
    invariant every i, amount in amounts {
      amount
        == (old amounts)[i]
          + if 0 <= i - pieces[0].layer < at { shares[i - pieces[0].layer] } else { 0 }
    }

    amounts[pieces[at].layer] += share
  }

  prove if is_nonnegative(original)
      and limits.lowest.amount >= 0
      and keeps_all_below(source, original, old amounts, top) {
    every i, amount in amounts { amount >= held_below(source, original, i, bottom) }
  } by {
    prove every i, amount in amounts { amount >= held_below(source, original, i, bottom) } by {
      less_is_below(source, original, i, top, bottom)
      prove (old amounts)[i] >= held_below(source, original, i, top)
      spec at = i - pieces[0].layer
      if 0 <= at < pieces.size {
        prove pieces[at].layer == i and pieces[at].is_between(source, original, top, bottom)
        prove held_below(source, original, i, top)
          == pieces[at].start + held_below(source, original, i, bottom)
        prove pieces[at].start + shares[at] >= 0
      }
    }
  }

  rest
}
