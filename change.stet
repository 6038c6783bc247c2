// Brings a change that was made on the target grid back to the source's layers.

part claims/change, proofs/change, proofs/holding

import ./bounds { max_amount, max_change, max_layers, max_running_amount, max_total, max_unplaced }
import ./cover {
  Covered, are_left_out, covered_depths, exact_goal, is_only_filled, left_out, parts_of,
}
import ./grid { Grid }
import ./laws/range { bounds_are_kept }
import ./laws/totals { is_nonnegative, part_fits }
import ./limits { Limits, limits_of }
import ./model { exact_amount, fits_in_int, is_part_of, size_of }
import ./pieces { Piece, amount_between, pieces_between }
import ./placing { can_share, shares_of_change, starts_within }
import ./report { Unplaced }

// The source's new amounts, what's left out above and below it, and the changes that had no room.
// The amounts are i128s, since a gain in one of a layer's pieces may be undone in the next.
pub data Changed { amounts: List<i128>, above: i128, below: i128, unplaced: List<Unplaced> }

// Adds each target layer's change to the layers that its pieces are part of, unless they're held.
pub fn apply(source: Grid, target: Grid, original: [Int], revised: [Int], held: [Bool]) -> Changed {
  require original.size == source.layer_count(), revised.size == target.layer_count()
  require held.size == original.size
  claim result.amounts.size == original.size
  claim result.keeps_layers(source, target, original, revised, held)
  claim result.conserves(source, target, original, revised)
  claim if is_nonnegative(original) and is_nonnegative(revised) { result.has_no_negative() }
  claim are_left_out(source, target, original, revised, result.above, result.below)
  claim are_unplaced(source, target, original, revised, held, result.unplaced)
  claim result.suits_report(source, target)

  spec range = limits_of(source, target, original, revised)
  claim result.has_shares(source, target, original, revised, held, range, revised.size)
  claim never panics
  claim terminates

  limits = limits_of(source, target, original, revised)
  amounts = original.map(amount => i128(amount))
  proof starts_whole(source, original, amounts, target.top())
  var changed = Changed { amounts, above: 0, below: 0, unplaced: [] }
  for layer, amount in revised {
    invariant changed.is_bounded(source, target, layer)
    invariant changed.is_partway(source, target, original, revised, held, layer)
    invariant changed.has_shares(source, target, original, revised, held, limits, layer)

    proof only_covered_counts(source, target, original, layer)
    parts = parts_of(source, target, original, layer, amount)
    changed.above += parts.above
    changed.below += parts.below
    if parts.covered is some(covered) {
      rest = add_change(source, original, held, covered, limits, edit changed.amounts)
      if rest != 0 { changed.unplaced.push(Unplaced { layer, amount: rest }) }
    }
  }

  proof ends_nonnegative(source, original, changed.amounts, target.bottom())
  changed
}

// Adds the change in one target layer. Returns the part that its pieces have no room for.
fn add_change(
  source: Grid,
  original: [Int],
  held: [Bool],
  covered: Covered,
  limits: Limits,
  edit amounts: [i128],
) -> i128 {
  require original.size == source.layer_count(), amounts.size == original.size
  require held.size == original.size
  require source.top() <= covered.top, covered.bottom <= source.bottom()
  proved require can_add(source, original, covered, limits, amounts)
  claim is_added(source, original, held, covered, limits, old amounts, amounts, result)

  pieces = pieces_between(source, original, covered.top, covered.bottom)
  proof {
    pieces_are_in_order(source, original, held, covered, pieces)
    pieces_are_within(source, original, covered.top, covered.bottom, pieces, limits)
    change_is_bounded(source, original, covered.top, covered.bottom, pieces)
  }

  (first, end) = (pieces[0].layer, pieces[0].layer + pieces.size)
  (shares, rest) = shares_of_change(pieces, held[first..end], covered.goal, limits)
  for at, share in shares {
    invariant has_added(shares[..at], first, old amounts, amounts)

    amounts[first + at] += share
  }

  proof shares_keep_all_below(source, original, covered, pieces, shares, old amounts, amounts)
  rest
}
