// The terms of the claims on bring_back and bring_back_holding, and two claims that compare calls.

part of regrid

// A source layer that overlaps no changed target layer comes back as it was. Filling the depths
// beyond the source, with water that's no saltier, doesn't count as a change.
pub spec fn Plan.keeps_untouched(self, original: [Int], revised: [Int], after: [Int]) -> Bool {
  original.size == @source.layer_count()
    and revised.size == @target.layer_count()
    and after.size == original.size
    and every layer, amount in after {
      if is_untouched(@source, @target, original, revised, layer) { amount == original[layer] }
    }
}

// A held layer comes back as it was.
pub spec fn keeps_held(original: [Int], held: [Bool], after: [Int]) -> Bool {
  held.size == original.size
    and after.size == original.size
    and every layer, amount in after { not held[layer] or amount == original[layer] }
}

// The new total, plus what's left out, is the original total plus all of the changes.
spec fn Plan.adds_up(self, original: [Int], revised: [Int], after: [Int], left_out: Int) -> Bool {
  if original.size != @source.layer_count() { return false }
  changes = revised.sum() - amount_between(@source, original, @target.top(), @target.bottom())
  after.sum() + left_out == original.sum() + changes
}

// The totals add up, with what the report's own method says was left out.
pub spec fn Plan.conserves_change(
  self,
  original: [Int],
  revised: [Int],
  after: [Int],
  report: Report,
) -> Bool {
  report.left_out() returns _ and @adds_up(original, revised, after, report.left_out())
}

// The same, where what's left out includes what's unplaced. Its parts are small enough to add up in
// an i128.
pub spec fn Plan.conserves_held_change(
  self,
  original: [Int],
  revised: [Int],
  after: [Int],
  report: HeldReport,
) -> Bool {
  @adds_up(original, revised, after, report.exact_left_out())
    and report.gaps.left_out() returns _
    and size_of(report.gaps.left_out()) + report.unplaced.sum(part => size_of(part.amount))
      <= max_left_out
}

// The report names the right depths, and leaves out just what's beyond the source.
pub spec fn Plan.reports_change(self, original: [Int], revised: [Int], report: Report) -> Bool {
  report.names_gaps_back(@source, @target)
    and report.has_ends_of(@target, @source)
    and are_left_out(
      @source,
      @target,
      original,
      revised,
      amount_in(report.above),
      amount_in(report.below),
    )
}

// A change is only refused if a profile has the wrong size, or no Int could hold a new amount.
pub spec fn Plan.is_right_refusal_back(
  self,
  original: [Int],
  revised: [Int],
  error: BringBackError,
) -> Bool {
  @is_right_refusal_holding(original, revised, List.filled(@source.layer_count(), false), error)
}

// The list of what's held may have the wrong size too. That's checked last, and is never blamed on
// a profile.
pub spec fn Plan.is_right_refusal_holding(
  self,
  original: [Int],
  revised: [Int],
  held: [Bool],
  error: BringBackError,
) -> Bool {
  (from, to) = (@source.layer_count(), @target.layer_count())
  if original.size != from {
    return error is :wrong_size(layers, given) and layers == from and given == original.size
  }

  if revised.size != to {
    return error is :wrong_size(layers, given) and layers == to and given == revised.size
  }

  if held.size != from {
    return error is :wrong_held_size(layers, given) and layers == from and given == held.size
  }

  amounts = change.apply(@source, @target, original, revised, held).amounts
  error is :overflow(layer) and amounts.find_where(amount => not fits_in_int(amount)) == layer
}

// With no layer held, the answer is bring_back's.
pub proof fn Plan.holding_none_is_usual(self, original: [Int], revised: [Int], held: [Bool]) {
  require held.size == @source.layer_count(), not held.has(true)
  claim if @bring_back(original, revised) returns usual {
    @bring_back_holding(original, revised, held) returns back
      and back.amounts == usual.amounts
      and back.report.gaps == usual.report
      and back.report.unplaced.is_empty()
  }
}

// A layer's new amount only depends on whether those that share a target layer with it are held.
pub proof fn Plan.holding_is_local(
  self,
  original: [Int],
  revised: [Int],
  one: [Bool],
  other: [Bool],
  layer: Int,
) {
  require original.size == @source.layer_count(), revised.size == @target.layer_count()
  require one.size == original.size, other.size == original.size, 0 <= layer < original.size
  require every i in 0..original.size {
    if share_a_layer(@source, @target, i, layer) { one[i] == other[i] }
  }

  claim if @bring_back_holding(original, revised, one) returns a
      and @bring_back_holding(original, revised, other) returns b {
    a.amounts[layer] == b.amounts[layer]
  }

  change.others_are_ignored(@source, @target, original, revised, one, other, layer)
}
