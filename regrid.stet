// Moves integer amounts from one grid of layers to another, without losing a unit.
//
//     plan = Plan(Grid([0, 10, 20, 30]), Grid([0, 15, 30]))
//     expect plan.convert([100, 200, 300]).amounts == [188, 412]
//
// The spec functions that its claims name are in claims/, and README.md says what they add up to.

pub module

part claims/convert, claims/bring_back, proofs/regrid

import ./bounds { max_left_out }
import ./change { are_unplaced, is_untouched, share_a_layer }
import ./cover { are_left_out }
import ./grid
import ./laws/totals {
  exact_amounts_are_nonnegative, is_nonnegative, total_at_boundary, totals_never_fall,
}
import ./model { exact_amount, fits_in_int, is_exact, size_of, sum_is_bounded, total_down_to }
import ./narrow/plan { NarrowPlan }
import ./pass { Outside }
import ./pieces { amount_between }
import ./report { amount_in, report_back, report_of }
import ./wide { WidePlan }

pub type Grid = grid.Grid
pub type GridError = grid.GridError
pub type ConvertError = pass.ConvertError
pub type Report = report.Report
pub type HeldReport = report.HeldReport
pub type Unplaced = report.Unplaced
pub type Gap = report.Gap
pub type Depths = report.Depths

pub data Converted { amounts: List<Int>, report: Report }
pub data BroughtBack { amounts: List<Int>, report: HeldReport }

pub type BringBackError =
  | wrong_size(Int, Int)       // The number of layers, and the number of amounts that were given.
  | wrong_held_size(Int, Int)  // The same, for the list of what's held.
  | overflow(Int)              // The new amount for this layer of the source doesn't fit in an Int.

BringBackError is Shown {
  fn text(self) -> Text {
    match self {
      :wrong_size(layers, given) => "{ConvertError.wrong_size(layers, given)}"
      :wrong_held_size(layers, given) => {
        counted = layers.with_noun("layer", "layers")
        "the grid has {counted}, but the list of what's held has {given}"
      }
      :overflow(layer) => "the amount for layer {layer} of the source doesn't fit in 64 bits"
    }
  }
}

// The part of a conversion that depends only on the two grids.
pub type Plan { pub readonly source: Grid, pub readonly target: Grid, method: Method }
  claim match @method {
    :identical => @source.boundaries == @target.boundaries
    :narrow(narrow) => @source.boundaries != @target.boundaries and narrow.fits(@source, @target)
    :wide(wide) => @source.boundaries != @target.boundaries and wide.fits(@source, @target)
  }

  // `fits` can't say what a narrow plan's floats should be, but they were made for these grids.
  claim if @method is :narrow(narrow) {
    NarrowPlan.of(@source, @target) is some(made) and identical(narrow, made)
  }

type Method = identical | narrow(NarrowPlan) | wide(WidePlan)

pub fn Plan.new(take source: Grid, take target: Grid) -> Plan {
  claim identical(result.source, old source) and identical(result.target, old target)
  claim never panics
  claim terminates

  method: Method = if source.boundaries == target.boundaries {
    :identical
  } else if NarrowPlan.of(source, target) is some(narrow) {
    :narrow(narrow)
  } else {
    :wide(WidePlan(source, target))
  }

  Plan { source, target, method }
}

// Takes the amount in each of the source's layers, and returns those in the target's.
pub fn Plan.convert(self, amounts: [Int]) -> Converted fails ConvertError {
  claim if succeeds { @conserves(amounts, result.amounts, result.report) }
  claim if succeeds { @is_reported(amounts, result.amounts, result.report) }
  claim if succeeds { keeps_sign(amounts, result.amounts, result.report) }
  claim if succeeds and @method is not :narrow(_) {
    is_exact(@source, @target, amounts, result.amounts)
  }

  tested claim if succeeds { is_exact(@source, @target, amounts, result.amounts) }
  claim if fails error { @is_right_refusal(amounts, error) }
  claim if @source.boundaries == @target.boundaries and amounts.size == @source.layer_count() {
    succeeds and result.amounts == amounts
  }

  claim never panics
  claim terminates

  var converted = List.filled(@target.layer_count(), 0)
  report = @convert_into(amounts, edit converted)
  Converted { amounts: converted, report }
}

// Like convert, but writes to `out`, which has a place for each of the target's layers. An overflow
// leaves it partly written.
pub fn Plan.convert_into(self, amounts: [Int], edit out: [Int]) -> Report fails ConvertError {
  require out.size == @target.layer_count()
  claim if succeeds { @conserves(amounts, out, result) }
  claim if succeeds { @is_reported(amounts, out, result) }
  claim if succeeds { keeps_sign(amounts, out, result) }
  claim if succeeds and @method is not :narrow(_) { is_exact(@source, @target, amounts, out) }
  claim if fails error { @is_right_refusal(amounts, error) }
  claim if amounts.size != @source.layer_count() { fails :wrong_size(_, _) and out == old out }
  claim if @source.boundaries == @target.boundaries and amounts.size == @source.layer_count() {
    succeeds and out == amounts
  }

  claim never panics
  claim terminates
  claim never allocates

  if amounts.size != @source.layer_count() { fail :wrong_size(@source.layer_count(), amounts.size) }

  proof signs_are_kept(@source, @target, amounts)
  outside = match @method {
    :identical => {
      out.copy_from(amounts)
      proof copy_is_exact(@source, amounts)
      Outside { above: 0, below: 0 }
    }

    :narrow(narrow) => narrow.convert(@source, @target, amounts, edit out)
    :wide(wide) => wide.convert(@source, @target, amounts, edit out)
  }

  // So the two amounts that were left out add up to an i128.
  proof sum_is_bounded(amounts)
  proof sum_is_bounded(out)
  report_of(@source, @target, outside.above, outside.below)
}

// Takes the source's original amounts, and the target's after a model has revised them. Returns new
// amounts for the source, which differ from the original by just the model's change.
pub fn Plan.bring_back(self, original: [Int], revised: [Int]) -> Converted fails BringBackError {
  claim if succeeds { @keeps_untouched(original, revised, result.amounts) }
  claim if is_exact(@source, @target, original, revised) { succeeds and result.amounts == original }
  claim if succeeds {
    @conserves_change(original, revised, result.amounts, result.report)
  }

  claim if succeeds { @reports_change(original, revised, result.report) }
  claim if succeeds and is_nonnegative(revised) {
    keeps_sign(original, result.amounts, result.report)
  }

  claim if fails error { @is_right_refusal_back(original, revised, error) }
  claim never panics
  claim terminates

  back = @bring_back_holding(original, revised, List.filled(@source.layer_count(), false))
  Converted { amounts: back.amounts, report: back.report.gaps }
}

// Like bring_back, but each of the source's layers that's `held` comes back as it was. A change
// that the others have no room for is left out, and is in the report.
pub fn Plan.bring_back_holding(self, original: [Int], revised: [Int], held: [Bool]) -> BroughtBack
    fails BringBackError {
  claim if succeeds { keeps_held(original, held, result.amounts) }
  claim if succeeds { @keeps_untouched(original, revised, result.amounts) }
  claim if is_exact(@source, @target, original, revised) and held.size == original.size {
    succeeds and result.amounts == original and result.report.unplaced.is_empty()
  }

  claim if succeeds {
    @conserves_held_change(original, revised, result.amounts, result.report)
  }

  claim if succeeds { @reports_change(original, revised, result.report.gaps) }
  claim if succeeds {
    are_unplaced(@source, @target, original, revised, held, result.report.unplaced)
  }

  claim if succeeds and not held.has(true) { result.report.unplaced.is_empty() }
  claim if succeeds and is_nonnegative(revised) {
    keeps_sign(original, result.amounts, result.report.gaps)
  }

  // The amounts are the ones that change.apply works out. No model says what those should be.
  claim if succeeds {
    applied = change.apply(@source, @target, original, revised, held).amounts
    every layer, amount in result.amounts { amount == applied[layer] }
  }

  claim if fails error { @is_right_refusal_holding(original, revised, held, error) }
  claim never panics
  claim terminates

  if original.size != @source.layer_count() {
    fail :wrong_size(@source.layer_count(), original.size)
  }

  if revised.size != @target.layer_count() { fail :wrong_size(@target.layer_count(), revised.size) }
  if held.size != @source.layer_count() { fail :wrong_held_size(@source.layer_count(), held.size) }

  changed = change.apply(@source, @target, original, revised, held)
  var amounts = List<Int>()
  for layer, amount in changed.amounts {
    invariant amounts.size == layer and every i in 0..layer { amounts[i] == changed.amounts[i] }

    amounts.push(Int.of(amount) else fail :overflow(layer))
  }

  prove if changed.unplaced.size > 0 { held.has(true) } by { prove changed.unplaced[0].amount != 0 }
  gaps = report_back(@source, @target, changed.above, changed.below)
  BroughtBack { amounts, report: HeldReport { gaps, unplaced: changed.unplaced } }
}
