// The terms of the claims on convert and convert_into.

part of regrid

// Every unit is either in the target or in the report, and between grids that cover the same depths
// they're all in the target.
pub spec fn Plan.conserves(self, before: [Int], after: [Int], report: Report) -> Bool {
  after.size == @target.layer_count()
    and after.sum() + amount_in(report.above) + amount_in(report.below) == before.sum()
    and if @source.top() == @target.top() and @source.bottom() == @target.bottom() {
      after.sum() == before.sum()
    }
}

// The report names the right depths, each gap has just what the source had there, and its methods
// tell a caller the truth.
pub spec fn Plan.is_reported(self, before: [Int], after: [Int], report: Report) -> Bool {
  before.size == @source.layer_count()
    and report.names_gaps(@source, @target)
    and report.has_ends_of(@source, @target)
    and amount_in(report.above) == total_down_to(@source, before, @target.top())
    and amount_in(report.below) == before.sum() - total_down_to(@source, before, @target.bottom())
    and report.is_covered()
      == (@source.top() == @target.top() and @source.bottom() == @target.bottom())
    and report.left_out() returns _
    and report.left_out() == before.sum() - after.sum()
}

pub spec fn keeps_sign(before: [Int], after: [Int], report: Report) -> Bool {
  if is_nonnegative(before) {
    is_nonnegative(after) and amount_in(report.above) >= 0 and amount_in(report.below) >= 0
  }
}

// A profile is only refused if it has the wrong size, or no Int could hold a layer's exact amount.
pub spec fn Plan.is_right_refusal(self, amounts: [Int], error: ConvertError) -> Bool {
  match error {
    :wrong_size(layers, given) =>
      layers == @source.layer_count() and given == amounts.size and given != layers
    :overflow(_) => error.is_first_overflow(@source, @target, amounts)
  }
}
