// Says what a call couldn't carry over: the depths that only one of two grids covers, the amounts
// that were left out there, and any change that holding left no room for.

import ./grid { Grid }

pub data Depths { top: Int, bottom: Int }

pub type Gap =
  | left_out(Depths, i128)  // The new amounts' grid lacks these depths, and this much was in them.
  | unfilled(Depths)        // Only a conversion's target has these depths, and they got nothing.
  | kept(Depths)            // Only the source has these depths, so no change came back to them.

// A grid has no holes, so there's at most one gap at each end of the column.
pub data Report { above: Gap?, below: Gap? }

// The report for a conversion. Takes the amounts that the source has above the target's top and
// below its bottom.
pub fn report_of(source: Grid, target: Grid, amount_above: i128, amount_below: i128) -> Report {
  claim result.names_gaps(source, target) and result.has_ends_of(source, target)
  claim amount_in(result.above) == if source.top() < target.top() { amount_above } else { 0 }
  claim amount_in(result.below) == if source.bottom() > target.bottom() { amount_below } else { 0 }

  Report {
    above: overhang_above(source, target).map(overhang => overhang.gap(amount_above)),
    below: overhang_below(source, target).map(overhang => overhang.gap(amount_below)),
  }
}

// The report for a change that's brought back from the target. Takes the amounts that the target
// has above the source's top and below its bottom.
pub fn report_back(source: Grid, target: Grid, amount_above: i128, amount_below: i128) -> Report {
  Report {
    above: overhang_above(source, target).map(overhang => overhang.gap_back(amount_above)),
    below: overhang_below(source, target).map(overhang => overhang.gap_back(amount_below)),
  }
}

// The depths at one end of the column that only one of the grids covers.
type Overhang = source(Depths) | target(Depths)

fn Overhang.gap(self, amount: i128) -> Gap {
  match self {
    :source(depths) => :left_out(depths, amount)
    :target(depths) => :unfilled(depths)
  }
}

fn Overhang.gap_back(self, amount: i128) -> Gap {
  match self {
    :source(depths) => :kept(depths)
    :target(depths) => :left_out(depths, amount)
  }
}

fn overhang_above(source: Grid, target: Grid) -> Overhang? {
  if source.top() < target.top() { return :source(depths_above(source, target)) }
  if target.top() < source.top() { return :target(depths_above(target, source)) }
  none
}

fn overhang_below(source: Grid, target: Grid) -> Overhang? {
  if source.bottom() > target.bottom() { return :source(depths_below(source, target)) }
  if target.bottom() > source.bottom() { return :target(depths_below(target, source)) }
  none
}

fn depths_above(grid: Grid, other: Grid) -> Depths {
  Depths { top: grid.top(), bottom: min(grid.bottom(), other.top()) }
}

fn depths_below(grid: Grid, other: Grid) -> Depths {
  Depths { top: max(grid.top(), other.bottom()), bottom: grid.bottom() }
}

// Whether the two grids cover the same depths.
pub fn Report.is_covered(self) -> Bool { @above is none and @below is none }

// The amount that the new amounts' grid had no place for. That grid is the target in a conversion,
// and the source when a change is brought back. A total of many layers may not fit in an Int.
pub fn Report.left_out(self) -> i128 {
  claim result == amount_in(@above) + amount_in(@below)

  left_out_in(@above) + left_out_in(@below)
}

fn left_out_in(gap: Gap?) -> i128 {
  if gap is some(:left_out(_, amount)) { amount } else { 0 }
}

Gap is Shown {
  fn text(self) -> Text {
    match self {
      :left_out(depths, amount) => "left out {amount} from depths {depths.top} to {depths.bottom}"
      :unfilled(depths) => "had nothing for depths {depths.top} to {depths.bottom}"
      :kept(depths) => "kept depths {depths.top} to {depths.bottom} as they were"
    }
  }
}

Report is Shown {
  fn text(self) -> Text {
    if @is_covered() { return "covered every depth" }
    [@above, @below].filter_map(end => end.map(gap => "{gap}")).join(", and ")
  }
}

// A part of the change in this layer of the target, which its pieces had no room for. A loss is
// negative.
pub data Unplaced { layer: Size, amount: i128 }

// What didn't come back while layers were held. `unplaced` is in order, from the top.
pub data HeldReport { gaps: Report, unplaced: List<Unplaced> }

// Whether there are no gaps, and nothing is unplaced.
pub fn HeldReport.is_complete(self) -> Bool { @gaps.is_covered() and @unplaced.is_empty() }

// All that the source had no place for. An unplaced gain and loss may cancel here.
pub fn HeldReport.left_out(self) -> i128 {
  claim result == @exact_left_out()

  @gaps.left_out() + @unplaced.sum(part => part.amount)
}

pub spec fn HeldReport.exact_left_out(self) -> Int {
  amount_in(@gaps.above) + amount_in(@gaps.below) + @unplaced.sum(part => part.amount)
}

Unplaced is Shown {
  fn text(self) -> Text {
    "had no room for a change of {@amount} in layer {@layer} of the target"
  }
}

HeldReport is Shown {
  fn text(self) -> Text {
    (["{@gaps}"] + @unplaced.map(part => "{part}")).join(", and ")
  }
}

// A depth is reported exactly when one grid covers it and the other doesn't.
pub spec fn Report.names_gaps(self, source: Grid, target: Grid) -> Bool {
  every depth: Int {
    in_source = source.top() <= depth < source.bottom()
    in_target = target.top() <= depth < target.bottom()
    (is_left_out(depth, @above) or is_left_out(depth, @below)) == (in_source and not in_target)
      and (is_unfilled(depth, @above) or is_unfilled(depth, @below))
        == (in_target and not in_source)
  }
}

// When a change is brought back, no depth is emptied. Those that only the source covers are kept,
// and those that only the target covers are left out.
pub spec fn Report.names_gaps_back(self, source: Grid, target: Grid) -> Bool {
  every depth: Int {
    in_source = source.top() <= depth < source.bottom()
    in_target = target.top() <= depth < target.bottom()
    not (is_unfilled(depth, @above) or is_unfilled(depth, @below))
      and (is_kept(depth, @above) or is_kept(depth, @below)) == (in_source and not in_target)
      and (is_left_out(depth, @above) or is_left_out(depth, @below))
        == (in_target and not in_source)
  }
}

spec fn is_left_out(depth: Int, gap: Gap?) -> Bool {
  gap is some(:left_out(depths, _)) and depths.top <= depth < depths.bottom
}

spec fn is_unfilled(depth: Int, gap: Gap?) -> Bool {
  gap is some(:unfilled(depths)) and depths.top <= depth < depths.bottom
}

spec fn is_kept(depth: Int, gap: Gap?) -> Bool {
  gap is some(:kept(depths)) and depths.top <= depth < depths.bottom
}

pub spec fn amount_in(gap: Gap?) -> Int {
  if gap is some(:left_out(_, amount)) { amount } else { 0 }
}

// There's a gap wherever the two grids' ends differ, and it reaches that end of the column.
pub spec fn Report.has_ends_of(self, source: Grid, target: Grid) -> Bool {
  (@above is none) == (source.top() == target.top())
    and (@below is none) == (source.bottom() == target.bottom())
    and (@above is not some(gap) or depths_of(gap).top == min(source.top(), target.top()))
    and (@below is not some(gap) or depths_of(gap).bottom == max(source.bottom(), target.bottom()))
}

spec fn depths_of(gap: Gap) -> Depths {
  match gap {
    :left_out(depths, _) | :unfilled(depths) | :kept(depths) => depths
  }
}
