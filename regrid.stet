// Moves integer amounts from one grid of layers to another, without losing a unit.
//
//     plan = Plan(Grid([0, 10, 20, 30]), Grid([0, 15, 30]))
//     expect plan.convert([100, 200, 300]).amounts == [188, 412]

pub module

import ./grid
import ./overlap { Overlap }
import ./report { report_of }
import ./slope { Limiter, flat }

pub type Grid = grid.Grid
pub type GridError = grid.GridError
pub type Report = report.Report
pub type Gap = report.Gap
pub type Depths = report.Depths

pub data Converted { amounts: List<Int>, report: Report }

pub type ConvertError =
  | wrong_size(Int, Int)  // The number of layers, and the number of amounts that were given.
  | overflow(Int)         // The amount for this layer of the target doesn't fit in an Int.

ConvertError is Shown {
  fn text(self) -> Text {
    match self {
      :wrong_size(layers, given) =>
        "the grid has {layers.with_noun("layer", "layers")}, but the profile has {given}"
      :overflow(layer) => "the amount for layer {layer} of the target doesn't fit in 64 bits"
    }
  }
}

// The part of a conversion that depends only on the two grids, including all of its divisions.
pub type Plan {
  pub readonly source: Grid,
  pub readonly target: Grid,
  cuts: List<Cut>,
  limiters: List<Limiter>,
}
  claim @cuts.size == @target.boundaries.size
  claim every at, cut in @cuts { cut.is_at(@target.boundaries[at], @source.boundaries) }

// Where one of the target's boundaries falls in the source.
type Cut {
  // How many of the source's layers are wholly above it.
  layers_above: Size,

  // The part of the next layer that's above it, if it divides that layer.
  overlap: Overlap? = none,

  // An index into the plan's limiters. Only the first cut through a layer has one, and later cuts
  // reuse its slope. The top and bottom layers have none: with a neighbor on only one side, any
  // slope would make a new extreme.
  limiter: Size? = none,
}

// Whether this cut is where a depth falls among the source's boundaries.
spec fn Cut.is_at(self, depth: Int, boundaries: [Int]) -> Bool {
  last = boundaries.size - 1
  @layers_above <= last
    and (@layers_above == 0 or boundaries[@layers_above] <= depth)
    and (@layers_above == last or depth < boundaries[@layers_above + 1])
    and (@overlap is not none) == (@layers_above < last and boundaries[@layers_above] < depth)
}

pub fn Plan.new(take source: Grid, take target: Grid) -> Plan {
  claim identical(result.source, old source) and identical(result.target, old target)

  var cuts = List<Cut>(), limiters = List<Limiter>(), layer = 0, last_fitted = 0
  cuts.reserve(target.boundaries.size)
  for depth in target.boundaries {
    while layer < source.layer_count() and source.boundaries[layer + 1] <= depth { layer += 1 }

    var cut = Cut { layers_above: layer }
    if source.boundaries[layer] < depth < source.bottom() {
      offset = u64(i128(depth) - source.boundaries[layer])
      cut.overlap = Overlap(offset, source.thickness(layer))
      if last_fitted < layer < source.layer_count() - 1 {
        cut.limiter = limiters.size
        limiters.push(limiter_for(source, layer))
        last_fitted = layer
      }
    }

    cuts.push(cut)
  }

  Plan { source, target, cuts, limiters }
}

fn limiter_for(source: Grid, layer: Int) -> Limiter {
  Limiter(source.thickness(layer - 1), source.thickness(layer), source.thickness(layer + 1))
}

// Takes the amount in each of the source's layers, and returns those in the target's.
pub fn Plan.convert(self, amounts: [Int]) -> Converted fails ConvertError {
  claim if succeeds { @conserves(amounts, result.amounts, result.report) }
  claim if succeeds { result.report.names_gaps(@source, @target) }
  claim if @source.boundaries == @target.boundaries and amounts.size == @source.layer_count() {
    succeeds and result.amounts == amounts
  }

  var converted = List.filled(@target.layer_count(), 0)
  report = @convert_into(amounts, edit converted)
  Converted { amounts: converted, report }
}

// Like convert, but writes to `out`, which has a place for each of the target's layers. An overflow
// leaves it partly written.
pub fn Plan.convert_into(self, amounts: [Int], edit out: [Int]) -> Report fails ConvertError {
  require out.size == @target.layer_count()
  claim if succeeds { @conserves(amounts, out, result) }
  claim if succeeds { result.names_gaps(@source, @target) }
  claim if @source.boundaries == @target.boundaries and amounts.size == @source.layer_count() {
    succeeds and out == amounts
  }

  claim never allocates

  if amounts.size != @source.layer_count() { fail :wrong_size(@source.layer_count(), amounts.size) }

  spec is_identical = @source.boundaries == @target.boundaries
  prove if is_identical {
    every at, cut in @cuts { cut.layers_above == at and cut.overlap is none }
  }

  prove every at in 1..@cuts.size { @cuts[at - 1].layers_above <= @cuts[at].layers_above }

  // Each layer gets the difference between two rounded totals, so the roundings cancel out.
  // `passed` is the total of the source's first `layer` layers. `above` is the total down to the
  // first cut, and `previous` is the total down to the latest.
  var layer = 0, passed: i128 = 0, fitted = flat
  var above: i128 = 0, previous: i128 = 0
  for at, cut in @cuts {
    invariant layer == if at == 0 { 0 } else { @cuts[at - 1].layers_above }
    invariant passed == amounts[..layer].sum()
    invariant if at > 0 { above + out[..at - 1].sum() == previous }
    invariant if at > 0 and @cuts[0].layers_above == 0 and @cuts[0].overlap is none { above == 0 }
    invariant if at > 0 and @cuts[at - 1].overlap is none { previous == passed }
    invariant if is_identical and at > 0 { out[..at - 1] == amounts[..at - 1] }

    while layer < cut.layers_above {
      invariant layer <= cut.layers_above and passed == amounts[..layer].sum()

      passed += amounts[layer]
      layer += 1
      fitted = flat
    }

    if cut.limiter is some(index) {
      fitted = @limiters[index].fit(amounts[layer - 1], amounts[layer], amounts[layer + 1])
    }

    var total = passed
    if cut.overlap is some(part) { total += part.share(amounts[layer], fitted) }

    if at == 0 {
      above = total
    } else {
      out[at - 1] = Int.of(total - previous) else fail :overflow(at - 1)
    }

    previous = total
  }

  for rest in layer..amounts.size {
    invariant passed == amounts[..rest].sum()

    passed += amounts[rest]
  }

  report_of(@source, @target, above, passed - previous)
}

// Every unit is either in the target or in the report, and between grids that cover the same depths
// they're all in the target.
pub spec fn Plan.conserves(self, before: [Int], after: [Int], report: Report) -> Bool {
  after.size == @target.layer_count()
    and after.sum() + amount_in(report.above) + amount_in(report.below) == before.sum()
    and if @source.top() == @target.top() and @source.bottom() == @target.bottom() {
      after.sum() == before.sum()
    }
}

spec fn amount_in(gap: Gap?) -> Int {
  if gap is some(:left_out(_, amount)) { amount } else { 0 }
}
