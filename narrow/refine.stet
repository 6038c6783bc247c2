// Converts to a finer grid. It fits eight of the source's layers at a time, and then each of the
// target's boundaries among them picks out its own layer's slope.

import ../grid { is_increasing }
import ../model { size_of }
import ./exact { Arithmetic, Fitted, Limiters, Overlaps, max_product }
import ./row { Lanes, floats, load, minus, pick, repeats, search, slide }
import ./stream { Batch, Differences, Span, Sums, Written, follow_on, reached, thicknesses }

pub type Refiner { blocks: List<Block>, cuts: List<Cuts> }

// Eight of the source's layers. Their cuts follow the previous block's, and stop before `cuts_end`.
type Block { limiters: Limiters, cuts_end: Size }

// Where a span of the target's boundaries falls in a block.
type Cuts { lanes: Lanes, overlaps: Overlaps, span: Span }
  claim repeats(@lanes, @span.size()) and @overlaps.repeat(@span.size())

// There's a block for each eight of the source's layers, each of the cuts is in one block, and each
// of the target's boundaries is in one of the cuts.
pub spec fn Refiner.fits(self, from: Int, to: Int) -> Bool {
  @blocks.size == (from + 7) / 8
    and are_in_order(@blocks, @cuts.size)
    and follow_on(spans_of(@cuts), to + 1)
}

spec fn are_in_order(blocks: [Block], end: Int) -> Bool {
  cuts_before(blocks, blocks.size) == end
    and every at in 0..blocks.size { cuts_before(blocks, at) <= blocks[at].cuts_end <= end }
}

spec fn cuts_before(blocks: [Block], at: Int) -> Int {
  if 0 < at <= blocks.size { blocks[at - 1].cuts_end } else { 0 }
}

spec fn spans_of(cuts: [Cuts]) -> [Span] { cuts.map(each => each.span) }

// Takes the boundaries of two grids that suit a NarrowPlan.
pub simd fn Refiner.new(source: [Int], target: [Int]) -> Refiner {
  require source.size > 8, target.size > 8
  proved require is_increasing(target)
  claim result.fits(source.size - 1, target.size - 1)

  layers = source.size - 1
  var blocks = List<Block>(), cuts = List<Cuts>()
  blocks.reserve_exact(layers.ceil_div(8))
  cuts.reserve_exact(layers.ceil_div(8) + target.size / 8 + 1)

  var next: Size = 1, previous = [0.0; 8], thickness = thicknesses(source, 0)
  for first in 0..layers by 8 {
    invariant blocks.size * 8 == first and are_in_order(blocks, cuts.size)
    invariant follow_on(spans_of(cuts), next) and next <= target.size

    following = thicknesses(source, first + 8)
    limiters = Limiters(slide(previous, thickness, 7), thickness, slide(thickness, following, 1))

    // The source's bottom, and all that's below it, count as the end of its last layer.
    tops = load(source[..layers], first, Int.max_value())
    limit = if first + 8 < layers { source[first + 8] - 1 } else { Int.max_value() }
    while next < target.size and target[next] <= limit {
      invariant follow_on(spans_of(cuts), next) and next <= target.size
      invariant are_in_order(blocks, cuts_before(blocks, blocks.size))
        and cuts_before(blocks, blocks.size) <= cuts.size

      batch = Batch(source, target, next, limit)
      lanes = search(tops, batch.depths)
      offsets = minus(floats(batch.depths), pick(floats(tops), lanes))
      cuts.push(Cuts {
        lanes,
        overlaps: Overlaps(offsets, pick(thickness, lanes)),
        span: batch.span,
      })

      next = batch.span.end
    }

    blocks.push(Block { limiters, cuts_end: cuts.size })
    previous = thickness
    thickness = following
  }

  Refiner { blocks, cuts }
}

// Takes the total down to the target's top. Returns none if a tilt reached the limit, and then
// `out` may be wrong.
pub inline fn Refiner.convert(
  self,
  amounts: [Int],
  top: Int,
  edit out: [Int],
  arithmetic: Arithmetic,
  tilt_limit: F64,
) -> Written? {
  require amounts.size >= 8, out.size >= 8
  proved require @fits(amounts.size, out.size) and size_of(top) <= 2 * max_product
  claim if result is some(written) { written.describes(top, out) }

  var sums = Sums(), differences = Differences(top)
  var previous = [0.0; 8], current = floats(load(amounts, 0, 0))

  // A block's cuts wait until the next block has been fitted, so the processor overlaps the two.
  var fitted = Fitted { thickness: previous, amount: previous, tilt: previous, passed: previous }
  var start: Size = 0, end: Size = 0
  for at, block in @blocks {
    invariant start <= end <= @cuts.size and end == cuts_before(@blocks, at)

    // All that's before the waiting block's cuts has been written.
    invariant differences.has_written(out, reached(spans_of(@cuts), start))
      and differences.top == top

    following = floats(load(amounts, at * 8 + 8, 0))
    above = slide(previous, current, 7)
    tilt = block.limiters.fit(above, current, slide(current, following, 1), arithmetic)
    differences.note_tilts(tilt)
    sums.add(current)

    @write_cuts(start, end, fitted, arithmetic, edit differences, edit out)
    passed = minus(sums.totals, current)
    fitted = Fitted { thickness: block.limiters.thickness, amount: current, tilt, passed }
    (start, end) = (end, block.cuts_end)
    previous = current
    current = following
  }

  @write_cuts(start, end, fitted, arithmetic, edit differences, edit out)
  differences.finish(tilt_limit)
}

inline fn Refiner.write_cuts(
  self,
  start: Size,
  end: Size,
  block: Fitted,
  arithmetic: Arithmetic,
  edit differences: Differences,
  edit out: [Int],
) {
  require out.size >= 8
  proved require start <= end <= @cuts.size and follow_on(spans_of(@cuts), out.size + 1)
  proved require differences.has_written(out, reached(spans_of(@cuts), start))
  claim differences.has_written(out, reached(spans_of(@cuts), end))
    and differences.top == old differences.top

  for at, cuts in @cuts[start..end] {
    invariant differences.has_written(out, reached(spans_of(@cuts), start + at))
      and differences.top == old differences.top

    layers = Fitted {
      thickness: pick(block.thickness, cuts.lanes),
      amount: pick(block.amount, cuts.lanes),
      tilt: pick(block.tilt, cuts.lanes),
      passed: pick(block.passed, cuts.lanes),
    }

    differences.write(cuts.overlaps.totals(layers, arithmetic), cuts.span, edit out)
  }
}
