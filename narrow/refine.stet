// Converts to a finer grid. It fits eight of the source's layers at a time, and then each of the
// target's boundaries among them picks out its own layer's slope.

import ../pass { Outside }
import ./exact { Arithmetic, Fitted, Limiters, Overlaps }
import ./row { Lanes, floats, load, minus, pick, search, slide }
import ./stream { Batch, Differences, Sums, thicknesses }

pub type Refiner { blocks: List<Block>, cuts: List<Cuts> }

// Eight of the source's layers. Their cuts follow the previous block's, and stop before `cuts_end`.
type Block { limiters: Limiters, cuts_end: Size }

// Where the batch that starts at one of the target's boundaries falls in a block.
type Cuts { lanes: Lanes, overlaps: Overlaps, boundary: Size }

// Takes the boundaries of two grids that suit a NarrowPlan.
pub simd fn Refiner.new(source: [Int], target: [Int]) -> Refiner {
  require source.size > 8, target.size > 8

  layers = source.size - 1
  var blocks = List<Block>(), cuts = List<Cuts>()
  blocks.reserve_exact(layers.ceil_div(8))
  cuts.reserve_exact(layers.ceil_div(8) + target.size / 8 + 1)

  var next: Size = 0, previous = [0.0; 8], thickness = thicknesses(source, 0)
  for first in 0..layers by 8 {
    following = thicknesses(source, first + 8)
    limiters = Limiters(slide(previous, thickness, 7), thickness, slide(thickness, following, 1))

    // The source's bottom, and all that's below it, count as the end of its last layer.
    tops = load(source[..layers], first, Int.max_value())
    limit = if first + 8 < layers { source[first + 8] - 1 } else { Int.max_value() }
    while next < target.size and target[next] <= limit {
      batch = Batch(source, target, next, limit)
      lanes = search(tops, batch.depths)
      offsets = minus(floats(batch.depths), pick(floats(tops), lanes))
      cuts.push(Cuts { lanes, overlaps: Overlaps(offsets, pick(thickness, lanes)), boundary: next })
      next += batch.size
    }

    blocks.push(Block { limiters, cuts_end: cuts.size })
    previous = thickness
    thickness = following
  }

  Refiner { blocks, cuts }
}

// Returns none if a tilt reached the limit, and then `out` may be wrong.
pub inline fn Refiner.convert(
  self,
  amounts: [Int],
  edit out: [Int],
  arithmetic: Arithmetic,
  tilt_limit: F64,
) -> Outside? {
  require amounts.size >= 8, out.size >= 8

  var sums = Sums(), differences = Differences()
  var previous = [0.0; 8], current = floats(load(amounts, 0, 0))

  // A block's cuts wait until the next block has been fitted, so the processor overlaps the two.
  var fitted = Fitted { thickness: previous, amount: previous, tilt: previous, passed: previous }
  var start: Size = 0, end: Size = 0
  for at, block in @blocks {
    following = floats(load(amounts, at * 8 + 8, 0))
    above = slide(previous, current, 7)
    tilt = block.limiters.fit(above, current, slide(current, following, 1), arithmetic)
    differences.note_tilts(tilt)
    sums.add(current)

    write_cuts(@cuts[start..end], fitted, arithmetic, edit differences, edit out)
    passed = minus(sums.totals, current)
    fitted = Fitted { thickness: block.limiters.thickness, amount: current, tilt, passed }
    (start, end) = (end, block.cuts_end)
    previous = current
    current = following
  }

  write_cuts(@cuts[start..end], fitted, arithmetic, edit differences, edit out)
  differences.finish(sums, tilt_limit)
}

inline fn write_cuts(
  batches: [Cuts],
  block: Fitted,
  arithmetic: Arithmetic,
  edit differences: Differences,
  edit out: [Int],
) {
  require out.size >= 8

  for cuts in batches {
    layers = Fitted {
      thickness: pick(block.thickness, cuts.lanes),
      amount: pick(block.amount, cuts.lanes),
      tilt: pick(block.tilt, cuts.lanes),
      passed: pick(block.passed, cuts.lanes),
    }

    differences.write(cuts.overlaps.totals(layers, arithmetic), cuts.boundary, edit out)
  }
}
