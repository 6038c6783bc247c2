// Converts to a coarser grid, where many layers need no slope. It adds up a tile of the source, and
// then each of the target's boundaries in the tile finds its three amounts from four of the totals.

import ../grid { is_increasing }
import ../model { size_of }
import ./exact { Arithmetic, Fitted, Limiters, Overlaps, max_product }
import ./row { Floats, floats, load, load_runs, minus, repeats, row, search }
import ./stream { Batch, Differences, Span, Sums, Written, follow_on, reached }

// A cut needs the layer below its own, so a tile's cuts run from the layer before its first to the
// one before its last.
const tile_size = 256

// A tile's totals start with a row from the tile before it.
const carried = 8

// Where a cut's four totals start, counted from its place. The total at its own layer's bottom is
// at `carried + place - 1`, since places start a layer early. The run starts two before that, at
// the top of the layer above.
const run_offset = carried - 1 - 2

pub type Coarsener { cuts: List<Cuts> }

// Where a span of the target's boundaries falls in a tile. A place counts layers from the one
// before the tile's first.
type Cuts { limiters: Limiters, overlaps: Overlaps, places: [u8; 8], tile: Size, span: Span }
  claim @limiters.repeat(@span.size()) and @overlaps.repeat(@span.size())
  claim repeats(@places, @span.size())

// Each of the cuts is in one of the source's tiles, and each of the target's boundaries is in one
// of the cuts.
pub spec fn Coarsener.fits(self, from: Int, to: Int) -> Bool {
  are_in_order(@cuts, from / tile_size) and follow_on(spans_of(@cuts), to + 1)
}

// Each is in the same tile as the one before it or a later one, up to `last_tile`.
spec fn are_in_order(cuts: [Cuts], last_tile: Int) -> Bool {
  every at in 0..cuts.size {
    cuts[at].tile <= last_tile and if at > 0 { cuts[at - 1].tile <= cuts[at].tile }
  }
}

spec fn spans_of(cuts: [Cuts]) -> [Span] { cuts.map(each => each.span) }

// Takes the boundaries of two grids that suit a NarrowPlan.
pub simd fn Coarsener.new(source: [Int], target: [Int]) -> Coarsener {
  require source.size > 8, target.size > 8
  proved require is_increasing(target)
  claim result.fits(source.size - 1, target.size - 1)

  last_tile = (source.size - 1) / tile_size
  var cuts = List<Cuts>()
  cuts.reserve_exact(min(last_tile + target.size / 8 + 2, target.size))

  var next: Size = 1, searched: Size = 0
  for tile in 0..=last_tile {
    invariant are_in_order(cuts, tile) and follow_on(spans_of(cuts), next)
    invariant next <= target.size and searched < source.size - 1

    limit = if tile < last_tile { source[(tile + 1) * tile_size - 1] - 1 } else { Int.max_value() }
    while next < target.size and target[next] <= limit {
      invariant are_in_order(cuts, tile) and follow_on(spans_of(cuts), next)
      invariant next <= target.size and searched < source.size - 1

      batch = Batch(source, target, next, limit)
      layers = find_layers(source[..source.size - 1], batch, edit searched)
      (limiters, tops) = limiters_and_tops(source, layers)
      overlaps = Overlaps(minus(floats(batch.depths), tops), limiters.thickness)
      places = row(k => u8((layers[k] + 1) % tile_size))
      cuts.push(Cuts { limiters, overlaps, places, tile, span: batch.span })
      next = batch.span.end
    }
  }

  Coarsener { cuts }
}

// Searches the layers' tops a row at a time, from `first` on. It stops at the row that has the
// batch's deepest boundary, which is where the next search starts.
inline fn find_layers(tops: [Int], batch: Batch, edit first: Size) -> [Size; 8] {
  require tops.size >= 8
  proved require first < tops.size and repeats(batch.depths, batch.span.size())
  claim first < tops.size and repeats(result, batch.span.size())

  var layers: [Size; 8] = [0; 8]
  loop {
    invariant first < tops.size and repeats(layers, batch.span.size())

    sorted = load(tops, first, Int.max_value())
    lanes = search(sorted, batch.depths)
    layers = row(k => if sorted[0] <= batch.depths[k] { first + lanes[k] } else { layers[k] })
    if first + 8 >= tops.size or tops[first + 8] > batch.deepest { return layers }
    first += 8
  }
}

// A layer is normally the middle one of a run of three. The top and bottom layers are at its ends.
inline fn limiters_and_tops(source: [Int], layers: [Size; 8]) -> (Limiters, Floats) {
  require source.size > 8
  claim every size in 1..9 {
    if repeats(layers, size) { result.0.repeat(size) and repeats(result.1, size) }
  }

  last = source.size - 2
  starts: [Size; 8] = row(k => min(max(layers[k] - 1, 0), last - 2))
  found = load_runs(source, k => starts[k])
  (a, b, c, d) = (floats(found[0]), floats(found[1]), floats(found[2]), floats(found[3]))
  tops = row(k => if layers[k] == 0 { a[k] } else if layers[k] == last { c[k] } else { b[k] })
  bottoms = row(k => if layers[k] == 0 { b[k] } else if layers[k] == last { d[k] } else { c[k] })
  limiters = Limiters(minus(tops, a), minus(bottoms, tops), minus(d, bottoms))
  (limiters, tops)
}

// Takes the total down to the target's top. Returns none if a tilt reached the limit, and then
// `out` may be wrong.
pub inline fn Coarsener.convert(
  self,
  amounts: [Int],
  top: Int,
  edit out: [Int],
  arithmetic: Arithmetic,
  tilt_limit: F64,
) -> Written? {
  require amounts.size >= 8, out.size >= 8
  proved require @fits(amounts.size, out.size) and size_of(top) <= 2 * max_product
  claim if result is some(written) { written.describes(top, out) }

  // These are the totals down to the bottoms of a tile's layers, after the eight before them. A
  // cut in the bottom layer reads one that isn't written, but that layer is flat whatever it is.
  var totals = [0.0; carried + tile_size]
  var sums = Sums(), differences = Differences(top), next: Size = 0
  for tile in 0..=amounts.size / tile_size {
    for k in 0..carried { totals[k] = sums.totals[k] }
    first = tile * tile_size
    for at in 0..min(tile_size, amounts.size - first) by 8 {
      sums.add(floats(load(amounts, first + at, 0)))
      for k in 0..8 { totals[carried + at + k] = sums.totals[k] }
    }

    while next < @cuts.size and @cuts[next].tile == tile {
      invariant next <= @cuts.size and differences.has_written(out, reached(spans_of(@cuts), next))
      invariant if next < @cuts.size { tile <= @cuts[next].tile }

      cuts = @cuts[next]
      run = load_runs(totals, k => Int(cuts.places[k]) + run_offset)
      amount = minus(run[2], run[1])
      tilt = cuts.limiters.fit(minus(run[1], run[0]), amount, minus(run[3], run[2]), arithmetic)
      differences.note_tilts(tilt)

      layers = Fitted { thickness: cuts.limiters.thickness, amount, tilt, passed: run[1] }
      differences.write(cuts.overlaps.totals(layers, arithmetic), cuts.span, edit out)
      next += 1
    }
  }

  differences.finish(tilt_limit)
}
