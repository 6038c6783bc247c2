// Converts to a coarser grid, where many layers need no slope. It adds up a tile of the source, and
// then each of the target's boundaries in the tile finds its three amounts from four of the totals.

import ../pass { Outside }
import ./exact { Arithmetic, Fitted, Limiters, Overlaps }
import ./row { Floats, floats, load, load_runs, minus, row, search }
import ./stream { Batch, Differences, Sums }

// A cut needs the layer below its own, so a tile's cuts run from the layer before its first to the
// one before its last.
const tile_size = 256

pub type Coarsener { cuts: List<Cuts> }

// Where the batch that starts at one of the target's boundaries falls in a tile. A place counts
// layers from the one before the tile's first.
type Cuts { limiters: Limiters, overlaps: Overlaps, places: [u8; 8], tile: Size, boundary: Size }

// Takes the boundaries of two grids that suit a NarrowPlan.
pub simd fn Coarsener.new(source: [Int], target: [Int]) -> Coarsener {
  require source.size > 8, target.size > 8

  last_tile = (source.size - 1) / tile_size
  var cuts = List<Cuts>()
  cuts.reserve_exact(min(last_tile + target.size / 8 + 2, target.size))

  var next: Size = 0, searched: Size = 0
  for tile in 0..=last_tile {
    limit = if tile < last_tile { source[(tile + 1) * tile_size - 1] - 1 } else { Int.max_value() }
    while next < target.size and target[next] <= limit {
      batch = Batch(source, target, next, limit)
      layers = find_layers(source[..source.size - 1], batch, edit searched)
      (limiters, tops) = limiters_and_tops(source, layers)
      overlaps = Overlaps(minus(floats(batch.depths), tops), limiters.thickness)
      places = row(k => u8((layers[k] + 1) % tile_size))
      cuts.push(Cuts { limiters, overlaps, places, tile, boundary: next })
      next += batch.size
    }
  }

  Coarsener { cuts }
}

// Searches the layers' tops a row at a time, from `first` on. It stops at the row that has the
// batch's deepest boundary, which is where the next search starts.
inline fn find_layers(tops: [Int], batch: Batch, edit first: Size) -> [Size; 8] {
  require tops.size >= 8

  var layers: [Size; 8] = [0; 8]
  loop {
    sorted = load(tops, first, Int.max_value())
    lanes = search(sorted, batch.depths)
    layers = row(k => if sorted[0] <= batch.depths[k] { first + lanes[k] } else { layers[k] })
    if first + 8 >= tops.size or tops[first + 8] > batch.deepest { return layers }
    first += 8
  }
}

// A layer is normally the middle one of a run of three. The top and bottom layers are at its ends.
inline fn limiters_and_tops(source: [Int], layers: [Size; 8]) -> (Limiters, Floats) {
  require source.size > 8

  last = source.size - 2
  starts: [Size; 8] = row(k => min(max(layers[k] - 1, 0), last - 2))
  found = load_runs(source, k => starts[k])
  (a, b, c, d) = (floats(found[0]), floats(found[1]), floats(found[2]), floats(found[3]))
  tops = row(k => if layers[k] == 0 { a[k] } else if layers[k] == last { c[k] } else { b[k] })
  bottoms = row(k => if layers[k] == 0 { b[k] } else if layers[k] == last { d[k] } else { c[k] })
  limiters = Limiters(minus(tops, a), minus(bottoms, tops), minus(d, bottoms))
  (limiters, tops)
}

// Returns none if a tilt reached the limit, and then `out` may be wrong.
pub inline fn Coarsener.convert(
  self,
  amounts: [Int],
  edit out: [Int],
  arithmetic: Arithmetic,
  tilt_limit: F64,
) -> Outside? {
  require amounts.size >= 8, out.size >= 8

  // These are the totals down to the bottoms of a tile's layers, after the eight before them. A
  // cut in the bottom layer reads one that isn't written, but that layer is flat whatever it is.
  var totals = [0.0; 8 + tile_size]
  var sums = Sums(), differences = Differences(), next: Size = 0
  for tile in 0..=amounts.size / tile_size {
    for k in 0..8 { totals[k] = sums.totals[k] }
    first = tile * tile_size
    for at in 0..min(tile_size, amounts.size - first) by 8 {
      sums.add(floats(load(amounts, first + at, 0)))
      for k in 0..8 { totals[8 + at + k] = sums.totals[k] }
    }

    while next < @cuts.size and @cuts[next].tile == tile {
      cuts = @cuts[next]
      run = load_runs(totals, k => Int(cuts.places[k]) + 5)
      amount = minus(run[2], run[1])
      tilt = cuts.limiters.fit(minus(run[1], run[0]), amount, minus(run[3], run[2]), arithmetic)
      differences.note_tilts(tilt)

      layers = Fitted { thickness: cuts.limiters.thickness, amount, tilt, passed: run[1] }
      differences.write(cuts.overlaps.totals(layers, arithmetic), cuts.boundary, edit out)
      next += 1
    }
  }

  differences.finish(sums, tilt_limit)
}
