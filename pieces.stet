// Cuts the source's layers at the target's boundaries.

import ./grid { Grid }
import ./laws/totals { part_fits, total_in_layer }
import ./model { share_above, sum_is_bounded, tilt_in, total_down_to }
import ./narrow/exact { max_thickness }
import ./narrow/large
import ./overlap { Overlap }
import ./slope { Limiter, Slope, flat }

// A part of this layer of the source. `start` is what a conversion would give it.
pub data Piece { layer: Size, thickness: u64, start: Int }

// What a conversion puts between two depths.
pub spec fn amount_between(source: Grid, amounts: [Int], top: Int, bottom: Int) -> Int {
  require amounts.size == source.layer_count()

  total_down_to(source, amounts, bottom) - total_down_to(source, amounts, top)
}

// It's all of its layer that's between these depths.
pub spec fn Piece.is_between(self, source: Grid, amounts: [Int], top: Int, bottom: Int) -> Bool {
  if amounts.size != source.layer_count() or @layer >= amounts.size { return false }
  upper = max(top, source.boundaries[@layer])
  lower = min(bottom, source.boundaries[@layer + 1])
  @thickness > 0
    and @thickness == lower - upper
    and @start == amount_between(source, amounts, upper, lower)
}

// Returns the pieces between two of the source's depths, from the top down.
pub fn pieces_between(source: Grid, amounts: [Int], top: Int, bottom: Int) -> List<Piece> {
  require amounts.size == source.layer_count(), source.top() <= top < bottom <= source.bottom()
  claim every piece in result { piece.is_between(source, amounts, top, bottom) }
  claim every at, piece in result { piece.layer == result[0].layer + at }
  claim result.sum(piece => piece.thickness) == bottom - top
  claim result.sum(piece => piece.start) == amount_between(source, amounts, top, bottom)
  claim never panics

  (first, last) = layers_between(source, top, bottom)
  var pieces = List<Piece>()
  for layer in first..last + 1 {
    spec reached = max(top, min(bottom, source.boundaries[layer]))

    invariant pieces.size == layer - first
    invariant every at, piece in pieces { piece.layer == first + at }
    invariant pieces.sum(piece => piece.thickness) == reached - top
    invariant pieces.sum(piece => piece.start) == amount_between(source, amounts, top, reached)

    upper = max(top, source.boundaries[layer])
    lower = min(bottom, source.boundaries[layer + 1])
    proof total_in_layer(source, amounts, layer, upper)
    proof total_in_layer(source, amounts, layer, lower)
    proof part_fits(source, amounts, layer, upper, lower)
    start = part_above(source, amounts, layer, lower) - part_above(source, amounts, layer, upper)
    pieces.push(Piece { layer, thickness: u64(i128(lower) - upper), start: Int(start) })
  }

  pieces
}

// What those pieces start with together, without cutting them.
pub fn start_between(source: Grid, amounts: [Int], top: Int, bottom: Int) -> i128 {
  require amounts.size == source.layer_count(), source.top() <= top < bottom <= source.bottom()
  claim result == amount_between(source, amounts, top, bottom)
  claim never panics

  (first, last) = layers_between(source, top, bottom)
  proof total_in_layer(source, amounts, first, top)
  proof part_fits(source, amounts, first, source.boundaries[first], top)
  proof part_fits(source, amounts, last, source.boundaries[last], bottom)
  proof sum_is_bounded(amounts[first..last])
  amounts[first..last].sum(amount => i128(amount))
    - part_above(source, amounts, first, top)
    + part_above(source, amounts, last, bottom)
}

// Returns the first and last of the layers that have a piece between these depths.
inline fn layers_between(source: Grid, top: Int, bottom: Int) -> (Int, Int) {
  first = source.boundaries.partition_point(depth => depth <= top) - 1
  last = source.boundaries.partition_point(depth => depth < bottom) - 1
  (first, last)
}

// How much of a layer's amount a conversion puts above one of its depths. The wide fractions take
// long to make, so thin layers are divided directly.
fn part_above(source: Grid, amounts: [Int], layer: Int, depth: Int) -> i128 {
  require amounts.size == source.layer_count(), 0 <= layer < amounts.size
  require source.boundaries[layer] <= depth <= source.boundaries[layer + 1]
  claim result == share_above(source, amounts, layer, depth)
  claim never panics

  if depth == source.boundaries[layer] { return 0 }
  if depth == source.boundaries[layer + 1] { return amounts[layer] }
  offset = u64(i128(depth) - source.boundaries[layer])
  thickness = source.thickness(layer)
  slope = slope_in(source, amounts, layer)
  if thickness <= max_thickness { return large.share(offset, thickness, amounts[layer], slope) }
  Overlap(offset, thickness).share(amounts[layer], slope)
}

fn slope_in(source: Grid, amounts: [Int], layer: Int) -> Slope {
  require amounts.size == source.layer_count(), 0 <= layer < amounts.size
  claim result.signed() == tilt_in(source, amounts, layer)
  claim never panics

  if layer == 0 or layer == amounts.size - 1 { return flat }
  (above, amount, below) = (amounts[layer - 1], amounts[layer], amounts[layer + 1])
  upper = source.thickness(layer - 1)
  thickness = source.thickness(layer)
  lower = source.thickness(layer + 1)
  if max(upper, max(thickness, lower)) <= max_thickness {
    large.fit([upper, thickness, lower], [above, amount, below])
  } else {
    Limiter(upper, thickness, lower).fit(above, amount, below)
  }
}
