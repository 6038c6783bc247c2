// Works out in integers what the source has above the target's top and below its bottom. That
// makes the report exact whatever the floats do, and gives their last total something to match.

import ../grid { Grid }
import ../laws/totals { share_is_within, shares_at_ends }
import ../model { size_of, thickness_of, tilt_in, total_down_to }
import ./exact { Thickness, max_product }
import ./large
import ./small

// Where a depth falls in the source. One that's outside it counts as the nearer end. If it divides
// its layer, this has the thicknesses of that and its neighbors, with 1 for one that's missing.
pub type End { layer: Size, offset: Int, thicknesses: [Thickness; 3] }

pub spec fn End.is_at(self, source: Grid, depth: Int) -> Bool {
  @layer <= source.layer_count()
    and source.boundaries[@layer] + @offset == max(min(depth, source.bottom()), source.top())
    and (@offset == 0
      or (@layer < source.layer_count() and 0 < @offset < thickness_of(source, @layer)))
    and every i in 0..3 {
      if @offset > 0 and 0 <= @layer - 1 + i < source.layer_count() {
        @thicknesses[i] == thickness_of(source, @layer - 1 + i)
      }
    }
}

pub fn End.new(source: Grid, depth: Int) -> End {
  proved require large.is_thin(source)
  claim result.is_at(source, depth)

  if depth <= source.top() { return End { layer: 0, offset: 0, thicknesses: [1; 3] } }
  if depth >= source.bottom() {
    return End { layer: source.layer_count(), offset: 0, thicknesses: [1; 3] }
  }

  layer = source.boundaries.partition_point(boundary => boundary <= depth) - 1
  above = if layer > 0 { source.thickness(layer - 1) } else { 1 }
  below = if layer < source.layer_count() - 1 { source.thickness(layer + 1) } else { 1 }
  thicknesses: [Thickness; 3] = [above, source.thickness(layer), below]
  End { layer, offset: depth - source.boundaries[layer], thicknesses }
}

// An amount that's within the limit can be multiplied by any of the source's thicknesses.
pub spec fn suits(source: Grid, limit: Int) -> Bool {
  every layer in 0..source.layer_count() { limit * thickness_of(source, layer) <= max_product }
}

// No amount is beyond the limit, and that's low enough for any number of them to be added up.
pub spec fn are_within(amounts: [Int], limit: Int) -> Bool {
  0 <= limit * amounts.size <= max_product and every amount in amounts { size_of(amount) <= limit }
}

pub inline fn End.total_above(
  self,
  source: Grid,
  amounts: [Int],
  depth: ProofOnly<Int>,
  limit: ProofOnly<Int>,
) -> Int {
  proved require @is_at(source, depth) and suits(source, limit)
  proved require amounts.size == source.layer_count() and are_within(amounts, limit)
  claim result == total_down_to(source, amounts, depth) and size_of(result) <= 2 * max_product

  small_sum(amounts[..@layer], limit) + @share(source, amounts, depth, limit)
}

pub inline fn End.total_below(
  self,
  source: Grid,
  amounts: [Int],
  depth: ProofOnly<Int>,
  limit: ProofOnly<Int>,
) -> Int {
  proved require @is_at(source, depth) and suits(source, limit)
  proved require amounts.size == source.layer_count() and are_within(amounts, limit)
  claim result == amounts.sum() - total_down_to(source, amounts, depth)
    and size_of(result) <= 2 * max_product

  small_sum(amounts[@layer..], limit) - @share(source, amounts, depth, limit)
}

// The part of the end's own layer that's above it.
fn End.share(
  self,
  source: Grid,
  amounts: [Int],
  depth: ProofOnly<Int>,
  limit: ProofOnly<Int>,
) -> Int {
  proved require @is_at(source, depth) and suits(source, limit)
  proved require amounts.size == source.layer_count() and are_within(amounts, limit)
  claim amounts[..@layer].sum() + result == total_down_to(source, amounts, depth)
  claim size_of(result) <= max_product

  proof {
    if source.top() < depth < source.bottom() {
      thickness = thickness_of(source, @layer)
      shares_at_ends(thickness, amounts[@layer], tilt_in(source, amounts, @layer))
      share_is_within(@offset, thickness, amounts[@layer], tilt_in(source, amounts, @layer))
    }
  }

  if @offset == 0 { return 0 }
  tilt = if 0 < @layer < amounts.size - 1 {
    small.fit(@thicknesses, [amounts[@layer - 1], amounts[@layer], amounts[@layer + 1]])
  } else {
    0
  }

  small.share(u64(@offset), @thicknesses[1], amounts[@layer], tilt)
}

inline fn small_sum(amounts: [Int], limit: ProofOnly<Int>) -> Int {
  proved require are_within(amounts, limit)
  claim result == amounts.sum() and size_of(result) <= max_product

  var total = 0
  for at, amount in amounts {
    invariant total == amounts[..at].sum() and size_of(total) <= at * limit

    // This never wraps, but a test for that would keep the loop from using vectors.
    total +%= amount
  }

  total
}
