// Works out in integers what the source holds above the target's top and below its bottom. That
// makes the report exact whatever the floats do, and gives their last total something to match.

import ../grid { Grid }
import ../laws/totals { share_is_within, shares_at_ends }
import ../model { size_of, thickness_of, tilt_in, total_down_to }
import ./exact { max_product }
import ./large

// Where a depth falls in the source. One that's outside it counts as the nearer end.
pub type End { layer: Size, offset: u64 }

pub spec fn End.is_at(self, source: Grid, depth: Int) -> Bool {
  @layer <= source.layer_count()
    and source.boundaries[@layer] + @offset == max(min(depth, source.bottom()), source.top())
    and (@offset == 0 or (@layer < source.layer_count() and @offset < thickness_of(source, @layer)))
}

pub fn End.new(source: Grid, depth: Int) -> End {
  claim result.is_at(source, depth)

  if depth <= source.top() { return End { layer: 0, offset: 0 } }
  if depth >= source.bottom() { return End { layer: source.layer_count(), offset: 0 } }
  layer = source.boundaries.partition_point(boundary => boundary <= depth) - 1
  End { layer, offset: u64(i128(depth) - source.boundaries[layer]) }
}

// No amount is beyond the limit, and that's low enough for any number of them to be added up.
pub spec fn are_within(amounts: [Int], limit: Int) -> Bool {
  0 <= limit * amounts.size <= max_product and every amount in amounts { size_of(amount) <= limit }
}

pub inline fn End.total_above(
  self,
  source: Grid,
  amounts: [Int],
  depth: ProofOnly<Int>,
  limit: ProofOnly<Int>,
) -> Int {
  proved require @is_at(source, depth) and large.is_thin(source)
  proved require amounts.size == source.layer_count() and are_within(amounts, limit)
  claim result == total_down_to(source, amounts, depth) and size_of(result) <= 2 * max_product

  small_sum(amounts[..@layer], limit) + @share(source, amounts, depth, limit)
}

pub inline fn End.total_below(
  self,
  source: Grid,
  amounts: [Int],
  depth: ProofOnly<Int>,
  limit: ProofOnly<Int>,
) -> Int {
  proved require @is_at(source, depth) and large.is_thin(source)
  proved require amounts.size == source.layer_count() and are_within(amounts, limit)
  claim result == amounts.sum() - total_down_to(source, amounts, depth)
    and size_of(result) <= 2 * max_product

  small_sum(amounts[@layer..], limit) - @share(source, amounts, depth, limit)
}

// The part of the end's own layer that's above it.
inline fn End.share(
  self,
  source: Grid,
  amounts: [Int],
  depth: ProofOnly<Int>,
  limit: ProofOnly<Int>,
) -> Int {
  proved require @is_at(source, depth) and large.is_thin(source)
  proved require amounts.size == source.layer_count() and are_within(amounts, limit)
  claim amounts[..@layer].sum() + result == total_down_to(source, amounts, depth)
  claim size_of(result) <= max_product

  proof {
    if source.top() < depth < source.bottom() {
      thickness = thickness_of(source, @layer)
      shares_at_ends(thickness, amounts[@layer], tilt_in(source, amounts, @layer))
      share_is_within(@offset, thickness, amounts[@layer], tilt_in(source, amounts, @layer))
    }
  }

  if @offset == 0 { 0 } else { Int(large.share_in(source, amounts, @layer, @offset)) }
}

inline fn small_sum(amounts: [Int], limit: ProofOnly<Int>) -> Int {
  proved require are_within(amounts, limit)
  claim result == amounts.sum() and size_of(result) <= max_product

  var total = 0
  for at, amount in amounts {
    invariant total == amounts[..at].sum() and size_of(total) <= at * limit

    // This never wraps, but a test for that would keep the loop from using vectors.
    total +%= amount
  }

  total
}
