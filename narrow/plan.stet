// A plan for grids whose layers are thin enough to convert eight at a time, in floats.

import ../grid { Grid }
import ../laws/totals { exact_amounts_are_nonnegative, is_nonnegative }
import ../model { thickness_of }
import ../pass { ConvertError, Outside }
import ./coarsen { Coarsener }
import ./ends { End, are_within, suits }
import ./exact { Arithmetic, max_product, max_thickness }
import ./large
import ./refine { Refiner }

// Floats hold every depth up to this exactly.
const max_depth = 1 << 53

// Floats suit amounts up to `amount_limit`, and the quick arithmetic suits tilts below
// `tilt_limit`.
pub type NarrowPlan { rows: Rows, top: End, bottom: End, amount_limit: Int, tilt_limit: F64 }

// Both suit any grids, so a plan takes the one that fits fewer slopes.
type Rows = refine(Refiner) | coarsen(Coarsener)

// The plan has the right shape for these grids, and its limit keeps the amounts' sums and products
// within what floats hold.
pub spec fn NarrowPlan.fits(self, source: Grid, target: Grid) -> Bool {
  from = source.layer_count()
  to = target.layer_count()
  from >= 8
    and to >= 8
    and large.is_thin(source)
    and 0 <= @amount_limit * from <= max_product
    and suits(source, @amount_limit)
    and @top.is_at(source, target.top())
    and @bottom.is_at(source, target.bottom())
    and match @rows {
      :refine(refiner) => refiner.fits(from, to)
      :coarsen(coarsener) => coarsener.fits(from, to)
    }
}

// Returns none if the grids are too small to fill a row, or too large for floats.
pub fn NarrowPlan.of(source: Grid, target: Grid) -> NarrowPlan? {
  claim if result is some(plan) { plan.fits(source, target) }

  if source.layer_count() < 8 or target.layer_count() < 8 { return none }
  if source.top() < -max_depth or source.bottom() > max_depth { return none }
  thickest = thickest_layer(source)
  if thickest > max_thickness { return none }

  rows: Rows = if target.layer_count() >= source.layer_count() {
    :refine(Refiner(source.boundaries, target.boundaries))
  } else {
    :coarsen(Coarsener(source.boundaries, target.boundaries))
  }

  NarrowPlan {
    rows,
    top: End(source, target.top()),
    bottom: End(source, target.bottom()),

    // The count of layers is here to keep their total near the origin.
    amount_limit: max_product / max(thickest, source.layer_count()),
    tilt_limit: F64(max_product) / F64(thickest * thickest),
  }
}

simd fn thickest_layer(grid: Grid) -> Int {
  proved require -max_depth <= grid.top() and grid.bottom() <= max_depth
  claim every layer in 0..grid.layer_count() { thickness_of(grid, layer) <= result }

  tops = grid.boundaries[..grid.layer_count()]
  bottoms = grid.boundaries[1..]
  var thickest = 0

  // These never wrap, but a test for that would keep the loop from using vectors.
  for layer in 0..tops.size { thickest = max(thickest, bottoms[layer] -% tops[layer]) }
  thickest
}

// All that's proved of an answer from the floats.
pub spec fn is_sound(
  source: Grid,
  target: Grid,
  amounts: [Int],
  out: [Int],
  outside: Outside,
) -> Bool {
  outside.accounts_for(source, target, amounts, out)
    and outside.is_exact(source, target, amounts)
    and if is_nonnegative(amounts) { is_nonnegative(out) }
}

pub inline fn NarrowPlan.convert(
  self,
  source: Grid,
  target: Grid,
  amounts: [Int],
  edit out: [Int],
) -> Outside fails ConvertError {
  require amounts.size == source.layer_count(), out.size == target.layer_count()
  proved require @fits(source, target)
  claim if succeeds { is_sound(source, target, amounts, out, result) }
  claim if fails error { error.is_first_overflow(source, target, amounts) }

  proof exact_amounts_are_nonnegative(source, target, amounts)
  @convert_quickly(source, target, amounts, edit out)
    else @convert_carefully(source, target, amounts, edit out)
    else large.convert(source, target, amounts, edit out)
}

// Returns none if an amount is negative or too large, or a tilt is too steep.
pub simd fn NarrowPlan.convert_quickly(
  self,
  source: Grid,
  target: Grid,
  amounts: [Int],
  edit out: [Int],
) -> Outside? {
  require amounts.size == source.layer_count(), out.size == target.layer_count()
  proved require @fits(source, target)
  claim if result is some(outside) { is_sound(source, target, amounts, out, outside) }

  var bits = 0, total = 0
  for at, amount in amounts {
    invariant if 0 <= bits < @amount_limit {
      total == amounts[..at].sum() and 0 <= total <= at * @amount_limit
    }

    invariant if bits >= 0 {
      every i in 0..at { 0 <= amounts[i] <= bits }
    }

    bits |= amount
    total +%= amount
  }

  if not 0 <= bits < @amount_limit { return none }

  @convert_rows(source, target, amounts, total, false, edit out, :quick, @tilt_limit)
}

// Returns none if an amount is too large.
pub simd fn NarrowPlan.convert_carefully(
  self,
  source: Grid,
  target: Grid,
  amounts: [Int],
  edit out: [Int],
) -> Outside? {
  require amounts.size == source.layer_count(), out.size == target.layer_count()
  proved require @fits(source, target)
  claim if result is some(outside) { is_sound(source, target, amounts, out, outside) }

  var bits = 0, signs = 0, total = 0
  for at, amount in amounts {
    invariant bits >= 0 and if is_nonnegative(amounts) { signs >= 0 }
    invariant if bits < @amount_limit {
      total == amounts[..at].sum() and -at * @amount_limit <= total <= at * @amount_limit
    }

    // So the bits bound every amount, as the ends need.
    invariant every i in 0..at { -bits - 1 <= amounts[i] <= bits }

    bits |= amount ^ (amount >> 63)
    signs |= amount
    total +%= amount
  }

  if bits >= @amount_limit { return none }

  @convert_rows(source, target, amounts, total, signs < 0, edit out, :careful, F64.infinity())
}

// Takes the amounts' total, and whether any is negative. The floats' own answers aren't proved, so
// they're only kept if they add up to what the integers say is between the target's ends, and are
// only negative if the source was.
inline fn NarrowPlan.convert_rows(
  self,
  source: Grid,
  target: Grid,
  amounts: [Int],
  total: Int,
  has_negative: Bool,
  edit out: [Int],
  arithmetic: Arithmetic,
  tilt_limit: F64,
) -> Outside? {
  require amounts.size == source.layer_count(), out.size == target.layer_count()
  proved require @fits(source, target)
    and are_within(amounts, @amount_limit)
    and total == amounts.sum()
  proved require if has_negative { not is_nonnegative(amounts) }
  claim if result is some(outside) { is_sound(source, target, amounts, out, outside) }

  above = @top.total_above(source, amounts, proof_only(target.top()), proof_only(@amount_limit))
  below =
    @bottom.total_below(source, amounts, proof_only(target.bottom()), proof_only(@amount_limit))
  written = try match @rows {
    :refine(refiner) => refiner.convert(amounts, above, edit out, arithmetic, tilt_limit)
    :coarsen(coarsener) => coarsener.convert(amounts, above, edit out, arithmetic, tilt_limit)
  }

  if written.bottom + below != total or (written.has_negative and not has_negative) { return none }
  Outside { above, below }
}
