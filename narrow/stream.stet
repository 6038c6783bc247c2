// What refining and coarsening share: reading the grids a row at a time, adding up the source's
// amounts, and writing the differences between the totals at the target's boundaries.

import ../grid { is_increasing }
import ../laws/totals { is_nonnegative }
import ../model { size_of }
import ./exact { max_product, origin }
import ./row { Floats, Ints, count, floats, greater, load, minus, plus, repeats, row, slide, store }

// Adds up the source a row at a time. Each total is the one eight layers up plus a sum of eight,
// so that one row only waits on the last for a single addition.
pub type Sums {
  ones: Floats,
  twos: Floats,
  fours: Floats,

  // The totals down to the bottoms of the latest layers.
  pub readonly totals: Floats,
}

pub inline fn Sums.new() -> Sums {
  Sums { ones: [0.0; 8], twos: [0.0; 8], fours: [0.0; 8], totals: [origin; 8] }
}

pub inline fn Sums.add(edit self, amounts: Floats) {
  twos = plus(amounts, slide(@ones, amounts, 7))
  fours = plus(twos, slide(@twos, twos, 6))
  @totals = plus(@totals, plus(fours, slide(@fours, fours, 4)))
  @ones = amounts
  @twos = twos
  @fours = fours
}

// Measures eight layers from `first` on. Those past the bottom have no thickness.
pub inline fn thicknesses(boundaries: [Int], first: Size) -> Floats {
  require boundaries.size > 8

  bottom = boundaries[boundaries.size - 1]
  minus(floats(load(boundaries, first + 1, bottom)), floats(load(boundaries, first, bottom)))
}

// From one to eight of the target's boundaries, which stop before `end`. The target's top isn't in
// any, since it isn't the bottom of a layer.
pub type Span { pub readonly first: Size where it > 0, pub readonly end: Size }
  claim @first < @end <= @first + 8

pub spec fn Span.size(self) -> Int { @end - @first }

// Each span starts where the one before it ended, up to the boundary `end`.
pub spec fn follow_on(spans: [Span], end: Int) -> Bool {
  reached(spans, spans.size) == end
    and every at, span in spans { span.first == reached(spans, at) and span.end <= end }
}

// The boundary that comes next after the first `count` of the spans.
pub spec fn reached(spans: [Span], count: Int) -> Int {
  if 0 < count <= spans.size { spans[count - 1].end } else { 1 }
}

// A span's boundaries, moved to within the source's depths. Spare lanes repeat the last, so that
// the next batch always finds the total before its own in lane 7.
pub data Batch { depths: Ints, deepest: Int, span: Span }

// Takes boundaries from `next` on, down to `limit`.
pub inline fn Batch.new(source: [Int], target: [Int], next: Size, limit: Int) -> Batch {
  require target.size >= 8, 0 < next < target.size, target[next] <= limit
  proved require is_increasing(target) and source.size > 0
  claim result.span.first == next and result.span.end <= target.size
  claim repeats(result.depths, result.span.size())

  depths = load(target, next, Int.max_value())

  // Most batches are full, and a branch for those saves the next batch from waiting on the count.
  size = if next + 8 <= target.size and target[next + 7] <= limit {
    8
  } else {
    min(count(k => depths[k] <= limit), target.size - next)
  }

  deepest = min(target[next + size - 1], source[source.size - 1])
  span = Span { first: next, end: next + size }
  Batch { depths: row(k => max(min(depths[k], deepest), source[0])), deepest, span }
}

// Turns the totals at the target's boundaries into its amounts. Those are differences of integers,
// so they add up whatever the floats were.
pub type Differences {
  previous: [Units; 8],
  steepest: Floats,
  pub readonly top: Int,

  // The bits of all the amounts so far, so that a lane is negative if any of its amounts was.
  signs: Ints,
}

// A total as a float's mantissa counts it. With this range, a difference needs no test for
// overflow.
type Units = Int where 0 <= it < 1 << 52

// The difference between two of those. With this range, adding another total needs no test either.
pub type UnitsApart = Int where -(1 << 52) < it < 1 << 52

// Takes the total down to the target's top.
pub inline fn Differences.new(top: Int) -> Differences {
  proved require size_of(top) <= 2 * max_product
  claim every out: List<Int> { result.has_written(out, 1) }
  claim result.top == top

  Differences { previous: [origin_units + top; 8], steepest: [0.0; 8], top, signs: [0; 8] }
}

// What's been written for the boundaries before `next` adds up to the total at the last of those.
pub spec fn Differences.has_written(self, out: [Int], next: Int) -> Bool {
  0 < next <= out.size + 1
    and @top + out[..next - 1].sum() == @previous[7] - origin_units
    and if is_nonnegative(@signs) { is_nonnegative(out[..next - 1]) }
}

// Takes the totals for a span's batch. Its spare lanes write zeros, which later batches replace.
pub inline fn Differences.write(edit self, totals: Floats, span: Span, edit out: [Int]) {
  require out.size >= 8
  proved require span.end <= out.size + 1 and repeats(totals, span.size())
  proved require @has_written(out, span.first)
  claim @has_written(out, span.end) and @top == old @top

  units: [Units; 8] = row(k => units_in(totals[k]))
  before = slide(@previous, units, 7)
  amounts = row(k => units[k] - before[k])
  prove every size in 1..9 { amounts[..size].sum() == units[size - 1] - @previous[7] }
  @previous = units
  @signs = row(k => @signs[k] | amounts[k])
  store(edit out, span.first - 1, amounts)
  prove out[..span.end - 1] == (old out)[..span.first - 1] + amounts[..span.size()]
}

pub inline fn Differences.note_tilts(edit self, tilts: Floats) {
  @steepest = row(k => greater(@steepest[k], tilts[k].abs()))
}

// Returns none if any tilt reached the limit.
pub inline fn Differences.finish(self, tilt_limit: F64) -> Written? {
  claim if result is some(written) {
    every out: List<Int> {
      if @has_written(out, out.size + 1) { written.describes(@top, out) }
    }
  }

  if count(k => @steepest[k] >= tilt_limit) > 0 { return none }
  Written { bottom: @previous[7] - origin_units, has_negative: count(k => @signs[k] < 0) > 0 }
}

// The total down to the target's bottom, and whether any of its layers got a negative amount.
pub data Written { bottom: UnitsApart, has_negative: Bool }

pub spec fn Written.describes(self, top: Int, out: [Int]) -> Bool {
  top + out.sum() == @bottom and (@has_negative or is_nonnegative(out))
}

// Every total has the same exponent, so its mantissa counts whole units.
inline fn units_in(total: F64) -> Units { Int(total.bits() & ((1 << 52) - 1)) }

const origin_units = units_in(origin)
