// Fits a straight line to the concentration within a layer, using the minmod limiter.
//
// Of the two lines from the layer's middle to its neighbors' middles, it takes the gentler. The
// layers on both sides of a boundary then stop short of the same value there, so they can't pass
// each other. Steeper limiters such as van Leer's allow that, and a finer grid shows it as a peak.

part proofs/slope

import u128 { U128 }
import ./fraction { Fraction, whole_is_exact }
import ./model { exact_tilt, reach, size_of }

// The concentration is (amount - tilt) / thickness at one end of the layer, and
// (amount + tilt) / thickness at the other. It rises if the greater of those is at the bottom.
pub data Slope { tilt: u64, rises: Bool }

// The tilt as model.stet has it, which is negative if the concentration falls.
pub spec fn Slope.signed(self) -> Int {
  if @rises { @tilt + 0 } else { 0 - @tilt }
}

pub const flat = Slope { tilt: 0, rises: false }

// All that's needed to fit a slope to one layer, apart from the amounts.
// Amounts whose magnitudes are below `short_bound` can be fitted in 64-bit arithmetic.
pub type Limiter { thickness: u64, above: Neighbor, below: Neighbor, short_bound: u64 }
  claim @above.adjoins(@thickness) and @below.adjoins(@thickness)
  claim @short_bound == 0
    or (@thickness + max(@above.thickness, @below.thickness) < 1 << 32
      and @short_bound * (@thickness + max(@above.thickness, @below.thickness)) <= 1 << 63)

pub spec fn Limiter.has_thicknesses(self, above: Int, thickness: Int, below: Int) -> Bool {
  @above.thickness == above and @thickness == thickness and @below.thickness == below
}

pub spec fn Limiter.exact_tilt(self, above: Int, amount: Int, below: Int) -> Int {
  exact_tilt(@above.thickness, @thickness, @below.thickness, above, amount, below)
}

// The reciprocal turns a difference between the two layers into the tilt that would reach this one.
type Neighbor { thickness: u64, reciprocal: Fraction<4> }

spec fn Neighbor.adjoins(self, middle: u64) -> Bool {
  @thickness > 0
    and middle > 0
    and @thickness + middle <= u64.max_value()
    and @reciprocal.rounds_up(middle, @thickness * (@thickness + middle))
}

// Takes the thicknesses of three adjoining layers of one grid.
pub fn Limiter.new(above: u64, thickness: u64, below: u64) -> Limiter {
  require above > 0, thickness > 0, below > 0
  require above + thickness + below <= u64.max_value()
  claim result.has_thicknesses(above, thickness, below)
  claim never panics

  short_bound = short_bound_for(thickness + max(above, below))
  Limiter {
    thickness,
    above: Neighbor(above, thickness),
    below: Neighbor(below, thickness),
    short_bound,
  }
}

// Below this bound, a rise fits in an Int, and each reciprocal's denominator fits in a word.
fn short_bound_for(span: u64) -> u64 {
  claim result == 0 or (span < 1 << 32 and result * span <= 1 << 63)

  width = span.bit_width()
  if width > 32 { return 0 }
  1 << (63 - width)
}

fn Neighbor.new(thickness: u64, middle: u64) -> Neighbor {
  reciprocal = Fraction<4>.of(U128 { low: middle }, thickness, thickness + middle)
  Neighbor { thickness, reciprocal }
}

// Takes the amounts in the three layers. The tilt is rounded down, so it errs toward flat.
pub inline fn Limiter.fit(self, above: Int, amount: Int, below: Int) -> Slope {
  // No part of the layer has the opposite sign to the whole.
  claim result.tilt <= max(amount, -amount)
  claim result.signed() == @exact_tilt(above, amount, below)
  claim never panics

  if (magnitude(above) | magnitude(amount) | magnitude(below)) < @short_bound {
    @fit_short(above, amount, below)
  } else {
    @fit_full(above, amount, below)
  }
}

// Gives the same tilt as fit_full. It has no branch on peaks, which noise makes hard to predict.
inline fn Limiter.fit_short(self, above: Int, amount: Int, below: Int) -> Slope {
  proved require max(size_of(above), max(size_of(amount), size_of(below))) < @short_bound
  claim result.signed() == @exact_tilt(above, amount, below)
  claim never panics

  proof rise_is_bounded(above, amount, @above.thickness, @thickness, @short_bound - 1)
  proof rise_is_bounded(amount, below, @thickness, @below.thickness, @short_bound - 1)
  rise_in = amount * Int(@above.thickness) - above * Int(@thickness)
  rise_out = below * Int(@thickness) - amount * Int(@below.thickness)
  from_above = @above.short_reach(rise_in, proof_only(@thickness))
  from_below = @below.short_reach(rise_out, proof_only(@thickness))
  tilt = min(min(from_above, from_below), magnitude(amount))
  is_monotonic = (rise_in < 0) == (rise_out < 0)
  Slope { tilt: tilt * u64(is_monotonic), rises: rise_in > 0 }
}

// Returns the tilt of the line that reaches this neighbor's middle.
inline fn Neighbor.short_reach(self, rise: Int, middle: ProofOnly<u64>) -> u64 {
  proved require @adjoins(middle) and @thickness + middle < 1 << 32
  claim result == reach(rise, middle, @thickness)

  whole = @reciprocal.whole_of_short(magnitude(rise))
  proof short_reach_is_exact(self, middle, rise, whole)
  whole
}

fn Limiter.fit_full(self, above: Int, amount: Int, below: Int) -> Slope {
  claim result.signed() == @exact_tilt(above, amount, below)
  claim never panics

  proof rise_is_bounded(above, amount, @above.thickness, @thickness, 1 << 63)
  proof rise_is_bounded(amount, below, @thickness, @below.thickness, 1 << 63)

  // Each is a difference of concentrations, times both thicknesses. It fits in an i128 because the
  // two thicknesses add up to less than 2^64.
  rise_in = i128(amount) * @above.thickness - i128(above) * @thickness
  rise_out = i128(below) * @thickness - i128(amount) * @below.thickness

  // At a peak or a dip, any slope would overshoot. If either rise is 0, the tilt comes out as 0.
  if (rise_in < 0) != (rise_out < 0) { return flat }

  limited = @below.limit(magnitude(amount), rise_out, proof_only(@thickness))
  tilt = @above.limit(limited, rise_in, proof_only(@thickness))
  Slope { tilt, rises: rise_in > 0 }
}

// Reduces a tilt to that of the line that reaches this neighbor's middle, if it's steeper.
inline fn Neighbor.limit(self, tilt: u64, rise: i128, middle: ProofOnly<u64>) -> u64 {
  proved require @adjoins(middle) and size_of(rise) < 1 << 127
  claim result == min(tilt, reach(rise, middle, @thickness))
  claim never panics

  reaching = @reciprocal.whole_of(u128.wrap(rise.abs()))
  proof reach_is_exact(self, middle, rise, reaching.value())
  if reaching.high == 0 { min(tilt, reaching.low) } else { tilt }
}

// Unlike abs, this accepts the least Int.
pub inline fn magnitude(amount: Int) -> u64 { u64(i128(amount).abs()) }
