// Fits a straight line to the concentration within a layer, using the minmod limiter.
//
// Of the two lines from the layer's middle to its neighbors' middles, it takes the gentler. The
// layers on both sides of a boundary then stop short of the same value there, so they can't pass
// each other. Steeper limiters such as van Leer's allow that, and a finer grid shows it as a peak.

import u128 { U128 }
import ./fraction { Fraction }

// The concentration is (amount - tilt) / thickness at one end of the layer, and
// (amount + tilt) / thickness at the other. It rises if the greater of those is at the bottom.
pub data Slope { tilt: u64, rises: Bool }

// The tilt as model.stet has it, which is negative if the concentration falls.
pub spec fn Slope.signed(self) -> Int {
  if @rises { @tilt + 0 } else { 0 - @tilt }
}

pub const flat = Slope { tilt: 0, rises: false }

// All that's needed to fit a slope to one layer, apart from the amounts.
// Amounts whose magnitudes are below `narrow_bound` can be fitted in 64-bit arithmetic.
pub type Limiter { thickness: u64, above: Neighbor, below: Neighbor, narrow_bound: u64 }

// The reciprocal turns a difference between the two layers into the tilt that would reach this one.
type Neighbor { thickness: u64, reciprocal: Fraction<4> }

// Takes the thicknesses of three adjoining layers of one grid.
pub fn Limiter.new(above: u64, thickness: u64, below: u64) -> Limiter {
  require above > 0, thickness > 0, below > 0
  require above + thickness + below <= u64.max_value()

  // Below this bound, a rise fits in an Int, and each reciprocal's denominator fits in a word.
  span = thickness + max(above, below)
  narrow_bound: u64 = if span.bit_width() <= 32 { 1 << (63 - span.bit_width()) } else { 0 }
  Limiter {
    thickness,
    above: Neighbor(above, thickness),
    below: Neighbor(below, thickness),
    narrow_bound,
  }
}

fn Neighbor.new(thickness: u64, middle: u64) -> Neighbor {
  reciprocal = Fraction<4>.of(U128 { low: middle }, thickness, thickness + middle)
  Neighbor { thickness, reciprocal }
}

// Takes the amounts in the three layers. The tilt is rounded down, so it errs toward flat.
pub inline fn Limiter.fit(self, above: Int, amount: Int, below: Int) -> Slope {
  // No part of the layer has the opposite sign to the whole.
  claim result.tilt <= max(amount, -amount)

  if (magnitude(above) | magnitude(amount) | magnitude(below)) < @narrow_bound {
    @fit_narrow(above, amount, below)
  } else {
    @fit_wide(above, amount, below)
  }
}

// Gives the same tilt as fit_wide. It has no branch on peaks, which noise makes hard to predict.
inline fn Limiter.fit_narrow(self, above: Int, amount: Int, below: Int) -> Slope {
  rise_in = amount * Int(@above.thickness) - above * Int(@thickness)
  rise_out = below * Int(@thickness) - amount * Int(@below.thickness)
  from_above = @above.reciprocal.whole_of_narrow(magnitude(rise_in))
  from_below = @below.reciprocal.whole_of_narrow(magnitude(rise_out))
  tilt = min(min(from_above, from_below), magnitude(amount))
  is_monotonic = (rise_in < 0) == (rise_out < 0)
  Slope { tilt: tilt * u64(is_monotonic), rises: rise_in > 0 }
}

fn Limiter.fit_wide(self, above: Int, amount: Int, below: Int) -> Slope {
  // Each is a difference of concentrations, times both thicknesses. It fits in an i128 because the
  // two thicknesses add up to less than 2^64.
  rise_in = i128(amount) * @above.thickness - i128(above) * @thickness
  rise_out = i128(below) * @thickness - i128(amount) * @below.thickness

  // At a peak or a dip, any slope would overshoot. If either rise is 0, the tilt comes out as 0.
  if (rise_in < 0) != (rise_out < 0) { return flat }

  tilt = @above.limit(@below.limit(magnitude(amount), rise_out), rise_in)
  Slope { tilt, rises: rise_in > 0 }
}

// Reduces a tilt to that of the line that reaches this neighbor's middle, if it's steeper.
inline fn Neighbor.limit(self, tilt: u64, rise: i128) -> u64 {
  reaching = @reciprocal.whole_of(u128.wrap(rise.abs()))
  if reaching.high == 0 { min(tilt, reaching.low) } else { tilt }
}

// Unlike abs, this accepts the least Int.
pub inline fn magnitude(amount: Int) -> u64 { u64(i128(amount).abs()) }
