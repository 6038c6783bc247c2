// Fits and integrates eight layers at once. The numbers are floats, but the answers are just those
// of slope.stet and overlap.stet, since each float is either a whole number below 2^53, or a
// quotient whose error is too small to change its whole part.
//
// With w as the greatest thickness, that takes w <= max_thickness and amount * w <= max_product.
// The quick arithmetic also needs nonnegative amounts, and tilt * w^2 < max_product. The careful
// arithmetic doesn't, because it checks each quotient against its exact remainder.

import ./row { Floats, greater, lesser, repeats, row }

pub const max_thickness = 1 << 24
pub const max_product = 1 << 49

// The thickness of any layer in a narrow plan's source.
pub type Thickness = u64 where 0 < it <= max_thickness

pub type Arithmetic = quick | careful

// Totals are counted from here. Floats within 2^51 of it are whole numbers, so adding to a total
// rounds to the nearest unit.
pub const origin = F64(3 << 51)

// Makes sure that a rounded quotient isn't too small. It's then less than 4 parts in 2^53 too
// large.
const round_up = 1.0 + F64.epsilon()

// All that's needed to fit slopes to eight layers, apart from the amounts.
pub type Limiters { pub readonly thickness: Floats, above: Neighbors, below: Neighbors }

// The reciprocal turns a difference between two layers into the tilt that would reach this one.
type Neighbors { thickness: Floats, reciprocal: Floats }

pub spec fn Limiters.repeat(self, size: Int) -> Bool {
  repeats(@thickness, size) and @above.repeat(size) and @below.repeat(size)
}

spec fn Neighbors.repeat(self, size: Int) -> Bool {
  repeats(@thickness, size) and repeats(@reciprocal, size)
}

// Takes the thicknesses of the layers and their neighbors. A neighbor that's missing has a
// thickness of 0, and keeps its layer flat.
pub inline fn Limiters.new(above: Floats, thickness: Floats, below: Floats) -> Limiters {
  claim every size in 1..9 {
    if repeats(above, size) and repeats(thickness, size) and repeats(below, size) {
      result.repeat(size)
    }
  }

  Limiters { thickness, above: Neighbors(above, thickness), below: Neighbors(below, thickness) }
}

inline fn Neighbors.new(thickness: Floats, middle: Floats) -> Neighbors {
  ratio = row(k => middle[k] / (thickness[k] * (thickness[k] + middle[k])) * round_up)
  Neighbors { thickness, reciprocal: row(k => if thickness[k] > 0.0 { ratio[k] } else { 0.0 }) }
}

// Takes the amounts in the layers and their neighbors. A tilt is positive if the layer rises.
pub inline fn Limiters.fit(
  self,
  above: Floats,
  amount: Floats,
  below: Floats,
  arithmetic: Arithmetic,
) -> Floats {
  claim every size in 1..9 {
    if @repeat(size) and repeats(above, size) and repeats(amount, size) and repeats(below, size) {
      repeats(result, size)
    }
  }

  rise_in = row(k => amount[k].mul_add(@above.thickness[k], -(above[k] * @thickness[k])))
  rise_out = row(k => below[k].mul_add(@thickness[k], -(amount[k] * @below.thickness[k])))
  from_above = @above.reach(rise_in, @thickness, arithmetic)
  from_below = @below.reach(rise_out, @thickness, arithmetic)
  tilt = row(k => gentler(from_above[k], from_below[k]).trunc())

  // A line that stops at a nonnegative neighbor can't take the layer past zero.
  if arithmetic is :quick { return tilt }
  row(k => greater(lesser(tilt[k], amount[k].abs()), -amount[k].abs()))
}

// Returns the tilts that would reach these neighbors' middles. Only their whole parts are exact.
//
// A quick one is less than 5 parts in 2^53 too large, and a true one that isn't whole is at least
// 1 / (2 w^2) short of the next whole number. A quick tilt is never less than the true one, so
// callers can test it against its limit afterward.
inline fn Neighbors.reach(self, rise: Floats, middle: Floats, arithmetic: Arithmetic) -> Floats {
  claim every size in 1..9 {
    if @repeat(size) and repeats(rise, size) and repeats(middle, size) { repeats(result, size) }
  }

  if arithmetic is :quick { return row(k => rise[k] * @reciprocal[k]) }

  magnitude = row(k => {
    divisor = @thickness[k] * (@thickness[k] + middle[k])
    floor_of_ratio(rise[k].abs(), middle[k], divisor, rise[k].abs() * @reciprocal[k])
  })

  row(k => if rise[k] < 0.0 { -magnitude[k] } else { magnitude[k] })
}

// Returns the number that's nearer to 0, or 0 if their signs differ.
inline fn gentler(a: F64, b: F64) -> F64 { greater(lesser(a, greater(b, 0.0)), lesser(b, 0.0)) }

// Returns a * b / divisor, rounded down, from an estimate that's less than a half away.
inline fn floor_of_ratio(a: F64, b: F64, divisor: F64, estimate: F64) -> F64 {
  nearest = estimate.round_half_even()
  product = a * b
  lost = a.mul_add(b, -product)
  remainder = (-nearest).mul_add(divisor, product) + lost
  if remainder < 0.0 { nearest - 1.0 } else { nearest }
}

// The parts of eight layers that are within some offsets of their tops.
//
// With x as the offset and w as the thickness, a share is (amount * 2x + tilt * wedge) / 2w, where
// the wedge is 2x (x - w) / w. Its ties are at whole numerators, so the numerator can be rounded
// down first. The reciprocal is 1 / 2w.
pub type Overlaps { twice_offset: Floats, wedge: Floats, reciprocal: Floats }

pub spec fn Overlaps.repeat(self, size: Int) -> Bool {
  repeats(@twice_offset, size) and repeats(@wedge, size) and repeats(@reciprocal, size)
}

pub inline fn Overlaps.new(offset: Floats, thickness: Floats) -> Overlaps {
  claim every size in 1..9 {
    if repeats(offset, size) and repeats(thickness, size) { result.repeat(size) }
  }

  reciprocal = row(k => 0.5 / thickness[k])
  Overlaps {
    twice_offset: row(k => 2.0 * offset[k]),
    wedge: row(k => 4.0 * offset[k] * (offset[k] - thickness[k]) * reciprocal[k]),
    reciprocal: row(k => reciprocal[k] * round_up),
  }
}

// Eight layers with their slopes, and the totals down to their tops.
pub data Fitted { thickness: Floats, amount: Floats, tilt: Floats, passed: Floats }

pub spec fn Fitted.repeat(self, size: Int) -> Bool {
  repeats(@thickness, size)
    and repeats(@amount, size)
    and repeats(@tilt, size)
    and repeats(@passed, size)
}

// Returns the total down to each offset, to the nearest unit. A tie rounds up.
pub inline fn Overlaps.totals(self, layers: Fitted, arithmetic: Arithmetic) -> Floats {
  claim every size in 1..9 {
    if @repeat(size) and layers.repeat(size) { repeats(result, size) }
  }

  row(k => {
    // The true product is a multiple of 1 / w. Adding 1 / 2w outweighs a quick one's error, and
    // doesn't reach the next multiple.
    estimate = layers.tilt[k].mul_add(@wedge[k], @reciprocal[k])
    from_slope = match arithmetic {
      :quick => estimate.floor()
      :careful => {
        width = layers.thickness[k]
        factor = @twice_offset[k] * (0.5 * @twice_offset[k] - width)

        // The reciprocal is too large, which only takes a positive tie upward. A half takes any.
        floor_of_ratio(layers.tilt[k], factor, width, layers.tilt[k] * @wedge[k]) + 0.5
      }
    }

    numerator = layers.amount[k].mul_add(@twice_offset[k], from_slope)
    numerator.mul_add(@reciprocal[k], layers.passed[k])
  })
}
