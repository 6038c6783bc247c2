// The range of concentrations that a change has to keep within.

import ./cover { covered_thickness, exact_goal, parts_of }
import ./grid { Grid }
import ./laws/totals { is_nonnegative }
import ./model { thickness_of }

// An amount over a thickness, exactly.
pub data Concentration { amount: Int, thickness: u64 } where thickness > 0

pub data Limits { lowest: Concentration, highest: Concentration }

pub spec fn Limits.admits(self, amount: Int, thickness: Int) -> Bool {
  @lowest.amount * thickness <= amount * @lowest.thickness
    and amount * @highest.thickness <= @highest.amount * thickness
}

pub spec fn Limits.admits_all(self, grid: Grid, amounts: [Int]) -> Bool {
  amounts.size == grid.layer_count()
    and every layer, amount in amounts { @admits(amount, thickness_of(grid, layer)) }
}

// The range of all the original layers, and of what each revised one's pieces should end with.
pub fn limits_of(source: Grid, target: Grid, original: [Int], revised: [Int]) -> Limits {
  require original.size == source.layer_count(), revised.size == target.layer_count()
  claim result.admits_all(source, original)
  claim every layer, amount in revised {
    thickness = covered_thickness(source, target, layer)
    thickness == 0 or result.admits(exact_goal(source, target, original, layer, amount), thickness)
  }

  claim if is_nonnegative(original) and is_nonnegative(revised) { result.lowest.amount >= 0 }
  claim never panics

  first = Concentration { amount: original[0], thickness: source.thickness(0) }
  var limits = Limits { lowest: first, highest: first }
  for layer, amount in original {
    limits.include(Concentration { amount, thickness: source.thickness(layer) })
  }

  for layer, amount in revised {
    invariant every i in 0..layer {
      thickness = covered_thickness(source, target, i)
      thickness == 0
        or limits.admits(exact_goal(source, target, original, i, revised[i]), thickness)
    }

    if parts_of(source, target, original, layer, amount).covered is some(covered) {
      limits.include(Concentration { amount: covered.goal, thickness: covered.thickness() })
    }
  }

  limits
}

fn Limits.include(edit self, concentration: Concentration) {
  claim @admits(concentration.amount, concentration.thickness)
  claim every amount: Int {
    every thickness: u64 {
      if (old self).admits(amount, thickness) { @admits(amount, thickness) }
    }
  }

  claim @lowest == old @lowest or @lowest == concentration

  if concentration.is_below(@lowest) { @lowest = concentration }
  if @highest.is_below(concentration) { @highest = concentration }
}

fn Concentration.is_below(self, other: Concentration) -> Bool {
  i128(@amount) * other.thickness < i128(other.amount) * @thickness
}

// The most that a piece of this thickness may end with.
pub fn Limits.ceiling(self, thickness: u64) -> i128 {
  claim 0 <= result * @highest.thickness - @highest.amount * thickness < @highest.thickness
  claim result <= Int.max_value() * u64.max_value()

  (i128(@highest.amount) * thickness).div_round(@highest.thickness, :ceiling) else never
}

// The least that a piece of this thickness may end with.
pub fn Limits.floor(self, thickness: u64) -> i128 {
  claim 0 <= @lowest.amount * thickness - result * @lowest.thickness < @lowest.thickness
  claim result >= Int.min_value() * u64.max_value()

  (i128(@lowest.amount) * thickness).floor_div(@lowest.thickness)
}
