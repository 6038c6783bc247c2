// The range of concentrations that a change has to keep within.

import ./grid { Grid }
import ./pieces { covered_thickness }

// An amount over a thickness, exactly.
pub data Concentration { amount: Int, thickness: u64 } where thickness > 0

pub data Limits { lowest: Concentration, highest: Concentration }

// The range of all the original layers, and of the revised ones that have pieces.
pub fn limits_of(source: Grid, target: Grid, original: [Int], revised: [Int]) -> Limits {
  require original.size == source.layer_count(), revised.size == target.layer_count()

  first = Concentration { amount: original[0], thickness: source.thickness(0) }
  var limits = Limits { lowest: first, highest: first }
  for layer, amount in original {
    limits.include(Concentration { amount, thickness: source.thickness(layer) })
  }

  for layer, amount in revised {
    thickness = covered_thickness(source, target, layer)
    if thickness > 0 { limits.include(Concentration { amount, thickness }) }
  }

  limits
}

fn Limits.include(edit self, concentration: Concentration) {
  if concentration.is_below(@lowest) { @lowest = concentration }
  if @highest.is_below(concentration) { @highest = concentration }
}

fn Concentration.is_below(self, other: Concentration) -> Bool {
  i128(@amount) * other.thickness < i128(other.amount) * @thickness
}

// The most that a piece of this thickness may hold.
pub fn Limits.ceiling(self, thickness: u64) -> i128 {
  (i128(@highest.amount) * thickness).div_round(@highest.thickness, :ceiling) else never
}

// The least that a piece of this thickness may hold.
pub fn Limits.floor(self, thickness: u64) -> i128 {
  (i128(@lowest.amount) * thickness).floor_div(@lowest.thickness)
}
