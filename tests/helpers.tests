// What several files of tests share. samples.tests draws their inputs.

import regrid { BroughtBack, Converted, Gap, Grid, Plan }

pub const least = Int.min_value()
pub const most = Int.max_value()

// What's left out at one end. The claims have their own amount_in, which tests can't run.
pub fn amount_in(gap: Gap?) -> i128 {
  if gap is some(:left_out(_, amount)) { amount } else { 0 }
}

pub fn convert(source: [Int], target: [Int], amounts: [Int]) -> Converted {
  Plan(Grid(source), Grid(target)).convert(amounts)
}

pub fn bring_back(source: [Int], target: [Int], original: [Int], revised: [Int]) -> Converted {
  Plan(Grid(source), Grid(target)).bring_back(original, revised)
}

// Takes the numbers of the layers to hold.
pub fn hold(layers: [Int], plan: Plan, original: [Int], revised: [Int]) -> BroughtBack {
  plan.bring_back_holding(original, revised, List.filled_by(original.size, i => layers.has(i)))
}

// [100, 200, 300] converts to [188, 412], and its pieces start with 100, 88, 112 and 300.
pub fn halves() -> Plan { Plan(Grid([0, 10, 20, 30]), Grid([0, 15, 30])) }

// Brings a change back to that profile. With no layer held, it makes both calls, which must agree.
pub fn from_halves(revised: [Int], holding: [Int] = []) -> BroughtBack {
  back = hold(holding, halves(), [100, 200, 300], revised)
  if holding.is_empty() {
    usual = halves().bring_back([100, 200, 300], revised)
    expect usual.amounts == back.amounts and usual.report.is_covered() and back.report.is_complete()
  }

  back
}
