// Examples of bringing back a target layer that the source only partly covers.

import regrid { Depths, Grid, Plan, Unplaced }
import ./helpers { amount_in, least, most }

// Returns what's left out above, the new amounts, and what's left out below.
fn ends_and_amounts(plan: Plan, original: [Int], revised: [Int]) -> (i128, List<Int>, i128) {
  back = plan.bring_back(original, revised)
  (amount_in(back.report.above), back.amounts, amount_in(back.report.below))
}

// [350, 350, 350] converts to [700, 350].
fn deeper_model() -> Plan { Plan(Grid([0, 10, 20, 30]), Grid([0, 20, 40])) }

fn from_deeper(bottom_layer: Int) -> (i128, List<Int>, i128) {
  ends_and_amounts(deeper_model(), [350, 350, 350], [700, bottom_layer])
}

test "the same water beyond the instruments doesn't come back" {
  back = deeper_model().bring_back([350, 350, 350], [700, 700])
  expect back.amounts == [350, 350, 350]
  expect "{back.report}" == "left out 350 from depths 30 to 40"
}

test "the pieces keep what they had, if that's between the covered share and the revised amount" {
  expect from_deeper(350) == (0, [350, 350, 350], 0)
  expect from_deeper(500) == (0, [350, 350, 350], 150)
}

test "otherwise they end with the nearer of the two" {
  expect from_deeper(801) == (0, [350, 350, 401], 400)
  expect from_deeper(300) == (0, [350, 350, 300], 0)
}

test "with a layer held, only the covered part's change can be unplaced" {
  held = [false, false, true]
  same = deeper_model().bring_back_holding([350, 350, 350], [700, 700], held)
  expect same.amounts == [350, 350, 350] and same.report.unplaced.is_empty()
  expect same.report.gaps.below == :left_out(Depths { top: 30, bottom: 40 }, 350)

  saltier = deeper_model().bring_back_holding([350, 350, 350], [700, 800], held)
  expect saltier.amounts == [350, 350, 350]
  expect saltier.report.gaps.below == :left_out(Depths { top: 30, bottom: 40 }, 400)
  expect saltier.report.unplaced == [Unplaced { layer: 1, amount: 50 }]
}

test "a sliver doesn't get a deep layer's salt" {
  back = Plan(Grid([0, 10, 20, 30]), Grid([0, 29, 1000])).bring_back([100, 200, 300], [570, 1001])
  expect back.amounts == [100, 200, 300]
  expect back.report.below == :left_out(Depths { top: 30, bottom: 1000 }, 971)
}

test "only the covered part counts toward the range, and the rest adds to the layers beyond it" {
  plan = Plan(Grid([0, 10, 20, 30]), Grid([5, 25, 40, 50]))
  back = plan.bring_back([100, 200, 300], [420, 160, 7])
  expect back.amounts == [107, 213, 300]
  expect back.report.below == :left_out(Depths { top: 30, bottom: 50 }, 17)
  expect ends_and_amounts(plan, [100, 200, 300], [420, 480, 7]) == (0, [105, 210, 315], 327)
}

test "each end may have its own partly covered layer" {
  plan = Plan(Grid([10, 20, 30, 40]), Grid([0, 20, 35, 50]))
  expect plan.convert([100, 200, 300]).amounts == [100, 350, 150]

  back = plan.bring_back([100, 200, 300], [260, 350, 120])
  expect back.amounts == [130, 200, 270]
  expect "{back.report}" == "left out 130 from depths 0 to 10, and left out 0 from depths 40 to 50"
}

test "a layer that passes both ends divides its rest between them" {
  plan = Plan(Grid([10, 20, 30]), Grid([0, 60]))
  expect ends_and_amounts(plan, [100, 100], [602]) == (100, [101, 100], 301)
  expect ends_and_amounts(plan, [100, 100], [-60]) == (-10, [-10, -10], -30)
  expect ends_and_amounts(plan, [-100, -100], [-602]) == (-100, [-101, -100], -301)
}

test "halves round away from zero, in the covered share and in the upper part" {
  sign = each(1, -1)
  plan = Plan(Grid([1, 3]), Grid([0, 4]))
  expect ends_and_amounts(plan, [0], [sign * 7]) == (sign * 2, [sign * 4], sign * 1)
}

test "nothing wraps, however large the depths and amounts are" {
  half = 4611686018427387904
  expect ends_and_amounts(Plan(Grid([0, 1]), Grid([0, 2])), [0], [most]) == (0, [half], half - 1)
  expect ends_and_amounts(Plan(Grid([0, 1]), Grid([least, most])), [0], [most])
    == (half, [0], half - 1)
}

test "what the pieces started with needn't fit in an Int" {
  plan = Plan(Grid([0, 1, 2]), Grid([0, 4]))
  expect ends_and_amounts(plan, [most, most], [8]) == (0, [4, 4], 0)
  expect ends_and_amounts(plan, [least, least], [8]) == (0, [2, 2], 4)
}
