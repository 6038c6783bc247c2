// Examples of bringing back a change while some layers are held.

import regrid { BroughtBack, Depths, Grid, HeldReport, Plan, Report, Unplaced }
import ./helpers { from_halves, halves, hold, least, most }

// An answer with no gaps, and with these amounts unplaced in these target layers.
fn leaving(amounts: [Int], unplaced: [(Size, i128)]) -> BroughtBack {
  report = HeldReport {
    gaps: Report { above: none, below: none },
    unplaced: unplaced.map(((layer, amount)) => Unplaced { layer, amount }),
  }

  BroughtBack { amounts, report }
}

fn complete(amounts: [Int]) -> BroughtBack { leaving(amounts, []) }

test "a held layer's share goes to the other pieces" {
  expect from_halves([218, 382], holding: [1]) == complete([130, 200, 270])
  expect from_halves([218, 382], holding: [0]) == complete([100, 220, 280])
  expect from_halves([218, 382], holding: [2]) == complete([120, 180, 300])
  expect from_halves([218, 402], holding: [0, 2]) == complete([100, 220, 300])
}

test "the others stop at their limits, which a held layer may set" {
  plan = Plan(Grid([0, 10, 20, 30, 40]), Grid([0, 40]))
  original = [100, 290, 200, 300]
  expect hold([0], plan, original, [950]) == complete([100, 300, 250, 300])
  expect hold([3], plan, original, [950]) == complete([125, 300, 225, 300])
  expect hold([1], plan, original, [830]) == complete([100, 290, 170, 270])
}

test "running totals are rounded across a held layer" {
  plan = Plan(Grid([0, 1, 2, 3, 4, 5]), Grid([0, 1, 4, 5]))
  original = [10, 20, 30, 40, 50]
  expect hold([2], plan, original, [10, 93, 50]) == complete([10, 22, 30, 41, 50])
  expect hold([2], plan, original, [10, 87, 50]) == complete([10, 18, 30, 39, 50])
}

test "the gaps are reported as usual" {
  plan = Plan(Grid([0, 10, 20, 30]), Grid([5, 25, 40, 50]))
  gaps = Report {
    above: :kept(Depths { top: 0, bottom: 5 }),
    below: :left_out(Depths { top: 30, bottom: 50 }, 7),
  }

  expect hold([1], plan, [100, 200, 300], [420, 150, 7])
    == BroughtBack { amounts: [120, 200, 300], report: HeldReport { gaps, unplaced: [] } }
}

test "depths that only the source covers are said to be kept, beside what's unplaced" {
  plan = Plan(Grid([0, 10, 20, 30]), Grid([5, 25, 30]))
  expect "{hold([0, 1, 2], plan, [100, 200, 300], [430, 150]).report}"
    == "kept depths 0 to 5 as they were, and had no room for a change of 30 in layer 0 of the target"
}

test "a layer that passes both ends leaves out the same, whatever is held" {
  plan = Plan(Grid([10, 20, 30]), Grid([0, 60]))
  gaps = Report {
    above: :left_out(Depths { top: 0, bottom: 10 }, 100),
    below: :left_out(Depths { top: 30, bottom: 60 }, 301),
  }

  expect hold([0], plan, [100, 100], [602])
    == BroughtBack { amounts: [100, 101], report: HeldReport { gaps, unplaced: [] } }

  both = hold([0, 1], plan, [100, 100], [602])
  expect both.amounts == [100, 100] and both.report.left_out() == 402
  expect "{both.report}"
    == "left out 100 from depths 0 to 10, and left out 301 from depths 30 to 60, and had no room for a change of 1 in layer 0 of the target"
}

test "on an identical grid, a held layer's whole change is unplaced" {
  back = hold([0], Plan(Grid([0, 10, 30]), Grid([0, 10, 30])), [5, 6], [-7, 900])
  expect back.amounts == [5, 900]
  expect "{back.report}"
    == "covered every depth, and had no room for a change of -12 in layer 0 of the target"
}

test "if the grids don't meet, nothing is unplaced" {
  back = hold([0], Plan(Grid([0, 10]), Grid([20, 30])), [8], [5])
  expect back.amounts == [8] and back.report.unplaced.is_empty()
  expect "{back.report}" == "kept depths 0 to 10 as they were, and left out 5 from depths 20 to 30"
}

test "a change comes back through a narrow plan, with a layer held or without" {
  source = Grid([0, 10, 20, 30, 40, 50, 60, 70, 80])
  plan = Plan(source, Grid([0, 15, 25, 35, 45, 55, 65, 75, 90]))
  original = [100, 200, 300, 400, 500, 600, 700, 800]
  expect plan.convert(original).amounts == [188, 250, 350, 450, 550, 650, 762, 400]

  revised = [218, 220, 350, 450, 550, 650, 762, 1260]
  gaps = Report { above: none, below: :left_out(Depths { top: 80, bottom: 90 }, 840) }
  usual = plan.bring_back(original, revised)
  expect usual.amounts == [120, 195, 285, 400, 500, 600, 700, 820] and usual.report == gaps

  back = hold([1], plan, original, revised)
  expect back.amounts == [130, 200, 270, 400, 500, 600, 700, 820]
  expect back.report == HeldReport { gaps, unplaced: [] }
}

test "there has to be a yes or no for each layer, which is checked after both profiles" {
  plan = halves()
  original = [100, 200, 300]
  expect plan.bring_back_holding(original, [218, 382], [false, true]) fails :wrong_held_size(3, 2)
  expect plan.bring_back_holding(original, [218, 382], []) fails :wrong_held_size(3, 0)
  expect plan.bring_back_holding(original, [218, 382], [false; 4]) fails :wrong_held_size(3, 4)
  expect plan.bring_back_holding(original, [218], [false, true]) fails :wrong_size(2, 1)
  expect plan.bring_back_holding([100], [218], [false, true]) fails :wrong_size(3, 1)
}

fn refusal(plan: Plan, original: [Int], revised: [Int], held: [Bool]) -> Text {
  _ = plan.bring_back_holding(original, revised, held) catch error { return "{error}" }
  panic("it wasn't refused")
}

test "a refusal says whether a profile or the list of what's held has the wrong size" {
  plan = Plan(Grid([0, 10, 20, 30]), Grid([5, 25, 30]))
  expect refusal(plan, [100, 200, 300], [400, 150], [false, true])
    == "the grid has 3 layers, but the list of what's held has 2"
  expect refusal(plan, [100, 200], [400, 150], [false, true])
    == "the grid has 3 layers, but the profile has 2"
  expect refusal(Plan(Grid([0, 1]), Grid([0, 1])), [1], [1], [])
    == "the grid has 1 layer, but the list of what's held has 0"
}

test "if all of a layer's pieces are held, its whole change is unplaced" {
  expect from_halves([218, 382], holding: [0, 1]) == leaving([100, 200, 270], [(0, 30)])
  expect from_halves([218, 382], holding: [0, 1, 2])
    == leaving([100, 200, 300], [(0, 30), (1, -30)])
  expect from_halves([188, 412], holding: [0, 1, 2]) == complete([100, 200, 300])
}

test "a gain that's left once the others reach their ceilings is unplaced" {
  expect from_halves([188, 442], holding: [1]) == leaving([100, 200, 300], [(1, 30)])
  expect from_halves([250, 412], holding: [0]) == complete([100, 262, 300])
  expect from_halves([251, 412], holding: [0]) == leaving([100, 262, 300], [(0, 1)])
}

test "a loss that's left once the others reach their floors is unplaced, and none goes negative" {
  expect from_halves([150, 412], holding: [0]) == complete([100, 162, 300])
  expect from_halves([0, 412], holding: [1]) == leaving([0, 200, 300], [(0, -88)])
}

test "a held layer counts toward its target layer's thickness" {
  // The revised 480 is 32 for each unit of depth, and not 48.
  expect from_halves([188, 480], holding: [1]) == leaving([100, 200, 320], [(1, 48)])
}

test "what's unplaced needn't fit in an Int" {
  back = hold([0, 1], Plan(Grid([0, 1, 2]), Grid([0, 2])), [most, most], [least])
  expect back == leaving([most, most], [(0, least - 2 * i128(most))])
}

test "only a layer that isn't held can overflow" {
  plan = Plan(Grid([0, 2, 3]), Grid([0, 1, 2, 3]))
  expect hold([1], plan, [most, 0], [most, 1, 0]) fails :overflow(0)
  expect hold([0], plan, [most, 0], [most, 1, 0]).amounts == [most, 0]
}

// This is the second example in README.md, and then its limit on holding.
test "a station keeps its sensor's layer, and is told of a change that had no room" {
  has_sensor = [false, true, false]
  back = halves().bring_back_holding([100, 200, 300], [218, 382], has_sensor)
  expect back.amounts == [130, 200, 270] and back.report.is_complete()

  report = halves().bring_back_holding([100, 200, 300], [188, 442], has_sensor).report
  expect not report.is_complete() and report.left_out() == 30
  expect "{report}"
    == "covered every depth, and had no room for a change of 30 in layer 1 of the target"
}
