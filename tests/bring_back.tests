// Examples of bringing back a model's change.

import regrid { BringBackError, Converted, Depths, Grid, Plan, Report }
import ./helpers { bring_back, from_halves, halves, least, most }

test "no change brings back the original, which a plain conversion blurs" {
  expect from_halves([188, 412]).amounts == [100, 200, 300]
  expect Plan(Grid([0, 15, 30]), Grid([0, 10, 20, 30])).convert([188, 412]).amounts
    == [125, 200, 275]
}

test "a change is shared by thickness" { expect from_halves([218, 382]).amounts == [120, 200, 280] }

test "a gain stops at a piece's ceiling, which a revised layer may raise" {
  expect from_halves([188, 442]).amounts == [100, 230, 300]
  expect from_halves([188, 480]).amounts == [100, 248, 320]
}

test "a loss stops at a piece's floor, which a revised layer may lower" {
  expect from_halves([158, 412]).amounts == [100, 170, 300]
  expect from_halves([0, 412]).amounts == [0, 112, 300]
  expect from_halves([-15, 412]).amounts == [-10, 107, 300]
}

test "half a unit of change rounds away from zero" {
  plan = Plan(Grid([0, 1, 2, 3, 4]), Grid([0, 1, 3, 4]))
  expect plan.bring_back([10, 20, 30, 40], [10, 51, 40]).amounts == [10, 21, 30, 40]
  expect plan.bring_back([10, 20, 30, 40], [10, 49, 40]).amounts == [10, 19, 30, 40]
}

test "a layer that the source doesn't reach is left out" {
  plan = Plan(Grid([0, 10, 20, 30]), Grid([5, 25, 40, 50]))
  report = Report {
    above: :kept(Depths { top: 0, bottom: 5 }),
    below: :left_out(Depths { top: 30, bottom: 50 }, 7),
  }

  expect plan.convert([100, 200, 300]).amounts == [400, 150, 0]
  expect plan.bring_back([100, 200, 300], [420, 150, 7])
    == Converted { amounts: [107, 213, 300], report }
}

test "depths that only the source covers are said to be kept, unlike in a conversion" {
  back = bring_back([0, 10, 20, 30], [5, 25, 30], [100, 200, 300], [400, 150])
  expect back.amounts == [100, 200, 300]
  expect "{back.report}" == "kept depths 0 to 5 as they were"

  converted = Plan(Grid([5, 25, 30]), Grid([0, 10, 20, 30])).convert([400, 150])
  expect "{converted.report}" == "had nothing for depths 0 to 5"
}

test "a gap that holds no whole layer may still leave some out" {
  back = bring_back([0, 10], [-5, 15], [100], [130])
  expect back.amounts == [100]
  expect back.report.above == :left_out(Depths { top: -5, bottom: 0 }, 15)
  expect back.report.below == :left_out(Depths { top: 10, bottom: 15 }, 15)
}

test "if the grids only touch, or don't meet, all that was revised is left out" {
  target = each([10, 15, 20], [11, 15, 20], [-9, -5, 0], [-9, -5, -1])
  back = bring_back([0, 4, 10], target, [3, 4], [most, most])
  expect back.amounts == [3, 4]
  end = if target[0] < 0 { back.report.above } else { back.report.below }
  expect end == :left_out(Depths { top: target[0], bottom: target[2] }, 2 * i128(most))
}

test "an identical grid brings back the revised amounts" {
  expect bring_back([0, 10, 30], [0, 10, 30], [5, 6], [-7, 900]).amounts == [-7, 900]
}

test "both profiles have to fit their grids, and the original is checked first" {
  expect bring_back([0, 10, 30], [0, 10, 30], [5, 6, 7], [1]) fails :wrong_size(2, 3)
  expect bring_back([0, 10, 30], [0, 10, 30], [5, 6], [1]) fails :wrong_size(2, 1)
  expect bring_back([0, 10, 30], [0, 30], [5, 6], []) fails :wrong_size(1, 0)
}

test "the first source layer that would overflow is refused" {
  expect bring_back([0, 2], [0, 1, 2], [most], [most, 1]) fails :overflow(0)
  expect bring_back(
    [0, 1, 3, 5],
    [0, 1, 2, 3, 4, 5],
    [0, 0, 0],
    [0, least, -1, most, 1],
  ) fails :overflow(1)
}

test "an overflow along the way is no reason to refuse" {
  expect Plan(Grid([0, 1, 2]), Grid([0, 2])).convert([most, most]) fails :overflow(0)
  expect bring_back([0, 1, 2], [0, 2], [most, most], [1]).amounts == [0, 1]
  expect bring_back([0, 3], [0, 1, 2, 3], [0], [most, most, least]).amounts == [most - 1]
}

test "a layer may span every depth, and go from one end of the Ints to the other" {
  expect bring_back([least, most], [least, most], [least], [most]).amounts == [most]
  expect bring_back([least, least + 1, most], [least, most], [least, most], [least]).amounts
    == [least, 0]
}

test "detail within a target layer survives, and may not convert to what was revised" {
  expect from_halves([300, 300]).amounts == [175, 200, 225]
  expect halves().convert([175, 200, 225]).amounts == [272, 328]
}

test "a mixed halocline comes back with a peak and a dip, which a plain conversion avoids" {
  (source, target) = ([0, 10, 20, 30, 40], [0, 10, 30, 40])
  expect bring_back(source, target, [100, 100, 300, 300], [200, 400, 200]).amounts
    == [200, 100, 300, 200]
  expect Plan(Grid(target), Grid(source)).convert([200, 400, 200]).amounts == [200; 4]
}

test "changes that cancel can still move units between layers, again and again" {
  plan = Plan(Grid([0, 10, 20, 30, 40]), Grid([0, 10, 30, 40]))
  var profile: List<Int> = [10_000, 20_000, 20_000, 30_000]
  for _ in 0..100 {
    for change in [2, -1, -1] {
      var in_model = plan.convert(profile).amounts
      in_model[1] += change
      profile = plan.bring_back(profile, in_model).amounts
    }
  }

  expect profile == [10_000, 19_900, 20_100, 30_000]
}

test "a station's loop keeps the model's one change, and blurs nothing" {
  to_model = Plan(Grid([0, 10, 20, 30]), Grid([0, 15, 30]))
  var profile: List<Int> = [100, 200, 300]
  for step in 0..100 {
    var in_model = to_model.convert(profile).amounts
    if step == 0 {
      in_model[0] += 30
      in_model[1] -= 30
    }

    profile = to_model.bring_back(profile, in_model).amounts
    expect profile == [120, 200, 280]
  }
}

expect "{BringBackError.wrong_size(1, 3)}" == "the grid has 1 layer, but the profile has 3"

expect "{BringBackError.overflow(4)}"
  == "the amount for layer 4 of the source doesn't fit in 64 bits"
