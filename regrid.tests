import random
import /tests/helpers { convert, least, most }
import /tests/samples

test "merged layers are added up" {
  expect convert([0, 1, 5, 6, 9], [0, 5, 9], [1, 20, 300, 4000]).amounts == [21, 4300]
}

test "totals are rounded, and not each layer" {
  expect convert([0, 3], [0, 1, 2, 3], [10]).amounts == [3, 4, 3]
}

test "a steady profile stays steady when every total is a tie" {
  expect convert([0, 2, 4, 6, 8, 10], [1, 3, 5, 7, 9], [1; 5]).amounts == [1; 4]
}

test "an inner layer slopes, and the top and bottom ones don't" {
  expect convert([0, 10, 20, 30], [0, 15, 30], [100, 200, 300]).amounts == [188, 412]
  expect convert([0, 4, 8, 12], [0, 2, 4, 5, 6, 7, 8, 10, 12], [64, 128, 192]).amounts
    == [32, 32, 26, 30, 34, 38, 96, 96]
}

test "a sharp step stays sharp" {
  expect convert([0, 2, 4, 6, 8], [0, 1, 2, 3, 4, 5, 6, 7, 8], [0, 0, 90, 90]).amounts
    == [0, 0, 0, 0, 45, 45, 45, 45]
}

test "what the target doesn't cover is reported" {
  converted = convert([0, 10, 20, 30], [15, 25, 40, 50], [100, 200, 300])
  expect converted.amounts == [262, 150, 0]
  expect converted.report.above == :left_out(Depths { top: 0, bottom: 15 }, 188)
  expect converted.report.below == :unfilled(Depths { top: 30, bottom: 50 })
}

test "grids that only touch, or don't meet, share nothing" {
  converted = convert([0, 4, 10], each([10, 20], [11, 20], [-9, 0], [-9, -1]), [3, 4])
  expect converted.amounts == [0] and converted.report.left_out() == 7
}

test "a plan and a buffer can be used again" {
  plan = Plan(Grid([0, 10, 20, 30]), Grid([0, 15, 30]))
  var out = [0, 0]
  expect plan.convert_into([100, 200, 300], edit out).is_covered() and out == [188, 412]
  expect plan.convert_into([300, 200, 100], edit out).is_covered() and out == [413, 187]
}

test "a profile has to fit its grid" {
  expect convert([0, 1, 2], [0, 2], []) fails :wrong_size(2, 0)
  expect convert([0, 1, 2], [0, 2], [1, 2, 3]) fails :wrong_size(2, 3)
}

test "a profile with the wrong size leaves the buffer as it was" {
  plan = Plan(Grid([0, 10, 20, 30]), Grid([0, 15, 30]))
  var out = [7, 9]
  expect plan.convert_into([100, 200], edit out) fails error
    and "{error}" == "the grid has 3 layers, but the profile has 2"
  expect out == [7, 9]
}

test "a layer that would overflow is refused" {
  expect convert([0, 1, 2, 3], [0, 1, 3], [0, most, 1]) fails :overflow(1)
  expect convert([0, 1, 2], [0, 2], [least, -1]) fails :overflow(0)
}

test "totals may be larger than an Int" {
  converted = convert([0, 2, 4, 6, 8], [5, 7, 8], [most; 4])
  expect converted.amounts == [most, most / 2]
  expect converted.report.left_out() == i128(most) * 5 / 2 + 1
}

test "a layer may span every depth" {
  expect convert([least, most], [least, 0, most], [least]).amounts == [least / 2, least / 2]
}

fn convert_both_ways(source: [Int], target: [Int], amounts: [Int]) {
  plan = Plan(Grid(source), Grid(target))
  var out = List.filled(target.size - 1, -1)
  converted = plan.convert(amounts) catch error {
    expect plan.convert_into(amounts, edit out) fails found and found == error
    return
  }

  expect plan.convert_into(amounts, edit out) == converted.report
  expect out == converted.amounts
}

// The claims are checked on these calls, which take paths that generated plans don't.
test "a new list and a used buffer get the same amounts" (seed: u64) {
  var rng = random.new(seed)
  (source, target, amounts) = samples.long_case(edit rng, rng.between(7, 300), rng.between(7, 300))
  convert_both_ways(source, target, amounts)
  convert_both_ways(source, target, samples.amounts(edit rng, amounts.size, 62))

  thick = samples.boundaries(edit rng, 64)
  huge = samples.amounts(edit rng, thick.size - 1, 64)
  convert_both_ways(thick, samples.boundaries(edit rng, 64), huge)
}

expect "{ConvertError.wrong_size(1, 3)}" == "the grid has 1 layer, but the profile has 3"
expect "{ConvertError.overflow(4)}" == "the amount for layer 4 of the target doesn't fit in 64 bits"
