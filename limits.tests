import /tests/helpers { least, most }

fn limits(target: [Int], revised: [Int]) -> Limits {
  limits_of(Grid([0, 10, 20, 30]), Grid(target), [100, 300, 200], revised)
}

test "either profile may set either limit" {
  within = limits([0, 15, 30], [200, 400])
  expect within.floor(10) == 100 and within.ceiling(10) == 300
  beyond = limits([0, 15, 30], [480, -15])
  expect beyond.floor(10) == -10 and beyond.ceiling(10) == 320
}

test "a revised layer counts for just what its pieces should end with" {
  partly = limits([25, 40, 50], [480, each(least, 0, most)])
  expect partly.floor(10) == 100 and partly.ceiling(10) == 320
}

test "limits are rounded outward, whatever their sign" {
  positive = limits_of(Grid([0, 3]), Grid([0, 3]), [10], [10])
  expect positive.floor(2) == 6 and positive.ceiling(2) == 7
  negative = limits_of(Grid([0, 3]), Grid([0, 3]), [-10], [-10])
  expect negative.floor(2) == -7 and negative.ceiling(2) == -6
}

test "a thin layer's concentration may give a thick piece limits of 127 bits" {
  extreme = limits_of(Grid([0, 1]), Grid([0, 1]), [least], [most])
  thickest = u64.max_value()
  expect extreme.floor(thickest) == i128(least) * thickest
  expect extreme.ceiling(thickest) == i128(most) * thickest
}
