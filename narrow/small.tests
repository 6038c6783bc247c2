import ./exact { max_thickness }

test "a straight profile keeps its slope, and a peak is flat" {
  expect fit([10; 3], [100, 200, 300]) == 50 and fit([10; 3], [-100, -200, -300]) == -50
  expect fit([10; 3], [100, 300, 200]) == 0
}

test "a slope moves some of the amount to one end, and a tie rounds up" {
  expect share(5, 10, 100, 40) == 40 and share(5, 10, 100, -40) == 60
  expect share(1, 6, 9, 0) == 2 and share(1, 6, -9, 0) == -1
}

test "the largest amounts are shared in the thickest layer" {
  amount = max_product / max_thickness * each(1, -1)
  expect share(max_thickness / 2, max_thickness, amount, amount) == amount / 4
}
