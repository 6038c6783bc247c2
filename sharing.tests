fn shares(amount: i128, pieces: [(u64, i128)]) -> List<i128> {
  share_out(amount, pieces.map(((thickness, room)) => Space { thickness, room }))
}

test "pieces with room to spare share by thickness" {
  expect shares(30, [(10, 99), (5, 99)]) == [20, 10]
  expect shares(0, [(10, 99), (5, 0)]) == [0, 0]
}

test "running totals are rounded, and a half rounds up" {
  expect shares(10, [(1, 9), (1, 9), (1, 9)]) == [3, 4, 3]
  expect shares(2, [(1, 9), (1, 9), (1, 9), (1, 9)]) == [1, 0, 1, 0]
}

test "what one piece has no room for may fill another" {
  expect shares(30, [(1, 99), (1, 12), (1, 2)]) == [16, 12, 2]
  expect shares(30, [(1, 16), (1, 12), (1, 2)]) == [16, 12, 2]
}

test "nothing is rounded until all is placed" {
  expect shares(5, [(1, 9), (1, 1), (1, 9), (1, 9)]) == [1, 1, 2, 1]
}

test "products may be wider than 128 bits" {
  thick: u64 = 1 << 62
  large = i128(1) << 100
  expect shares(3 * large, [(thick, i128.max_value()), (thick, large - 1), (thick, large)])
    == [large + 1, large - 1, large]
}

test "the excess is what no piece has room for" {
  pieces = [Space { thickness: 1, room: 4 }, Space { thickness: 9, room: 0 }]
  expect [0, 3, 4, 5, 9].map(amount => excess(amount, pieces)) == [0, 0, 0, 1, 5]
  expect excess(i128.max_value(), [Space { thickness: 1, room: i128.max_value() - 1 }; 3]) == 0
}
