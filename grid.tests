test "a grid has a layer between each pair of boundaries" {
  grid = Grid([-2, 0, 5, 20])
  expect grid.layer_count() == 3 and grid.top() == -2 and grid.bottom() == 20
  expect [0, 1, 2].map(layer => grid.thickness(layer)) == [2, 5, 15]
}

test "one layer may span every Int" {
  expect Grid([Int.min_value(), Int.max_value()]).thickness(0) == u64.max_value()
}

test "a grid needs a layer" {
  expect Grid([]) fails :no_layers
  expect Grid([7]) fails :no_layers
}

test "the first boundary that's out of order is named" {
  expect Grid([0, 5, 5, 4]) fails :not_increasing(2)
  expect Grid([9, 3]) fails :not_increasing(1)
}

expect "{GridError.no_layers}" == "a grid needs at least two boundaries"
expect "{GridError.not_increasing(2)}" == "boundary 2 isn't deeper than the one before it"
