test "only the depths that the source covers are in a piece" {
  target = Grid([-9, 0, 5, 25, 40, 50])
  parts = List.filled_by(5, layer => parts_of(Grid([0, 10, 30]), target, [10, 20], layer, 30))
  expect parts.map(part => part.covered.map(covered => covered.thickness()))
    == [none, 5, 20, 5, none]
}

test "a layer with no pieces is all left out, at its own end" {
  (source, target) = (Grid([0, 10]), Grid([-5, 0, 10, 15]))
  expect parts_of(source, target, [4], 0, 7) == Parts { above: 7, covered: none, below: 0 }
  expect parts_of(source, target, [4], 2, 7) == Parts { above: 0, covered: none, below: 7 }
}
