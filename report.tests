test "grids with the same ends have no gaps" {
  report = report_of(Grid([0, 3, 10]), Grid([0, 10]), 0, 0)
  expect report.is_covered() and report.left_out() == 0
  expect "{report}" == "covered every depth"
}

test "a shorter target leaves out both ends" {
  report = report_of(Grid([0, 10]), Grid([2, 7]), 20, 30)
  expect not report.is_covered() and report.left_out() == 50
  expect "{report}" == "left out 20 from depths 0 to 2, and left out 30 from depths 7 to 10"
}

test "a longer target is unfilled at that end" {
  report = report_of(Grid([0, 10]), Grid([0, 12]), 0, 0)
  expect report == Report { above: none, below: :unfilled(Depths { top: 10, bottom: 12 }) }
  expect not report.is_covered() and report.left_out() == 0
}

test "the depths between grids that don't meet belong to neither" {
  shallow = Grid([0, 10])
  deep = Grid([20, 30])
  expect "{report_of(shallow, deep, 5, 0)}"
    == "left out 5 from depths 0 to 10, and had nothing for depths 20 to 30"
  expect "{report_of(deep, shallow, 0, 5)}"
    == "had nothing for depths 0 to 10, and left out 5 from depths 20 to 30"
}
