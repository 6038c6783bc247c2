test "grids with the same ends have no gaps" {
  report = report_of(Grid([0, 3, 10]), Grid([0, 10]), 0, 0)
  expect report.is_covered() and report.left_out() == 0
  expect "{report}" == "covered every depth"
}

test "a shorter target leaves out both ends" {
  report = report_of(Grid([0, 10]), Grid([2, 7]), 20, 30)
  expect not report.is_covered() and report.left_out() == 50
  expect "{report}" == "left out 20 from depths 0 to 2, and left out 30 from depths 7 to 10"
}

test "a longer target is unfilled at that end" {
  report = report_of(Grid([0, 10]), Grid([0, 12]), 0, 0)
  expect report == Report { above: none, below: :unfilled(Depths { top: 10, bottom: 12 }) }
  expect not report.is_covered() and report.left_out() == 0
}

test "the depths between grids that don't meet belong to neither" {
  shallow = Grid([0, 10])
  deep = Grid([20, 30])
  expect "{report_of(shallow, deep, 5, 0)}"
    == "left out 5 from depths 0 to 10, and had nothing for depths 20 to 30"
  expect "{report_of(deep, shallow, 0, 5)}"
    == "had nothing for depths 0 to 10, and left out 5 from depths 20 to 30"
}

test "a change that's brought back keeps the depths that it doesn't reach, at either end" {
  expect "{report_back(Grid([0, 10]), Grid([2, 7]), 0, 0)}"
    == "kept depths 0 to 2 as they were, and kept depths 7 to 10 as they were"
  expect "{report_back(Grid([20, 30]), Grid([0, 10]), 5, 0)}"
    == "left out 5 from depths 0 to 10, and kept depths 20 to 30 as they were"
}

test "a report of held layers adds what's unplaced to its gaps" {
  report = HeldReport {
    gaps: report_of(Grid([0, 10]), Grid([0, 7]), 0, 30),
    unplaced: [Unplaced { layer: 1, amount: -4 }],
  }

  expect not report.is_complete() and report.left_out() == 26
  expect "{report}"
    == "left out 30 from depths 7 to 10, and had no room for a change of -4 in layer 1 of the target"
}

test "with nothing unplaced, it says just what its gaps do" {
  gaps = report_of(Grid([0, 10]), Grid([0, each(7, 10, 12)]), 0, 30)
  report = HeldReport { gaps, unplaced: [] }
  expect report.is_complete() == gaps.is_covered() and report.left_out() == gaps.left_out()
  expect "{report}" == "{gaps}"
}

test "an unplaced gain and loss don't hide each other" {
  report = HeldReport {
    gaps: report_of(Grid([0, 10]), Grid([0, 10]), 0, 0),
    unplaced: [Unplaced { layer: 0, amount: 5 }, Unplaced { layer: 2, amount: -5 }],
  }

  expect not report.is_complete() and report.left_out() == 0
}
