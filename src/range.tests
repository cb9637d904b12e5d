test "a range has its start and not its end" {
  range = Range { from: 10, to: 20 }
  expect range.has(each(Place(10), 19))
  expect not range.has(each(Place(9), 20))
  expect whole_run.has(each(Place(0), i128.max_value()))
}

test "windows begin where the range does, and the last stops at its end" {
  grid = Grid { range: Range { from: 10, to: 35 }, length: 20 }
  expect grid.window(0) == Range { from: 10, to: 30 }
  expect grid.window(1) == Range { from: 30, to: 35 }
  expect grid.index_of(29) == 0 and grid.index_of(30) == 1
}
