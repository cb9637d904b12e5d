test "a range has its start and not its end" {
  range = Range { from: 10, to: 20 }
  expect range.has(each(Place(10), 19))
  expect not range.has(each(Place(9), 20))
  expect whole_run.has(each(Place(0), i128.max_value()))
}
