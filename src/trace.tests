const three_a_second = Schedule {
  start: 500,
  pace: Pace { requests: 3, period: 1_000_000_000 },
  count: 4,
}

test "due times don't drift when the interval isn't a whole number of nanoseconds" {
  expect three_a_second.due(0) == 500
  expect three_a_second.due(1) == 333_333_833
  expect three_a_second.due(3_000_000_000) == 1_000_000_000_000_000_500
}

test "a slot takes one request, and the rest were never sent" {
  request = Request { sent: 600, finished: 700 }
  var trace = ScheduledTrace(three_a_second)
  expect trace.never_sent() == 4

  trace.add(3, request)
  expect trace.add(3, request) fails :already_used
  expect trace.add(4, request) fails :outside_schedule
  expect trace.never_sent() == 3
}
