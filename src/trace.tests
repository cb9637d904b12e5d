const three_a_second = Schedule {
  start: 500,
  pace: Pace { requests: 3, period: 1_000_000_000 },
  count: 4,
}

test "due times don't drift when the interval isn't a whole number of nanoseconds" {
  expect three_a_second.due(0) == 500
  expect three_a_second.due(1) == 333_333_833
  expect three_a_second.due(3_000_000_000) == 1_000_000_000_000_000_500
}

test "a slot takes one request, and the rest were never sent" {
  request = Request { sent: 600, finished: 700 }
  var trace = ScheduledTrace(three_a_second)
  expect trace.never_sent() == 4

  trace.add(3, request)
  expect trace.add(3, request) fails :already_used
  expect trace.add(4, request) fails :outside_schedule
  expect trace.never_sent() == 3
}

type Small = Int where 1 <= it <= 20

test "a range has just the slots whose places are in it" (
  requests: Small,
  period: Small,
  count: Small,
  from: Small,
  length: Small?,
) {
  schedule = Schedule { start: 500, pace: Pace { requests, period }, count }
  range = Range { from: from - 1, to: length.map(nanos => Place(from - 1 + nanos)) }
  slots = schedule.slots_in(range)
  expect slots.end <= count
  for slot in 0..count {
    expect (slots.first <= slot < slots.end) == range.has(slot * period / requests)
  }
}

test "slots are found at the limits of a schedule and a range" {
  most = Int.max_value()
  pace = Pace { requests: each(1, most), period: most }
  schedule = Schedule { start: most, pace, count: most }
  last_place = schedule.place(most - 1)
  expect schedule.slots_in(Range { from: last_place, to: i128.max_value() })
    == Slots { first: most - 1, end: most }
}
