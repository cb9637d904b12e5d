import ./test_traces { scheduled, unscheduled }

test "a stall is charged to the requests that it held up" {
  latencies = measure(scheduled(5, [(0, 100, 135), (1, 135, 137), (2, 137, 139)]))
  expect latencies.raw == [35, 2, 2]
  expect latencies.corrected == [35, 27, 19]
  expect latencies.never_sent == 2
}

test "a skipped slot doesn't shift the requests after it" {
  latencies = measure(scheduled(5, [(0, 100, 135), (4, 140, 142)]))
  expect latencies.corrected == [35, 2]
  expect latencies.never_sent == 3
  expect latencies.sent_early == 0
}

test "an early request is measured from its send, even if it finished before it was due" {
  latencies = measure(scheduled(5, [(1, 109, 112), (4, 112, 115)]))
  expect latencies.corrected == [3, 3]
  expect latencies.sent_early == 2
}

test "evenly spaced sends aren't taken for a schedule" {
  latencies = measure(unscheduled([(0, 1), (10, 11), (20, 65), (65, 66)]))
  expect latencies.corrected == [1, 1, 45, 1]
  expect latencies.never_sent == 0
}

test "a scheduled request is placed by when it was due, whether it went out late, early or never" {
  // Slots 0 and 4 went out during the range, and slots 1 and 3 didn't.
  trace = scheduled(5, [(0, 115, 116), (1, 150, 190), (3, 105, 107), (4, 125, 126)])
  latencies = measure(trace, Range { from: 10, to: 40 })
  expect latencies.raw == [40, 2]
  expect latencies.corrected == [80, 2]
  expect latencies.never_sent == 1 and latencies.sent_early == 1
  expect latencies.outside == Counts { sent: 2, never_sent: 0 }
}

test "an unscheduled request is placed from the earliest send, wherever that's listed" {
  trace = unscheduled([(510, 590), (520, 522), (500, 503), (519, 523)])
  latencies = measure(trace, Range { from: 10, to: 20 })
  expect latencies.raw == [80, 4]
  expect latencies.outside == Counts { sent: 2, never_sent: 0 }
}
