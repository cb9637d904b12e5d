import ./latencies { measure }
import ./test_traces { scheduled, unscheduled }

test "a worker that stalls and then gives up is measured three ways" {
  trace = scheduled(5, [(0, 100, 140), (1, 140, 141), (2, 141, 142)])
  expect summarize(measure(trace), [50, 90]).rows == [
    Row { percent: 50, raw: 1, corrected: 31, with_unsent: 40 },
    Row { percent: 90, raw: 40, corrected: 40, with_unsent: none },
  ]
}

test "a worker with no requests has no percentiles" {
  expect summarize(measure(unscheduled([])), [50]).rows
    == [Row { percent: 50, raw: none, corrected: none, with_unsent: none }]
}
