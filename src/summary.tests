import ./latencies { measure }
import ./test_traces { scheduled, unscheduled }

fn steady_worker(requests: Size, latency: Nanos) -> Latencies {
  measure(unscheduled(List.filled(requests, (Nanos(0), latency))))
}

test "a busy worker outweighs a quiet one, which an average of percentiles would miss" {
  workers = [steady_worker(requests: 99, latency: 2), steady_worker(requests: 1, latency: 1000)]
  summary = summarize_overall(workers, [50, 99, 100])
  expect summary.inside.sent == 100
  expect summary.rows.map(row => row.raw) == [2, 2, 1000]  // The average is 501 for each.
}

test "a worker that stalls and then gives up is measured three ways" {
  trace = scheduled(5, [(0, 100, 140), (1, 140, 141), (2, 141, 142)])
  expect summarize(measure(trace), [50, 90]).rows == [
    Row { percent: 50, raw: 1, corrected: 31, with_unsent: 40 },
    Row { percent: 90, raw: 40, corrected: 40, with_unsent: none },
  ]
}

test "a worker with no requests has no percentiles" {
  expect summarize(steady_worker(requests: 0, latency: 1), [50]).rows
    == [Row { percent: 50, raw: none, corrected: none, with_unsent: none }]
}
