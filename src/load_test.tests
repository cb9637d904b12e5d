import ./latencies { Counts }
import ./test_traces { scheduled, unscheduled }
import ./units { Nanos, TypedTime }

fn gathered(traces: [Trace], selection: Selection = Selection {}) -> LoadTest {
  var load_test = LoadTest([50, 99, 100], selection)
  for trace in traces { load_test.add("w", trace) }
  load_test
}

test "pooling keeps each request as its own worker measured it" {
  load_test = gathered([
    scheduled(5, [(0, 100, 135), (1, 135, 137)]),
    unscheduled([(0, 9)]),
    scheduled(5, [(0, 99, 103)]),
  ])
  pooled = pool(load_test.workers)
  expect pooled.raw == [35, 2, 9, 4]
  expect pooled.corrected == [35, 27, 9, 4]
  expect pooled.never_sent == 7
  expect pooled.sent_early == 1
}

test "a range after the end of a run leaves every request outside" {
  traces: List<Trace> = [scheduled(5, [(4, 190, 191)]), unscheduled([(0, 90)])]
  pooled = pool(gathered(traces, Selection { from: TypedTime.read("41ns") }).workers)
  expect pooled.raw == [] and pooled.never_sent == 0
  expect pooled.outside == Counts { sent: 2, never_sent: 4 }
}

test "a busy worker outweighs a quiet one, which an average of percentiles would miss" {
  busy = unscheduled(List.filled(99, (Nanos(0), Nanos(2))))
  summary = gathered([busy, unscheduled([(0, 1000)])]).overall().summary
  expect summary.inside.sent == 100
  expect summary.rows.map(row => row.raw) == [2, 2, 1000]  // The average is 501 for each.
}
