import ./range { whole_run }
import ./test_traces { scheduled, unscheduled }

fn timeline_of(traces: [Trace], range: Range, length: Nanos) -> Timeline {
  var timeline = Timeline(Grid { range, length })
  for trace in traces { timeline.add(trace) }
  timeline
}

test "a window pools its traces, whichever of them runs longer" {
  traces: List<Trace> = [
    scheduled(3, [(0, 100, 135), (1, 135, 137)]),
    unscheduled([(65, 69), (5, 6)]),
  ]
  rows = timeline_of(each(traces, traces.reversed()), whole_run, length: 20).rows([50, 100])
  expect rows == [
    TimelineRow {
      range: Range { from: 0, to: 20 },
      counts: Counts { sent: 3, never_sent: 0 },
      figures: [27, 35],
    },
    TimelineRow {
      range: Range { from: 20, to: 40 },
      counts: Counts { sent: 0, never_sent: 1 },
      figures: [none, none],
    },
    TimelineRow {
      range: Range { from: 40, to: 60 },
      counts: Counts { sent: 0, never_sent: 0 },
      figures: [none, none],
    },
    TimelineRow {
      range: Range { from: 60, to: 80 },
      counts: Counts { sent: 1, never_sent: 0 },
      figures: [4, 4],
    },
  ]
}

test "a request outside the range adds no row" {
  trace = each(scheduled(2, []), unscheduled([(0, 1), (10, 11)]))
  expect timeline_of([trace], Range { from: 0, to: 10 }, length: 1).rows([50]).size == 1
  expect timeline_of([trace], Range { from: 1, to: 10 }, length: 1).rows([50]).size == 0
}

test "a timeline may have 10,000 rows, and no more" {
  fits = each(scheduled(10_000, []), unscheduled([(0, 1), (99_999, 100_001)]))
  too_long = each(scheduled(10_001, []), unscheduled([(0, 1), (100_000, 100_001)]))
  expect timeline_of([fits], whole_run, length: 10).rows([50]).size == 10_000
  expect timeline_of([fits, too_long, fits], whole_run, length: 10).is_too_long
}

test "the largest schedule is split without visiting its slots" {
  most = Int.max_value()
  rows = timeline_of([scheduled(most, [(0, 100, 101)])], whole_run, length: most).rows([50])
  expect rows.size == 10
  expect rows.sum(row => Int(row.counts.never_sent)) == most - 1
  expect timeline_of([scheduled(most, [])], whole_run, length: 1).is_too_long
}
