// What holds of each trace and its own findings also holds of their totals, by induction. The
// timeline's rows agree with those totals.
part of load_test

proof fn workers_add_up(workers: [Worker], traces: [Trace], range: Range) {
  require workers.size == traces.size
  require every index, trace in traces { measures(workers[index].latencies, trace, range) }
  claim workers.flat_map(worker => worker.latencies.raw)
    == traces.flat_map(trace => raw_latencies(trace, range))
  claim workers.flat_map(worker => worker.latencies.corrected)
    == traces.flat_map(trace => corrected_latencies(trace, range))
  claim workers.sum(worker => worker.latencies.never_sent)
    == traces.sum(trace => count_never_sent(trace, range))
  claim workers.sum(worker => worker.latencies.sent_early)
    == traces.sum(trace => count_sent_early(trace, range))
  claim workers.sum(worker => worker.latencies.outside.sent)
    == traces.sum(trace => count_sent_outside(trace, range))
  claim workers.sum(worker => worker.latencies.outside.never_sent)
    == traces.sum(trace => count_never_sent_outside(trace, range))

  if traces.size > 0 {
    workers_add_up(workers[..traces.size - 1], traces[..traces.size - 1], range)
  }
}

proof fn uncorrected_workers_add_up(workers: [Worker], traces: [Trace], range: Range) {
  require workers.size == traces.size
  require every index, trace in traces {
    workers[index].is_as_measured() == (trace.schedule() is none)
      and workers[index].findings.summary.inside.sent == samples_in(trace, range).size
  }

  spec unscheduled = traces.filter(trace => trace.schedule() is none)
  claim if unscheduled.size == traces.size {
    traces.sum(trace => count_never_sent(trace, range)) == 0
      and traces.sum(trace => count_never_sent_outside(trace, range)) == 0
  }

  claim workers.count(worker => worker.is_as_measured()) == unscheduled.size
  claim workers.sum(worker => worker.sent_as_measured())
    == unscheduled.sum(trace => samples_in(trace, range).size)

  if traces.size > 0 {
    uncorrected_workers_add_up(workers[..traces.size - 1], traces[..traces.size - 1], range)
  }
}

proof fn never_sent_shows_in_total(traces: [Trace], range: Range) {
  spec total = traces.sum(trace => count_never_sent(trace, range))
  claim total >= 0 and (total > 0) == traces.any(trace => count_never_sent(trace, range) > 0)

  if traces.size > 0 { never_sent_shows_in_total(traces[..traces.size - 1], range) }
}

// A timeline's row has the counts and figures of a report on just that part of the range.
pub proof fn row_matches_its_own_report(
  row: TimelineRow,
  findings: Findings,
  traces: [Trace],
  percents: [Percent],
) {
  require is_row_of(row, traces, percents), describes(findings, traces, row.range, percents)
  claim row.counts.sent == findings.summary.inside.sent
    and row.counts.never_sent == findings.summary.inside.never_sent
  claim row.figures == findings.summary.rows.map(each => each.with_unsent)

  spec corrected = traces.flat_map(trace => corrected_latencies(trace, row.range))
  latencies_come_in_pairs(traces, row.range)
  prove every index, each in findings.summary.rows { row.figures[index] == each.with_unsent } by {
    percentile_is_unique(
      row.figures[index],
      each.with_unsent,
      percents[index],
      corrected,
      row.counts.never_sent,
    )
  }
}

proof fn latencies_come_in_pairs(traces: [Trace], range: Range) {
  claim traces.flat_map(trace => corrected_latencies(trace, range)).size
    == traces.flat_map(trace => raw_latencies(trace, range)).size

  if traces.size > 0 { latencies_come_in_pairs(traces[..traces.size - 1], range) }
}

proof fn requests_have_one_row(rows: [TimelineRow], grid: Grid, traces: [Trace]) {
  require every index, row in rows { grid.has_window(index, row.range) }
  require every trace in traces { fits(trace, grid, rows.size) }
  claim every trace in traces {
    every place in places_of(trace) {
      rows.count(row => row.range.has(place)) == Int(grid.range.has(place))
    }
  }

  prove every place: Place {
    rows.count(row => row.range.has(place))
      == Int(grid.range.has(place) and grid.index_of(place) < rows.size)
  } by {
    place_has_one_row(rows, grid, place)
  }
}

proof fn place_has_one_row(rows: [TimelineRow], grid: Grid, place: Place) {
  require every index, row in rows { grid.has_window(index, row.range) }
  claim rows.count(row => row.range.has(place))
    == Int(grid.range.has(place) and grid.index_of(place) < rows.size)

  if rows.size > 0 { place_has_one_row(rows[..rows.size - 1], grid, place) }
}
