// Gathers a load test's traces, and works out what they show: for each worker, for all their
// requests pooled, and for each window of any timeline.
part proofs/load_test

import printf
import ./latencies {
  Latencies, corrected_latencies, count_never_sent, count_never_sent_outside, count_sent_early,
  count_sent_outside, measure, measures, raw_latencies, samples_in,
}
import ./percentiles { Percent, percentile_is_unique }
import ./range { Grid, Place, Range }
import ./selection { Selection }
import ./summary { Summary, never_flatters, summarize, summarizes }
import ./timeline { Timeline, TimelineRow, fits, is_row_of, places_of }
import ./trace { Trace }

// Whether all, some or none of the traces had a schedule to be corrected against. `partial` counts
// those that had none.
pub type Correction = full | partial(traces: Int, requests: Int) | not_corrected

// What one trace shows, or several pooled.
pub type Findings { pub readonly correction: Correction, pub readonly summary: Summary }
  // Without a schedule, never-sent requests aren't shown, so there mustn't be any.
  claim if @correction is :not_corrected {
    @summary.inside.never_sent == 0 and @summary.outside.never_sent == 0
  }

// Whether `correction` is the truth about which of `traces` declared a schedule.
spec fn is_correction_of(correction: Correction, traces: [Trace], range: Range) -> Bool {
  unscheduled = traces.filter(trace => trace.schedule() is none)
  match correction {
    :full => unscheduled.size == 0
    :not_corrected => unscheduled.size == traces.size
    :partial(count, requests) => 0 < unscheduled.size < traces.size
      and count == unscheduled.size
      and requests == unscheduled.sum(trace => samples_in(trace, range).size)
  }
}

// Whether `findings` are about the requests of `traces` in `range`, and count each of the rest
// once.
pub spec fn describes(
  findings: Findings,
  traces: [Trace],
  range: Range,
  percents: [Percent],
) -> Bool {
  is_correction_of(findings.correction, traces, range)
    and summarizes(
      findings.summary,
      percents,
      traces.flat_map(trace => raw_latencies(trace, range)),
      traces.flat_map(trace => corrected_latencies(trace, range)),
      traces.sum(trace => count_never_sent(trace, range)),
    )
    and findings.summary.sent_early == traces.sum(trace => count_sent_early(trace, range))
    and findings.summary.outside.sent == traces.sum(trace => count_sent_outside(trace, range))
    and findings.summary.outside.never_sent
      == traces.sum(trace => count_never_sent_outside(trace, range))
    and every row in findings.summary.rows { never_flatters(row) }
}

// What's kept of a trace. That's its latencies and not the trace, which is several times as large.
pub data Worker {
  name: Text,  // This is safe to show.
  latencies: Latencies,
  findings: Findings,
}

pub type LoadTest {
  pub readonly percents: List<Percent>,
  pub readonly selection: Selection,
  pub readonly traces: ProofOnly<List<Trace>>,
  pub readonly workers: List<Worker>,
  timeline: Timeline?,
}
  claim @workers.size == @traces.size
  claim every index, trace in @traces {
    measures(@workers[index].latencies, trace, @selection.range())
  }
  claim every index, trace in @traces {
    describes(@workers[index].findings, [trace], @selection.range(), @percents)
  }
  claim @timeline?.grid == @selection.grid()
  claim if @timeline is some(timeline) { identical(timeline.traces, @traces) }

pub fn LoadTest.new(
  take percents: List<Percent>,
  take selection: Selection = Selection {},
) -> LoadTest {
  claim result.traces == []
    and result.percents == old percents
    and result.selection == old selection

  timeline = selection.grid().map(grid => Timeline(grid))
  LoadTest { percents, selection, traces: proof_only([]), workers: [], timeline }
}

pub fn LoadTest.add(edit self, name: Str, trace: Trace) {
  claim identical(@traces, old @traces + [trace])
  claim @workers.map(worker => worker.name)
    == (old @workers).map(worker => worker.name) + [printf.replace_control_chars(name)]
  claim @percents == old @percents and @selection == old @selection

  latencies = measure(trace, @selection.range())
  findings = Findings {
    correction: if trace is :scheduled(_) { :full } else { :not_corrected },
    summary: summarize(latencies, @percents),
  }

  @workers.push(Worker { name: printf.replace_control_chars(name), latencies, findings })
  if edit @timeline is some(timeline) { timeline.add(trace) }
  @traces = proof_only(@traces + [trace])
}

pub fn LoadTest.has_too_many_rows(self) -> Bool {
  claim result
    == (@selection.grid() is some(grid) and any trace in @traces { not fits(trace, grid, 10_000) })

  @timeline is some(timeline) and timeline.is_too_long
}

pub spec fn LoadTest.has_never_sent(self) -> Bool {
  @traces.any(trace => count_never_sent(trace, @selection.range()) > 0)
}

// The findings for all the traces together. This sorts every latency, so keep the result.
pub fn LoadTest.overall(self) -> Findings {
  claim describes(result, @traces, @selection.range(), @percents)
  claim (result.summary.inside.never_sent > 0) == @has_never_sent()

  // Without this step, the second claim takes a long search.
  proof never_sent_shows_in_total(@traces, @selection.range())
  if @workers is [only] { return only.findings }

  proof workers_add_up(@workers, @traces, @selection.range())
  proof uncorrected_workers_add_up(@workers, @traces, @selection.range())
  Findings {
    correction: pooled_correction(@workers),
    summary: summarize(pool(@workers), @percents),
  }
}

fn pooled_correction(workers: [Worker]) -> Correction {
  traces = workers.count(worker => worker.is_as_measured())
  if traces == 0 { return :full }
  if traces == workers.size { return :not_corrected }
  :partial(traces, requests: workers.sum(worker => worker.sent_as_measured()))
}

fn Worker.is_as_measured(self) -> Bool { @findings.correction is :not_corrected }

fn Worker.sent_as_measured(self) -> Size {
  if @is_as_measured() { @findings.summary.inside.sent } else { 0 }
}

// Joins the workers' requests into one set, keeping every request of every worker.
fn pool(workers: [Worker]) -> Latencies {
  claim result.raw == workers.flat_map(worker => worker.latencies.raw)
  claim result.corrected == workers.flat_map(worker => worker.latencies.corrected)
  claim result.never_sent == workers.sum(worker => worker.latencies.never_sent)
  claim result.sent_early == workers.sum(worker => worker.latencies.sent_early)
  claim result.outside.sent == workers.sum(worker => worker.latencies.outside.sent)
  claim result.outside.never_sent == workers.sum(worker => worker.latencies.outside.never_sent)

  var pooled = Latencies.empty()
  for worker in workers { pooled.include(worker.latencies) }
  pooled
}

pub fn LoadTest.timeline_rows(self) -> List<TimelineRow> {
  claim every row in result { is_row_of(row, @traces, @percents) }

  // The rows are the windows in order, through the last that holds a request.
  claim if @selection.grid() is some(grid) {
    (every index, row in result { grid.has_window(index, row.range) })
      and (result.size == 0 or any trace in @traces { not fits(trace, grid, result.size - 1) })
  }

  // Each request in the range, sent or not, is in exactly one row, and each of the rest is in none.
  claim @selection.window_length is none or every trace in @traces {
    every place in places_of(trace) {
      result.count(row => row.range.has(place)) == Int(@selection.range().has(place))
    }
  }

  timeline = @timeline else return []
  rows = timeline.rows(@percents)
  proof requests_have_one_row(rows, timeline.grid, @traces)
  rows
}
