// Pools the requests of all the traces by window, to show when in the run they were slow.
part proofs/timeline

import ./latencies { Counts, corrected_latencies, count_never_sent }
import ./percentiles { Distribution, Percent, is_percentile }
import ./range { Grid, Place, Range }
import ./samples { Samples, samples_of }
import ./trace { Schedule, Trace }
import ./units { Count, Nanos }

pub const max_rows = 10_000

data Window { range: Range, corrected: List<Nanos> = [], never_sent: Count = 0 }

// A window's counts, and its percentiles with the requests never sent ranked after all the others.
pub data TimelineRow { range: Range, counts: Counts, figures: List<Nanos?> }

// Whether `window` has just what a report on its range would get from `traces`.
spec fn has_requests_of(window: Window, traces: [Trace]) -> Bool {
  window.corrected == traces.flat_map(trace => corrected_latencies(trace, window.range))
    and window.never_sent == traces.sum(trace => count_never_sent(trace, window.range))
}

spec fn are_windows(windows: [Window], grid: Grid, traces: [Trace]) -> Bool {
  every index, window in windows {
    grid.has_window(index, window.range) and has_requests_of(window, traces)
  }
}

// Whether the first `count` windows hold all of a trace's requests in range, sent or not.
pub spec fn fits(trace: Trace, grid: Grid, count: Int) -> Bool {
  opaque
  every place in places_of(trace) {
    if grid.range.has(place) { grid.index_of(place) < count }
  }
}

pub spec fn places_of(trace: Trace) -> [Place] {
  samples_of(trace).map(sample => sample.place) + trace.unsent_places()
}

// Whether `row` has the counts of a report on its range, and its figures "with unsent".
pub spec fn is_row_of(row: TimelineRow, traces: [Trace], percents: [Percent]) -> Bool {
  corrected = traces.flat_map(trace => corrected_latencies(trace, row.range))
  row.counts.sent == corrected.size
    and row.counts.never_sent == traces.sum(trace => count_never_sent(trace, row.range))
    and row.figures.size == percents.size
    and every index, figure in row.figures {
      is_percentile(figure, percents[index], corrected, row.counts.never_sent)
    }
}

// The windows run through the last that holds a request, unless that would be too many.
pub type Timeline {
  pub readonly grid: Grid,
  pub readonly is_too_long: Bool,
  windows: List<Window>,
  pub readonly traces: ProofOnly<List<Trace>>,
}
  claim @is_too_long or are_windows(@windows, @grid, @traces)
  claim @windows.size <= max_rows
  claim every count in 0..=max_rows {
    (every trace in @traces { fits(trace, @grid, count) })
      == (not @is_too_long and @windows.size <= count)
  }

pub fn Timeline.new(grid: Grid) -> Timeline {
  claim result.grid == grid and result.traces == []

  Timeline { grid, is_too_long: false, windows: [], traces: proof_only([]) }
}

pub fn Timeline.add(edit self, trace: Trace) {
  claim @grid == old @grid and identical(@traces, old @traces + [trace])

  needed = windows_needed(trace, @grid)
  if needed > max_rows { @is_too_long = true }
  if not @is_too_long {
    added = split(trace, @grid, Size(needed))
    merge(edit @windows, added)
    proof merging_adds_trace(old @windows, added, @windows, @grid, @traces, trace)
  }

  @traces = proof_only(@traces + [trace])
}

fn windows_needed(trace: Trace, grid: Grid) -> Count {
  claim every count: Int {
    if count >= 0 { fits(trace, grid, count) == (result <= count) }
  }

  if last_place(trace, grid.range) is some(place) { grid.index_of(place) + 1 } else { 0 }
}

// The place of the last request in `range`, sent or not.
fn last_place(trace: Trace, range: Range) -> Place? {
  claim if result is some(found) { range.has(found) and places_of(trace).has(found) }
  claim every place in places_of(trace) {
    if range.has(place) { result is some(found) and place <= found }
  }

  if trace is :scheduled(scheduled) {
    proof places_are_the_slots(trace, scheduled.schedule)
    slots = scheduled.schedule.slots_in(range)
    return if slots.first < slots.end { scheduled.schedule.place(slots.end - 1) } else { none }
  }

  var latest: Place? = none
  samples = Samples(trace)
  for index in 0..samples.size() {
    sample = samples.at(index)
    if range.has(sample.place) { latest = max(sample.place, latest else sample.place) }
  }

  latest
}

// One trace's requests, in the `count` windows that it needs.
fn split(trace: Trace, grid: Grid, count: Size) -> List<Window> {
  claim result.size == count and are_windows(result, grid, [trace])

  var windows = List.filled_by(count, index => Window { range: grid.window(index) })
  samples = Samples(trace)
  for index in 0..samples.size() {
    invariant every number, window in windows { grid.has_window(number, window.range) }
    invariant every window in windows {
      window.corrected
        == samples_of(trace)[..index]
          .filter(each => window.range.has(each.place))
          .map(each => each.corrected)
    }

    sample = samples.at(index)
    if grid.range.has(sample.place) {
      windows[Int(grid.index_of(sample.place))].corrected.push(sample.corrected)
    }
  }

  for index, edit window in windows {
    invariant every number, each in windows {
      grid.has_window(number, each.range)
        and each.corrected == corrected_latencies(trace, each.range)
        and if number < index { each.never_sent == count_never_sent(trace, each.range) }
    }

    window.never_sent = trace.never_sent_in(window.range, sent: window.corrected.size)
  }

  windows
}

fn merge(edit pooled: List<Window>, added: [Window]) {
  claim is_merged(old pooled, added, pooled)

  for index, window in added {
    if index < pooled.size {
      pooled[index].corrected.extend(window.corrected)
      pooled[index].never_sent += window.never_sent
    } else {
      pooled.push(window)
    }
  }
}

pub fn Timeline.rows(self, percents: [Percent]) -> List<TimelineRow> {
  require not @is_too_long
  claim every index, row in result {
    @grid.has_window(index, row.range) and is_row_of(row, @traces, percents)
  }

  claim every trace in @traces { fits(trace, @grid, result.size) }
  claim result.size == 0 or any trace in @traces { not fits(trace, @grid, result.size - 1) }

  @windows.map(window => window.row(percents))
}

fn Window.row(self, percents: [Percent]) -> TimelineRow {
  corrected = Distribution.of(@corrected)
  TimelineRow {
    range: @range,
    counts: Counts { sent: @corrected.size, never_sent: @never_sent },
    figures: percents.map(percent => corrected.percentile(percent, unfinished: @never_sent)),
  }
}
