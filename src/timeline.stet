// Pools the requests of all the traces by window, to show when in the run they were slow.
import ./percentiles { Distribution, Percent }
import ./range { Grid, Place, Range }
import ./samples { Samples }
import ./trace { Trace }
import ./units { Count, Nanos }

pub const max_rows = 10_000

data Window { range: Range, corrected: List<Nanos> = [], never_sent: Count = 0 }

// A window's counts, and its percentiles with the requests never sent ranked after all the others.
pub data TimelineRow { range: Range, sent: Size, never_sent: Count, figures: List<Nanos?> }

// The windows run through the last that holds a request, unless that would be too many.
pub type Timeline { pub readonly grid: Grid, pub readonly is_too_long: Bool, windows: List<Window> }

pub fn Timeline.new(grid: Grid) -> Timeline { Timeline { grid, is_too_long: false, windows: [] } }

pub fn Timeline.add(edit self, trace: Trace) {
  needed = windows_needed(trace, @grid)
  if needed > max_rows { @is_too_long = true }
  if not @is_too_long { merge(edit @windows, split(trace, @grid, Size(needed))) }
}

fn windows_needed(trace: Trace, grid: Grid) -> Count {
  if last_place(trace, grid.range) is some(place) { grid.index_of(place) + 1 } else { 0 }
}

// The place of the last request in `range`, sent or not.
fn last_place(trace: Trace, range: Range) -> Place? {
  if trace is :scheduled(scheduled) {
    slots = scheduled.schedule.slots_in(range)
    return if slots.first < slots.end { scheduled.schedule.place(slots.end - 1) } else { none }
  }

  var latest: Place? = none
  samples = Samples(trace)
  for index in 0..samples.size() {
    sample = samples.at(index)
    if range.has(sample.place) { latest = max(sample.place, latest else sample.place) }
  }

  latest
}

// One trace's requests, in the `count` windows that it needs.
fn split(trace: Trace, grid: Grid, count: Size) -> List<Window> {
  var windows = List.filled_by(count, index => Window { range: grid.window(index) })
  samples = Samples(trace)
  for index in 0..samples.size() {
    sample = samples.at(index)
    if grid.range.has(sample.place) {
      windows[Int(grid.index_of(sample.place))].corrected.push(sample.corrected)
    }
  }

  for edit window in windows {
    window.never_sent = trace.never_sent_in(window.range, sent: window.corrected.size)
  }

  windows
}

fn merge(edit pooled: List<Window>, added: [Window]) {
  for index, window in added {
    if index < pooled.size {
      pooled[index].corrected.extend(window.corrected)
      pooled[index].never_sent += window.never_sent
    } else {
      pooled.push(window)
    }
  }
}

pub fn Timeline.rows(self, percents: [Percent]) -> List<TimelineRow> {
  require not @is_too_long

  @windows.map(window => window.row(percents))
}

fn Window.row(self, percents: [Percent]) -> TimelineRow {
  corrected = Distribution.of(@corrected)
  TimelineRow {
    range: @range,
    sent: @corrected.size,
    never_sent: @never_sent,
    figures: percents.map(percent => corrected.percentile(percent, unfinished: @never_sent)),
  }
}
