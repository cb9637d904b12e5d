// Why the windows hold just the right requests after each trace is added.
part of timeline

// Every slot of a schedule has a request, sent or not, and nothing else has one.
proof fn places_are_the_slots(trace: Trace, schedule: Schedule) {
  require trace.schedule() == schedule
  claim every slot in 0..schedule.count { places_of(trace).has(schedule.place(slot)) }
  claim every place in places_of(trace) {
    any slot in 0..schedule.count { place == schedule.place(slot) }
  }
}

spec fn is_merged(before: [Window], added: [Window], after: [Window]) -> Bool {
  after.size == max(before.size, added.size) and every index, window in after {
    if index >= added.size {
      identical(window, before[index])
    } else if index >= before.size {
      identical(window, added[index])
    } else {
      window.range == before[index].range
        and window.corrected == before[index].corrected + added[index].corrected
        and window.never_sent == before[index].never_sent + added[index].never_sent
    }
  }
}

proof fn merging_adds_trace(
  before: [Window],
  added: [Window],
  after: [Window],
  grid: Grid,
  traces: [Trace],
  trace: Trace,
) {
  require are_windows(before, grid, traces), every each in traces { fits(each, grid, before.size) }
  require are_windows(added, grid, [trace]), fits(trace, grid, added.size)
  require is_merged(before, added, after)
  claim are_windows(after, grid, traces + [trace])

  prove every index, window in after { has_requests_of(window, traces + [trace]) } by {
    later_window_is_empty(traces, grid, before.size, index, window.range)
    later_window_is_empty([trace], grid, added.size, index, window.range)
  }
}

proof fn later_window_is_empty(traces: [Trace], grid: Grid, count: Int, index: Int, window: Range) {
  require grid.has_window(index, window), every trace in traces { fits(trace, grid, count) }
  claim if index >= count { has_requests_of(Window { range: window }, traces) }

  if index >= count and traces.last() is some(trace) {
    later_window_is_empty(traces[..traces.size - 1], grid, count, index, window)
    prove places_of(trace).count(place => window.has(place)) == 0
  }
}
