// Builds the traces that the modules' tests share. Times are in nanoseconds.
import ./trace { Pace, Request, Schedule, ScheduledTrace, Slot, Trace }
import ./units { Nanos }

// `count` requests are due, at 100, 110, 120 and so on. Each row is (slot, sent, finished).
pub fn scheduled(count: Int, rows: [(Slot, Nanos, Nanos)]) -> Trace {
  var trace = ScheduledTrace(Schedule { start: 100, pace: Pace { requests: 1, period: 10 }, count })
  for (slot, sent, finished) in rows { trace.add(slot, Request { sent, finished }) }
  :scheduled(trace)
}

// Each row is (sent, finished).
pub fn unscheduled(rows: [(Nanos, Nanos)]) -> Trace {
  :unscheduled(rows.map(((sent, finished)) => Request { sent, finished }))
}

// A worker with no schedule, whose one request takes 7 ns.
pub const closed_loop = unscheduled([(0, 7)])
