// Turns each request's times into a place and latencies, and corrects those that had a schedule.
// Nothing here knows of a range or a window, so choosing one can't change a latency.
import ./range { Place }
import ./trace { Request, Schedule, Slot, Trace }
import ./units { Nanos }

// What's measured of one request that was sent.
pub data Sample { place: Place, raw: Nanos, corrected: Nanos, is_early: Bool }

// A trace has one sample for each request that was sent. Without a schedule, nothing is corrected
// or early.
pub spec fn samples_of(trace: Trace) -> [Sample] {
  match trace {
    :unscheduled(requests) => requests.map(request => Sample {
      place: request.sent - earliest_send(requests),
      raw: request.finished - request.sent,
      corrected: request.finished - request.sent,
      is_early: false,
    })
    :scheduled(scheduled) => scheduled.requests.entry_list().map(entry => {
      due = scheduled.schedule.due(entry.key)
      Sample {
        place: due - scheduled.schedule.start,
        raw: entry.value.finished - entry.value.sent,
        corrected: entry.value.finished - min(due, entry.value.sent),
        is_early: entry.value.sent < due,
      }
    })
  }
}

// Passes on the trace's samples in turn, since a list of them would be larger than the trace.
pub fn for_each_sample(trace: Trace, handle: fn(Sample)) {
  match trace {
    :unscheduled(requests) => {
      if requests.is_empty() { return }
      start = earliest_send(requests)
      for request in requests { handle(unscheduled_sample(start, request)) }
    }
    :scheduled(scheduled) => for slot, request in scheduled.requests {
      handle(scheduled_sample(scheduled.schedule, slot, request))
    }
  }
}

fn earliest_send(requests: [Request]) -> Nanos {
  require requests.size > 0

  earliest = requests.min_by(request => request.sent) else panic("there's a request")
  earliest.sent
}

fn unscheduled_sample(start: Nanos, request: Request) -> Sample {
  raw = request.finished - request.sent
  Sample { place: request.sent - start, raw, corrected: raw, is_early: false }
}

fn scheduled_sample(schedule: Schedule, slot: Slot, request: Request) -> Sample {
  due = schedule.due(slot)
  raw = request.finished - request.sent
  is_early = request.sent < due

  // An early request runs from its send. From its due time, it would look faster than it was.
  corrected = if is_early { raw } else { request.finished - Int(due) }
  Sample { place: schedule.place(slot), raw, corrected, is_early }
}
