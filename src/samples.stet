// Turns each request's times into a place and latencies, and corrects those that had a schedule.
// Nothing here knows of a range or a window, so choosing one can't change a latency.
import ./range { Place }
import ./trace { Request, Schedule, Slot, Trace }
import ./units { Nanos }

// What's measured of one request that was sent.
pub data Sample { place: Place, raw: Nanos, corrected: Nanos, is_early: Bool }

// A trace has one sample for each request that was sent. Without a schedule, nothing is corrected
// or early.
pub spec fn samples_of(trace: Trace) -> [Sample] {
  opaque

  claim result.size == trace.requests().size
  claim every sample in result { sample.raw <= sample.corrected }
  claim if trace.schedule() is some(schedule) {
    every index, sample in result { sample.place == schedule.place(trace.slots()[index]) }
  }

  match trace {
    :unscheduled(requests) => requests.map(request => Sample {
      place: request.sent - earliest_send(requests),
      raw: request.finished - request.sent,
      corrected: request.finished - request.sent,
      is_early: false,
    })
    :scheduled(scheduled) => scheduled.requests.entry_list().map(entry => {
      due = scheduled.schedule.due(entry.key)
      Sample {
        place: due - scheduled.schedule.start,
        raw: entry.value.finished - entry.value.sent,
        corrected: entry.value.finished - min(due, entry.value.sent),
        is_early: entry.value.sent < due,
      }
    })
  }
}

// Works out a trace's samples as they're asked for, since a list of them would be larger than the
// trace.
pub type Samples {
  pub readonly trace: read Trace,
  earliest_send: Nanos?,  // Only a trace with no schedule needs this, to place its requests.
}
  claim if @trace is :unscheduled(requests) and requests.size > 0 {
    @earliest_send == earliest_send(requests)
  }

pub fn Samples.new(trace: read Trace) -> Samples {
  claim identical(result.trace, trace)

  if trace is :unscheduled(requests) and not requests.is_empty() {
    return Samples { trace, earliest_send: earliest_send(requests) }
  }

  Samples { trace, earliest_send: none }
}

pub fn Samples.size(self) -> Size {
  claim result == samples_of(@trace).size

  match @trace {
    :unscheduled(requests) => requests.size
    :scheduled(scheduled) => scheduled.requests.size
  }
}

pub fn Samples.at(self, index: Size) -> Sample {
  require index < @size()
  claim result == samples_of(@trace)[index]

  match @trace {
    :unscheduled(requests) => {
      start = @earliest_send else panic("a trace with requests has an earliest send")
      unscheduled_sample(start, requests[index])
    }
    :scheduled(scheduled) => scheduled_sample(
      scheduled.schedule,
      scheduled.requests.key_at(index),
      scheduled.requests.value_at(index),
    )
  }
}

fn earliest_send(requests: [Request]) -> Nanos {
  require requests.size > 0
  claim every request in requests { result <= request.sent }
  claim any request in requests { result == request.sent }

  earliest = requests.min_by(request => request.sent) else panic("there's a request")
  earliest.sent
}

fn unscheduled_sample(start: Nanos, request: Request) -> Sample {
  raw = request.finished - request.sent
  Sample { place: request.sent - start, raw, corrected: raw, is_early: false }
}

fn scheduled_sample(schedule: Schedule, slot: Slot, request: Request) -> Sample {
  due = schedule.due(slot)
  raw = request.finished - request.sent
  is_early = request.sent < due

  // An early request runs from its send. From its due time, it would look faster than it was.
  corrected = if is_early { raw } else { request.finished - Int(due) }
  Sample { place: schedule.place(slot), raw, corrected, is_early }
}
