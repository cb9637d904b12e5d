// Turns a trace's times into latencies, and corrects those that had a schedule.
import ./trace { Request, Schedule, Slot, Trace }
import ./units { Count, Nanos }

// The two lists have the same requests in the same order.
pub type Latencies {
  pub readonly raw: List<Nanos>,
  pub readonly corrected: List<Nanos>,
  pub readonly never_sent: Count,
  pub readonly sent_early: Size,
}
  claim @raw.size == @corrected.size
  // Correction never makes a request look faster than it was.
  claim every index in 0..@raw.size { @raw[index] <= @corrected[index] }

pub spec fn raw_latencies(trace: Trace) -> [Nanos] {
  trace.requests().map(request => request.finished - request.sent)
}

// Without a schedule, nothing is corrected, missing or early.
pub spec fn corrected_latencies(trace: Trace) -> [Nanos] {
  :scheduled(scheduled) = trace else return raw_latencies(trace)
  scheduled.requests.entry_list().map(entry => {
    entry.value.finished - min(scheduled.schedule.due(entry.key), entry.value.sent)
  })
}

pub spec fn count_never_sent(trace: Trace) -> Int {
  if trace.schedule() is some(schedule) { schedule.count - trace.requests().size } else { 0 }
}

pub spec fn count_sent_early(trace: Trace) -> Int {
  :scheduled(scheduled) = trace else return 0
  scheduled.requests.entry_list()
    .count(entry => entry.value.sent < scheduled.schedule.due(entry.key))
}

// Each request that was sent has one latency of each kind, and the rest are counted.
pub spec fn measures(latencies: Latencies, trace: Trace) -> Bool {
  latencies.raw == raw_latencies(trace)
    and latencies.corrected == corrected_latencies(trace)
    and latencies.never_sent == count_never_sent(trace)
    and latencies.sent_early == count_sent_early(trace)
}

pub fn measure(trace: Trace) -> Latencies {
  claim measures(result, trace)

  match trace {
    :unscheduled(requests) => {
      raw = requests.map(raw_latency)
      Latencies { raw, corrected: raw, never_sent: 0, sent_early: 0 }
    }
    :scheduled(scheduled) => {
      schedule = scheduled.schedule
      requests = scheduled.requests
      Latencies {
        raw: requests.map((_, request) => raw_latency(request)),
        corrected: requests.map((slot, request) => corrected_latency(schedule, slot, request)),
        never_sent: scheduled.never_sent(),
        sent_early: requests.count((slot, request) => is_early(schedule, slot, request)),
      }
    }
  }
}

fn raw_latency(request: Request) -> Nanos { request.finished - request.sent }

fn is_early(schedule: Schedule, slot: Slot, request: Request) -> Bool {
  request.sent < schedule.due(slot)
}

// An early request runs from its send. From its due time, it would look faster than it was.
fn corrected_latency(schedule: Schedule, slot: Slot, request: Request) -> Nanos {
  if is_early(schedule, slot, request) { return raw_latency(request) }
  request.finished - Int(schedule.due(slot))
}

// Joins the workers' requests into one set, keeping every request of every worker.
pub fn pool(workers: [Latencies]) -> Latencies {
  claim result.raw == workers.flat_map(worker => worker.raw)
  claim result.corrected == workers.flat_map(worker => worker.corrected)
  claim result.never_sent == workers.sum(worker => worker.never_sent)
  claim result.sent_early == workers.sum(worker => worker.sent_early)

  var pooled = Latencies { raw: [], corrected: [], never_sent: 0, sent_early: 0 }
  for worker in workers { pooled.include(worker) }
  pooled
}

fn Latencies.include(edit self, other: Latencies) {
  @raw.extend(other.raw)
  @corrected.extend(other.corrected)
  @never_sent += other.never_sent
  @sent_early += other.sent_early
}
