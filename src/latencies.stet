// The latencies of the requests in a range, and counts of all the other requests.
import ./range { Range, whole_run }
import ./samples { Sample, Samples, samples_of }
import ./trace { Trace }
import ./units { Count, Nanos }

pub data Counts { sent: Size, never_sent: Count }

pub fn Counts.is_empty(self) -> Bool { @sent == 0 and @never_sent == 0 }

// The two lists have the same requests in the same order.
pub type Latencies {
  pub readonly raw: List<Nanos>,
  pub readonly corrected: List<Nanos>,
  pub readonly never_sent: Count,
  pub readonly sent_early: Size,
  pub readonly outside: Counts,
}
  claim @raw.size == @corrected.size
  // Correction never makes a request look faster than it was.
  claim every index in 0..@raw.size { @raw[index] <= @corrected[index] }

pub spec fn samples_in(trace: Trace, range: Range) -> [Sample] {
  claim if trace.schedule() is some(schedule) {
    result.size == trace.slots().count(slot => range.has(schedule.place(slot)))
  }

  samples_of(trace).filter(sample => range.has(sample.place))
}

pub spec fn raw_latencies(trace: Trace, range: Range) -> [Nanos] {
  samples_in(trace, range).map(sample => sample.raw)
}

pub spec fn corrected_latencies(trace: Trace, range: Range) -> [Nanos] {
  samples_in(trace, range).map(sample => sample.corrected)
}

pub spec fn count_sent_early(trace: Trace, range: Range) -> Int {
  samples_in(trace, range).count(sample => sample.is_early)
}

pub spec fn count_never_sent(trace: Trace, range: Range) -> Int {
  trace.unsent_places().count(place => range.has(place))
}

pub spec fn count_sent_outside(trace: Trace, range: Range) -> Int {
  samples_of(trace).count(sample => not range.has(sample.place))
}

pub spec fn count_never_sent_outside(trace: Trace, range: Range) -> Int {
  trace.unsent_places().count(place => not range.has(place))
}

// Each request in the range that was sent has one latency of each kind, and the rest are counted.
pub spec fn measures(latencies: Latencies, trace: Trace, range: Range) -> Bool {
  latencies.raw == raw_latencies(trace, range)
    and latencies.corrected == corrected_latencies(trace, range)
    and latencies.never_sent == count_never_sent(trace, range)
    and latencies.sent_early == count_sent_early(trace, range)
    and latencies.outside.sent == count_sent_outside(trace, range)
    and latencies.outside.never_sent == count_never_sent_outside(trace, range)
}

pub fn measure(trace: Trace, range: Range = whole_run) -> Latencies {
  claim measures(result, trace, range)

  // No request is lost or counted twice, and none that was sent is counted as never sent.
  claim result.raw.size + result.outside.sent == trace.requests().size
  claim result.never_sent + result.outside.never_sent
    == if trace.schedule() is some(schedule) { schedule.count - trace.requests().size } else { 0 }

  var raw = List<Nanos>(), corrected = List<Nanos>(), sent_early = 0, sent_outside = 0
  samples = Samples(trace)
  for index in 0..samples.size() {
    spec done = samples_of(trace)[..index]
    spec inside = done.filter(each => range.has(each.place))

    invariant raw == inside.map(each => each.raw)
    invariant corrected == inside.map(each => each.corrected)
    invariant sent_early == inside.count(each => each.is_early)
    invariant sent_outside == done.count(each => not range.has(each.place))

    sample = samples.at(index)
    if range.has(sample.place) {
      raw.push(sample.raw)
      corrected.push(sample.corrected)
      if sample.is_early { sent_early += 1 }
    } else {
      sent_outside += 1
    }
  }

  never_sent = trace.never_sent_in(range, sent: raw.size)
  outside = Counts { sent: sent_outside, never_sent: trace.never_sent() - never_sent }
  Latencies { raw, corrected, never_sent, sent_early, outside }
}

pub fn Latencies.empty() -> Latencies {
  outside = Counts { sent: 0, never_sent: 0 }
  Latencies { raw: [], corrected: [], never_sent: 0, sent_early: 0, outside }
}

// Adds each of `other`'s requests, as it was measured there.
pub fn Latencies.include(edit self, other: Latencies) {
  @raw.extend(other.raw)
  @corrected.extend(other.corrected)
  @never_sent += other.never_sent
  @sent_early += other.sent_early
  @outside.sent += other.outside.sent
  @outside.never_sent += other.outside.never_sent
}
