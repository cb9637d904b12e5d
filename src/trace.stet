// What one worker recorded: its requests, and the schedule that it declared, if any.
part proofs/trace

import ./range { Place, Range, whole_run }
import ./units { Nanos }

pub type Positive = Int where it >= 1

// A request's number in its schedule, counting from 0.
pub type Slot = Int where it >= 0

// The slots from `first` up to, but not including, `end`.
pub data Slots { first: Slot, end: Slot } where first <= end

pub data Request { sent: Nanos, finished: Nanos } where sent <= finished

// So many evenly spaced requests in each period. It's a ratio so that a rate such as 3 a second,
// whose interval isn't a whole number of nanoseconds, doesn't drift.
pub data Pace { requests: Positive, period: Positive }

pub data Schedule { start: Nanos, pace: Pace, count: Positive }

// When a slot's request should go out, rounded down to a nanosecond.
pub fn Schedule.due(self, slot: Slot) -> i128 {
  claim (result - @start) * @pace.requests <= slot * @pace.period
  claim (result + 1 - @start) * @pace.requests > slot * @pace.period

  i128(slot) * @pace.period / @pace.requests + @start
}

// A slot's place doesn't depend on when its request went out, or whether it did.
pub fn Schedule.place(self, slot: Slot) -> Place { @due(slot) - @start }

// The slots whose places are in `range`. They're worked out and not visited, since there can be far
// more of them than a trace has lines.
pub fn Schedule.slots_in(self, range: Range) -> Slots {
  claim result.end <= @count
  claim every slot in 0..@count {
    (result.first <= slot < result.end) == range.has(@place(slot))
  }

  first = @slots_before(range.from)
  end = if range.to is some(to) { @slots_before(to) } else { @count }
  Slots { first, end }
}

fn Schedule.slots_before(self, place: Place) -> Slot {
  claim result <= @count
  claim every slot in 0..@count { (slot < result) == (@place(slot) < place) }

  // This comes first, since the product below only fits for a place within the schedule.
  if place > @place(@count - 1) { return @count }
  Int((place * @pace.requests + @pace.period - 1) / @pace.period)
}

pub type Trace = unscheduled(List<Request>) | scheduled(ScheduledTrace)

pub spec fn Trace.schedule(self) -> Schedule? {
  if self is :scheduled(scheduled) { scheduled.schedule } else { none }
}

// The requests that were sent, in the order that they were listed.
pub spec fn Trace.requests(self) -> [Request] {
  match self {
    :unscheduled(requests) => requests
    :scheduled(scheduled) => scheduled.requests.values()
  }
}

// The slot of each of those requests, if there's a schedule.
pub spec fn Trace.slots(self) -> [Slot] {
  if self is :scheduled(scheduled) { scheduled.requests.keys() } else { [] }
}

// The place of each scheduled request that was never sent.
pub spec fn Trace.unsent_places(self) -> [Place] {
  if self is :scheduled(scheduled) { scheduled.unsent_places(scheduled.schedule.count) } else { [] }
}

// The same, for just the first `count` slots.
spec fn ScheduledTrace.unsent_places(self, count: Int) -> [Place] {
  claim if count <= @schedule.count {
    every slot in 0..count { @requests.has(slot) or result.has(@schedule.place(slot)) }
  }

  claim every place in result {
    any slot in 0..@schedule.count { place == @schedule.place(slot) }
  }

  if not (0 < count <= @schedule.count) { return [] }
  slot = count - 1
  @unsent_places(slot) + if @requests.has(slot) { [] } else { [@schedule.place(slot)] }
}

pub fn Trace.never_sent(self) -> Int {
  claim result == @unsent_places().size

  :scheduled(scheduled) = self else return 0
  spec count = scheduled.schedule.count
  proof unsent_places_add_up(scheduled, whole_run, Slots { first: 0, end: count }, count)
  proof filter_all(@unsent_places(), place => whole_run.has(place))
  proof filter_all(@slots(), slot => 0 <= slot < count)
  prove count_between(@slots(), 0, count) == @slots().size
  scheduled.never_sent()
}

// How many of the requests in `range` were never sent, given how many were.
pub fn Trace.never_sent_in(self, range: Range, sent: Size) -> Int {
  proved require if @schedule() is some(schedule) {
    sent == @slots().count(slot => range.has(schedule.place(slot)))
  }

  claim result == @unsent_places().count(place => range.has(place))

  :scheduled(scheduled) = self else return 0
  slots = scheduled.schedule.slots_in(range)
  proof unsent_places_add_up(scheduled, range, slots, scheduled.schedule.count)
  slots.end - slots.first - sent
}

pub type ScheduledTrace {
  pub readonly schedule: Schedule,
  pub readonly requests: Map<Slot, Request>,
}
  claim every slot, _ in @requests { slot < @schedule.count }

pub type SlotError = outside_schedule | already_used

pub fn ScheduledTrace.new(schedule: Schedule) -> ScheduledTrace {
  ScheduledTrace { schedule, requests: Map() }
}

pub fn ScheduledTrace.add(edit self, slot: Slot, request: Request) {
  claim succeeds == (slot < @schedule.count and not (old @requests).has(slot))
  claim if succeeds {
    @requests.get(slot) == request and @requests.size == old @requests.size + 1
  }

  claim every other: Slot {
    other == slot or @requests.get(other) == (old @requests).get(other)
  }

  claim @schedule == old @schedule

  if slot >= @schedule.count { fail SlotError.outside_schedule }
  if @requests.has(slot) { fail SlotError.already_used }
  @requests[slot] = request
}

pub fn ScheduledTrace.never_sent(self) -> Int {
  claim result >= 0 and @requests.size + result == @schedule.count

  proof pigeonhole_in_range(@requests.keys(), slot => slot, 0, @schedule.count)
  @schedule.count - @requests.size
}
