// Never-sent requests are counted by subtraction. This shows that it's the same as visiting them.
part of trace

proof fn unsent_places_add_up(scheduled: ScheduledTrace, range: Range, slots: Slots, count: Int) {
  require 0 <= count <= scheduled.schedule.count
  require every slot in 0..count {
    (slots.first <= slot < slots.end) == range.has(scheduled.schedule.place(slot))
  }

  spec used = scheduled.requests.keys()
  claim scheduled.unsent_places(count).count(place => range.has(place))
      + count_between(used, slots.first, min(slots.end, count))
    == min(slots.end, count) - min(slots.first, count)

  if count > 0 { unsent_places_add_up(scheduled, range, slots, count - 1) }
}

spec fn count_between(used: [Slot], first: Int, end: Int) -> Int {
  used.count(slot => first <= slot < end)
}
