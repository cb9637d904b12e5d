// What each line of a trace means. The parser's claims hold its code to these definitions.
part of parser

// Whether a line is blank or a comment.
spec fn is_skipped(bytes: [u8]) -> Bool { bytes.trim().size == 0 or bytes.trim().starts_with("#") }

// Whether a line has a `#`, a CR after that, and then anything but white space.
spec fn hides_text(bytes: [u8]) -> Bool {
  any cr in 0..bytes.size {
    bytes[cr] == '\r'
      and (any before in 0..cr { bytes[before] == '#' })
      and any after in cr..bytes.size { not bytes[after].is_space() }
  }
}

spec fn declares_unit(line: [u8], unit: Unit) -> Bool {
  line.word_list() is ["unit", name] and name == unit.name
}

// What follows `prefix` in the first word that begins with it.
spec fn setting_in(line: [u8], prefix: [u8]) -> Str? {
  word = try line.word_list().first_where(each => each.starts_with(prefix))
  word[prefix.size..].utf8()
}

spec fn declares_schedule(line: [u8], unit: Unit, schedule: Schedule) -> Bool {
  line.word_list() is ["schedule", _, _, _]
    and setting_in(line, "start=") is some(start)
    and unit.read(start) == schedule.start
    and setting_in(line, "count=") is some(count)
    and parsed_int(count) == schedule.count
    and declares_pace(line, unit, schedule.pace)
}

// An interval is in the trace's unit, but a rate is always for a second.
spec fn declares_pace(line: [u8], unit: Unit, pace: Pace) -> Bool {
  if setting_in(line, "interval=") is some(interval) {
    unit.read(interval) is some(nanos) and pace.period == pace.requests * nanos
  } else {
    setting_in(line, "rate=") is some(text)
      and Billionths.read(text) is some(rate)
      and pace.period * rate.units == pace.requests * 1_000_000_000 * 1_000_000_000
  }
}

spec fn names_columns(line: [u8], layout: Layout) -> Bool {
  names = line.parts(',').map(name => name.trim())
  if layout.has_slots {
    names is ["slot", "sent", "finished"]
  } else {
    names is ["sent", "finished"]
  }
}

spec fn time_in(cell: [u8], unit: Unit) -> Nanos? { unit.read(try cell.trim().utf8()) }

// A request's line has a cell for each column, and the last two are its times.
spec fn request_in(line: [u8], layout: Layout) -> Request? {
  cells = line.parts(',')
  if cells.size != (if layout.has_slots { 3 } else { 2 }) { return none }
  sent = try time_in(cells[cells.size - 2], layout.unit)
  finished = try time_in(cells[cells.size - 1], layout.unit)
  if sent <= finished { Request { sent, finished } } else { none }
}

spec fn slot_in(line: [u8]) -> Slot? {
  number = try parsed_int(line.parts(',')[0].trim())
  if 0 <= number <= Int.max_value() { number } else { none }
}

// Whether `line` is a request that `trace` has room for.
spec fn is_valid_request(line: [u8], layout: Layout, trace: Trace) -> Bool {
  request_in(line, layout) is not none
    and if layout.has_slots {
      slot_in(line) is some(slot)
        and if trace.schedule() is some(schedule) {
          slot < schedule.count and not trace.slots().has(slot)
        }
    }
}

// Whether `after` is `before` with the request on `line` added at its end.
spec fn adds_request(before: Trace, after: Trace, layout: Layout, line: [u8]) -> Bool {
  request_in(line, layout) is some(request)
    and after.requests() == before.requests() + [request]
    and after.schedule() == before.schedule()
    and if after is :scheduled(_) {
      slot_in(line) is some(slot) and after.slots() == before.slots() + [slot]
    }
}
