// Reads the trace format, which README.md describes, a line at a time.
part grammar

import ./trace { Pace, Positive, Request, Schedule, ScheduledTrace, Slot, Trace }
import ./units { Billionths, Nanos, Unit }

pub table Problem   | message: Str {
  not_utf8          | "the line isn't UTF-8"
  cr_in_comment     | "the comment has text after a CR, but only an LF ends a line"
  bad_unit          | "expected `unit ns`, `unit us`, `unit ms` or `unit s`"
  bad_schedule      | "expected `schedule` with start=, count= and either interval= or rate=, each once"
  bad_start         | "start= must be a time from 0 to 2^63 - 1 ns, in whole nanoseconds"
  bad_count         | "count= must be a whole number from 1 to 2^63 - 1"
  bad_interval      | "interval= must be a time from 1 to 2^63 - 1 ns, in whole nanoseconds"
  bad_rate          | "rate= must be the requests per second, from 0.000000001 to 9223372036, with at most 9 decimal places"
  bad_columns       | "expected the column names, `sent,finished` or `slot,sent,finished`"
  needs_slots       | "a trace with a schedule needs the columns `slot,sent,finished`"
  wrong_cell_count  | "expected a request, with one value for each column"
  bad_slot          | "slot must be a whole number from 0 to 2^63 - 1"
  bad_sent          | "sent must be a time from 0 to 2^63 - 1 ns, in whole nanoseconds"
  bad_finished      | "finished must be a time from 0 to 2^63 - 1 ns, in whole nanoseconds"
  finished_too_soon | "the request finished before it was sent"
  outside_schedule  | "the slot is outside the schedule, whose slots run from 0 to count - 1"
  slot_already_used | "an earlier request has the same slot"
  ends_in_header    | "the trace ends before its column names"
}

// How much of a trace has been read.
type Stage = start | after_unit(Unit) | after_schedule(Unit, Schedule) | in_requests(Layout, Trace)

data Layout { unit: Unit, has_slots: Bool }

pub type Parser { stage: Stage }
  claim if @stage is :in_requests(layout, :scheduled(_)) { layout.has_slots }

spec fn Parser.unit(self) -> Unit? {
  match @stage {
    :start => none
    :after_unit(unit) | :after_schedule(unit, _) => unit
    :in_requests(layout, _) => layout.unit
  }
}

spec fn Parser.schedule(self) -> Schedule? {
  match @stage {
    :start | :after_unit(_) => none
    :after_schedule(_, schedule) => schedule
    :in_requests(_, trace) => trace.schedule()
  }
}

spec fn Parser.has_schedule(self) -> Bool { @schedule() is not none }

pub fn Parser.new() -> Parser {
  claim result.stage is :start
  claim not result.has_schedule()

  Parser { stage: :start }
}

pub fn Parser.add_line(edit self, bytes: [u8]) {
  // A schedule only comes from a line that declares one, and is never dropped.
  claim @has_schedule() == old @has_schedule()
    or (@has_schedule()
      and bytes.utf8() is some(declared)
      and declared.trim().starts_with("schedule"))

  claim if fails or is_skipped(bytes) { identical(self, old self) }

  // The unit and the schedule stay as they were declared.
  claim if old @unit() is some(unit) { @unit() == unit }
  claim if old @schedule() is some(schedule) { @schedule() == schedule }

  // No line of the header is ignored, and each sets just what it says.
  claim if succeeds and not is_skipped(bytes) and old @stage is not :in_requests(_, _) {
    match @stage {
      :start => false
      :after_unit(unit) => old @stage is :start and declares_unit(bytes.trim(), unit)
      :after_schedule(unit, schedule) =>
        old @stage is :after_unit(_) and declares_schedule(bytes.trim(), unit, schedule)
      :in_requests(layout, trace) => old @stage is not :start
        and names_columns(bytes.trim(), layout)
        and trace.schedule() == old @schedule()
        and trace.requests() == []
    }
  }

  // After the header, each line adds its own request and changes nothing else.
  claim if succeeds and not is_skipped(bytes) and old @stage is :in_requests(layout, before) {
    @stage is :in_requests(same_layout, after)
      and same_layout == layout
      and adds_request(before, after, layout, bytes.trim())
  }

  // A blank line or a comment that hides nothing is accepted anywhere, and a request exactly when
  // it's valid.
  claim if is_skipped(bytes) {
    succeeds == (bytes.utf8() is not none and not hides_text(bytes))
  }

  claim if not is_skipped(bytes) and old @stage is :in_requests(layout, before) {
    succeeds == (bytes.utf8() is not none and is_valid_request(bytes.trim(), layout, before))
  }

  text = bytes.utf8() else fail Problem.not_utf8
  line = text.trim()
  if line.is_empty() or line.starts_with("#") {
    // What follows a CR can look like a line of its own, so it mustn't be skipped unnoticed.
    if line.has('\r') { fail Problem.cr_in_comment }
    return
  }

  match edit @stage {
    :in_requests(layout, trace) => add_request(edit trace, layout, line)
    :start => @stage = :after_unit(read_unit(line))
    :after_unit(unit) => @stage = if line.starts_with("schedule") {
      :after_schedule(unit, read_schedule(line, unit))
    } else {
      :in_requests(read_columns(line, unit), :unscheduled([]))
    }
    :after_schedule(unit, schedule) => {
      layout = read_columns(line, unit)
      if not layout.has_slots { fail Problem.needs_slots }
      @stage = :in_requests(layout, :scheduled(ScheduledTrace(schedule)))
    }
  }
}

pub fn Parser.finish(take self) -> Trace {
  claim if succeeds { (result is :scheduled(_)) == old @has_schedule() }
  claim if old @stage is :in_requests(_, read_so_far) {
    succeeds and identical(result, read_so_far)
  } else {
    fails
  }

  :in_requests(_, trace) = take @stage else fail Problem.ends_in_header
  trace
}

fn read_unit(line: Str) -> Unit {
  ["unit", name] = line.words().list() else fail Problem.bad_unit
  Unit.from_name(name) else fail Problem.bad_unit
}

fn read_schedule(line: Str, unit: Unit) -> Schedule {
  claim if succeeds { declares_schedule(line, unit, result) }

  words = line.words().list()
  ["schedule", _, _, _] = words else fail Problem.bad_schedule

  // There are three settings, so finding three different names rules out repeats and strays.
  start = setting(words, "start=") else fail Problem.bad_schedule
  count = setting(words, "count=") else fail Problem.bad_schedule
  pace = if setting(words, "interval=") is some(interval) {
    read_interval(interval, unit) else fail Problem.bad_interval
  } else if setting(words, "rate=") is some(rate) {
    read_rate(rate) else fail Problem.bad_rate
  } else {
    fail Problem.bad_schedule
  }

  Schedule {
    start: unit.read(start) else fail Problem.bad_start,
    pace,
    count: read_count(count) else fail Problem.bad_count,
  }
}

fn setting(words: [Str], prefix: Str) -> Text? {
  for word in words {
    if word.strip_prefix(prefix) is some(value) { return value }
  }

  none
}

fn read_count(text: Str) -> Positive? { Positive.of(try text.to_int()) }

fn read_interval(text: Str, unit: Unit) -> Pace? {
  Pace { requests: 1, period: try Positive.of(try unit.read(text)) }
}

// A rate's billionths are the number of requests in a billion seconds.
fn read_rate(text: Str) -> Pace? {
  rate = try Billionths.read(text)
  Pace { requests: try Positive.of(rate.units), period: 1_000_000_000 * Unit.s.nanos }
}

fn read_columns(line: Str, unit: Unit) -> Layout {
  match line.split(',').map(name => name.trim()) {
    ["sent", "finished"] => Layout { unit, has_slots: false }
    ["slot", "sent", "finished"] => Layout { unit, has_slots: true }
    else => fail Problem.bad_columns
  }
}

fn add_request(edit trace: Trace, layout: Layout, line: Str) {
  proved require if trace is :scheduled(_) { layout.has_slots }
  claim succeeds == is_valid_request(line, layout, old trace)
  claim if succeeds {
    adds_request(old trace, trace, layout, line)
  } else {
    identical(trace, old trace)
  }

  proof parts_three(line, ',')
  (slot, times) = if layout.has_slots { cut_slot(line) } else { (none, line) }
  request = read_request(times, layout.unit)
  match edit trace {
    // Slots alone don't make a schedule.
    :unscheduled(requests) => requests.push(request)
    :scheduled(scheduled) => {
      scheduled.add(slot else panic("a scheduled trace has slots"), request) catch error {
        fail match error {
          :outside_schedule => Problem.outside_schedule
          :already_used => Problem.slot_already_used
        }
      }
    }
  }
}

// Returns the first cell as a slot, and the rest of the line.
fn cut_slot(line: Str) -> (Slot?, Str) {
  (cell, some(rest)) = line.cut(',') else fail Problem.wrong_cell_count
  if not rest.contains(",") { fail Problem.wrong_cell_count }
  number = cell.trim().to_int() else fail Problem.bad_slot
  slot = Slot.of(number) else fail Problem.bad_slot
  (slot, rest)
}

fn read_request(cells: Str, unit: Unit) -> Request {
  (first, some(second)) = cells.cut(',') else fail Problem.wrong_cell_count
  if second.contains(",") { fail Problem.wrong_cell_count }
  sent = unit.read(first.trim()) else fail Problem.bad_sent
  finished = unit.read(second.trim()) else fail Problem.bad_finished
  if finished < sent { fail Problem.finished_too_soon }
  Request { sent, finished }
}
