import tasks

fn parse(text: [u8]) -> Trace {
  var parser = Parser()
  for line in text.split('\n') { parser.add_line(line) }
  parser.finish()
}

fn schedule_of(settings: Str) -> Schedule {
  :scheduled(trace) =
    parse("unit ms\nschedule {settings}\nslot,sent,finished") else panic("a schedule was declared")
  trace.schedule
}

const scheduled_header = "unit ns\nschedule start=0 interval=10 count=3\nslot,sent,finished\n"

test "comments, blank lines and spaces around cells are skipped" {
  expect parse("# worker 1\n\nunit us\n sent , finished\n  # warm\n1.5 , 2\r\n")
    == :unscheduled([Request { sent: 1_500, finished: 2_000 }])
}

test "neither slots nor a commented-out schedule make a schedule" {
  expect parse("unit ns\n# schedule start=0 interval=1 count=9\nslot,sent,finished\n0,5,6")
    == :unscheduled([Request { sent: 5, finished: 6 }])
}

test "a schedule gives an interval or a rate, with its settings in any order" {
  expect schedule_of("start=2 interval=0.5 count=7")
    == Schedule { start: 2_000_000, pace: Pace { requests: 1, period: 500_000 }, count: 7 }
  expect schedule_of("count=7 rate=3 start=0").due(3) == 1_000_000_000
  expect schedule_of("rate=0.25 start=0 count=7").due(1) == 4_000_000_000
}

test "scheduled requests keep their slots, in whatever order they come" {
  :scheduled(trace) = parse(scheduled_header + "2,20,21\n0,1,30") else panic("it has a schedule")
  expect trace.requests == Map.of_pairs([
    (Slot(0), Request { sent: 1, finished: 30 }),
    (Slot(2), Request { sent: 20, finished: 21 }),
  ])
}

test "a schedule that's incomplete or ambiguous is refused" {
  settings = each(
    "",
    "start=0 count=3",
    "interval=1 count=3",
    "start=0 interval=1",
    "start=0 interval=1 rate=1",
    "start=0 interval=1 rate=1 count=3",
    "start=0 start=1 count=3",
    "start=0 every=1 count=3",
  )
  expect schedule_of(settings) fails :bad_schedule
}

test "a schedule's numbers are checked" {
  expect schedule_of("start=-1 interval=1 count=3") fails :bad_start
  expect schedule_of("start=0 interval={each("0", "-1", "1e-7")} count=3") fails :bad_interval
  expect schedule_of("start=0 rate={each("0", "-1", "5/s", "1e10")} count=3") fails :bad_rate
  expect schedule_of("start=0 interval=1 count={each("0", "1.5", "")}") fails :bad_count
}

// The message that a user gets for this trace, if it's refused.
fn message_for(text: Str) -> Text {
  _ = parse(text) catch problem { return problem.message }
  ""
}

test "a rate with too many decimal places is told so" {
  expect message_for("unit ms\nschedule start=0 rate=33.333333333333336 count=1")
    .contains("at most 9 decimal places")
}

test "a number that's refused is told its name and the limit that it broke" {
  // Each number's name, its value in the trace below, and the words for its limits.
  (name, value, too_low, too_high, too_fine) = each(
    ("start=", "11", "from 0 ", "to 2^63 - 1 ns", "whole nanoseconds"),
    ("interval=", "22", "from 1 ", "to 2^63 - 1 ns", "whole nanoseconds"),
    ("rate=", "22", "from 0.000000001 ", "to 9223372036", "at most 9 decimal places"),
    ("count=", "99", "from 1 ", "to 2^63 - 1", "whole number"),
    ("slot", "33", "from 0 ", "to 2^63 - 1", "whole number"),
    ("sent", "44", "from 0 ", "to 2^63 - 1 ns", "whole nanoseconds"),
    ("finished", "55", "from 0 ", "to 2^63 - 1 ns", "whole nanoseconds"),
  )

  pace = if name == "rate=" { name } else { "interval=" }
  valid = "unit s\nschedule start=11 {pace}22 count=99\nslot,sent,finished\n33,44,55"
  (wrong, limit) =
    each(("-1", too_low), ("1" + "0".repeat(19), too_high), ("1.0000000001", too_fine))
  message = message_for(valid.replace(value, wrong))
  expect message_for(valid) == ""
  expect message.starts_with(name) and message.contains(limit)
}

test "a header that's missing or out of order is refused" {
  expect parse(
    each("", "unit ms", "unit ms\nschedule start=0 rate=1 count=1")
  ) fails :ends_in_header
  expect parse(each("sent,finished", "unit hours", "unit ms ms")) fails :bad_unit
  expect parse("unit ms\n{each("1,2", "finished,sent", "unit ms")}") fails :bad_columns
  expect parse("unit ms\nschedule start=0 rate=1 count=1\nsent,finished") fails :needs_slots
  expect parse("unit ms\nsent,finished\nschedule start=0 rate=1 count=1") fails :wrong_cell_count
}

test "a bad request is refused" {
  expect parse(scheduled_header + each("0", "0.5,1", "0,1,2,3")) fails :wrong_cell_count
  expect parse(scheduled_header + each("-1,1,2", "x,1,2", ",1,2")) fails :bad_slot
  expect parse(scheduled_header + "0,-1,2") fails :bad_sent
  expect parse(scheduled_header + "0,1,") fails :bad_finished
  expect parse(scheduled_header + "0,2,1") fails :finished_too_soon
  expect parse(scheduled_header + "3,30,31") fails :outside_schedule
  expect parse(scheduled_header + "1,10,11\n1,12,13") fails :slot_already_used
  expect parse(concat([scheduled_header, [0xff]])) fails :not_utf8
}

table Ending | text: Str {
  lf         | "\n"
  cr_lf      | "\r\n"
  cr_cr_lf   | "\r\r\n"
  lf_cr      | "\n\r"
  cr         | "\r"
  cr_cr      | "\r\r"
  cr_space   | "\r\t "
}

test "however its lines end, a trace is read whole or refused" {
  schedule = each("", "schedule start=0 interval=10 count=3")
  var lines: List<Text> = ["unit ns", schedule, "slot,sent,finished", "0,0,10", "1,500,510"]
  whole = parse(lines.join("\n"))

  // A comment goes anywhere, and it and the line before it each end in any way.
  at = each(0..=lines.size)
  (before, after) = (each(Ending.all).text, each(Ending.all).text)
  comment = each("#", "  # stall", "# one\r# two")
  text = lines[..at].join("\n") + before + comment + after + lines[at..].join("\n")
  trace = parse(text) catch _ {
    expect not before.contains("\n") or not after.contains("\n") or comment.contains("\r")
    return
  }

  expect trace == whole
}

test "damaged input is read or refused, and never hangs or panics" (position: u16, new_byte: u8?) {
  var input = concat(["# a\n", scheduled_header, "0,0,15\n2,20,21\n"])
  index = Int(position) % input.size
  if new_byte is some(byte) { input[index] = byte } else { input.truncate(index) }
  tasks.isolated(limits: tasks.Limits { cpu: :total(1s), memory: 1 << 28 }, () => {
    _ = parse(input) catch Problem(_) {}
  })
}
