// A slow, plain model of the whole report. It's written from the words of README.md, and calls none
// of the program's code. Times are a few ticks long, so that ties, early sends and gaps are common.
pub type Ticks = Int where 0 <= it <= 30
pub type PositiveTicks = Int where 1 <= it <= 30

// A tick is 10 to this power nanoseconds, so it's anything from a nanosecond to a second.
pub type TickDigits = Int where 0 <= it <= 9

// `digits` is how many zeros the unit has, as a number of nanoseconds.
pub table Unit | digits: Int {
  ns           | 0
  us           | 3
  ms           | 6
  s            | 9
}

// A rate is in requests for each 100 ticks, so its due times often fall between two nanoseconds.
pub type Pace = interval(PositiveTicks) | rate(Rate)
pub type Rate = Int where 1 <= it <= 300

pub data Schedule { start: Ticks, pace: Pace }
pub data Request { sent: Ticks, took: Ticks }

// Each slot has a request, or none if it was never sent.
pub data Worker {
  unit: Unit,
  counts_from_1970: Bool,
  schedule: Schedule?,
  lists_slots: Bool,  // A worker with a schedule always does.
  slots: List<Request?>,
} where slots.size > 0

// `just_above` adds the smallest step, which changes the rank wherever a share comes out exact.
pub type Percent = whole(WholePercent) | just_above(WholePercent) | millionths(Millionths) | max
pub type WholePercent = Int where 1 <= it <= 99
pub type Millionths = Int where 1 <= it <= 100_000_000

// A time on the command line.
pub data Time { ticks: Ticks, unit: Unit }
pub data Length { ticks: PositiveTicks, unit: Unit }

// A limit is on a tick or a nanosecond to either side, so that it's often next to its figure.
pub data Limit { percent: Percent, ticks: Ticks, nudge: Nudge, unit: Unit }
pub type Nudge = Int where -1 <= it <= 1
pub type Limits = List<Limit> where it.size > 0

// One use of the command. Its traces are the files w0, w1 and so on.
pub data Run {
  tick_digits: TickDigits,
  unit: Unit?,
  percents: List<Percent>,
  from: Time?,
  length: Length?,  // How far `--to` is above `--from`.
  window: Length?,
  workers: List<Worker>,
} where workers.size > 0

fn Percent.in_millionths(self) -> Int {
  match self {
    :whole(percent) => percent * 1_000_000
    :just_above(percent) => percent * 1_000_000 + 1
    :millionths(millionths) => millionths
    :max => 100_000_000
  }
}

// Writes `number` divided by 10 to the power of `places`, with no needless zeros.
fn decimal(number: Int, places: Int) -> Text {
  whole = number / 10.pow(places)
  fraction = number % 10.pow(places)
  if fraction == 0 { return "{whole}" }
  "{whole}.{fraction.zero_pad(places)}".without_trailing_zeros()
}

fn Run.nanos(self, ticks: Int) -> Int { ticks * 10.pow(@tick_digits) }

fn Run.typed(self, ticks: Int, unit: Unit) -> Text {
  "{decimal(@nanos(ticks), unit.digits)}{unit.name}"
}

fn Run.from_ticks(self) -> Int { @from?.ticks else 0 }
fn Run.typed_from(self) -> Text? { @from.map(from => @typed(from.ticks, from.unit)) }

fn Run.typed_to(self) -> Text? {
  @length.map(length => @typed(@from_ticks() + length.ticks, length.unit))
}

fn Run.has_range(self) -> Bool { @from is not none or @length is not none }

fn Run.is_in_range(self, place: Int) -> Bool {
  if @length is some(length) and place >= @nanos(@from_ticks() + length.ticks) { return false }
  place >= @nanos(@from_ticks())
}

pub fn Run.arguments(self) -> Text {
  var words = @percents.map(percent => "-p {decimal(percent.in_millionths(), 6)}")
  if @unit is some(unit) { words.push("-u {unit.name}") }
  if @typed_from() is some(from) { words.push("--from {from}") }
  if @typed_to() is some(to) { words.push("--to {to}") }
  if @window is some(window) { words.push("--every {@typed(window.ticks, window.unit)}") }
  for index in 0..@workers.size { words.push("w{index}") }
  words.join(" ")
}

fn Run.clock_reading(self, worker: Worker, ticks: Int) -> Text {
  origin = if worker.counts_from_1970 { 1_800_000_000_123_456_789 } else { 0 }
  decimal(origin + @nanos(ticks), worker.unit.digits)
}

// Lists the requests backward, since their order mustn't matter.
pub fn Run.trace_text(self, worker: Worker) -> Text {
  var text = "unit {worker.unit.name}\n"
  if worker.schedule is some(schedule) {
    pace = match schedule.pace {
      :interval(ticks) => "interval={decimal(@nanos(ticks), worker.unit.digits)}"
      :rate(rate) => "rate={decimal(rate * 10.pow(9 - @tick_digits), 2)}"
    }

    start = @clock_reading(worker, schedule.start)
    text.add("schedule start={start} {pace} count={worker.slots.size}\n")
  }

  has_slots = worker.lists_slots or worker.schedule is not none
  text.add(if has_slots { "slot,sent,finished\n" } else { "sent,finished\n" })
  for slot, used in reverse worker.slots {
    request = used else continue
    if has_slots { text.add("{slot},") }
    text.add("{@clock_reading(worker, request.sent)},")
    text.add("{@clock_reading(worker, request.sent + request.took)}\n")
  }

  text
}

fn Run.due(self, schedule: Schedule, slot: Int) -> Int {
  @nanos(schedule.start) + match schedule.pace {
    :interval(ticks) => @nanos(slot * ticks)
    :rate(rate) => @nanos(slot * 100) / rate
  }
}

// What some workers did, taken together. The latencies are in nanoseconds.
data Totals { raw: List<Int> = [], corrected: List<Int> = [], unsent: Int = 0, early: Int = 0 }

fn Run.totals(self, workers: [Worker]) -> Totals {
  @totals_where(workers, place => @is_in_range(place))
}

fn Run.place(self, worker: Worker, slot: Int) -> Int? {
  if worker.schedule is some(schedule) { return @due(schedule, slot) - @nanos(schedule.start) }
  request = try worker.slots[slot]
  earliest = try worker.slots.filter_map(other => other?.sent).min()
  @nanos(request.sent - earliest)
}

fn Run.totals_where(self, workers: [Worker], is_wanted: fn(Int) -> Bool) -> Totals {
  var totals = Totals {}
  for worker in workers {
    for slot, used in worker.slots {
      place = @place(worker, slot) else continue
      if not is_wanted(place) { continue }
      if used is some(request) {
        sent = @nanos(request.sent)
        due = if worker.schedule is some(schedule) { @due(schedule, slot) } else { sent }
        totals.raw.push(@nanos(request.took))
        totals.corrected.push(@nanos(request.took) + max(sent - due, 0))
        if sent < due { totals.early += 1 }
      } else if worker.schedule is not none {
        totals.unsent += 1
      }
    }
  }

  totals
}

fn Run.notes(self, workers: [Worker]) -> List<Text> {
  totals = @totals(workers)
  sent = "{totals.raw.size.with_noun("request")} sent"
  unscheduled = workers.filter(worker => worker.schedule is none)
  if unscheduled.size == workers.size {
    return ["{sent}.", "Not corrected: no schedule was declared, so latencies stay as measured."]
  }

  var lines: List<Text> = ["{sent}, {totals.unsent.with_commas()} scheduled but never sent."]
  if unscheduled.is_empty() {
    lines.push("Corrected: latencies run from when each request was due.")
  } else {
    requests = @totals(unscheduled).raw.size.with_noun("request")
    traces = unscheduled.size.with_noun("trace")
    lines.push(
      "Partly corrected: no schedule was declared for {requests} in {traces}, pooled as measured."
    )
  }

  if totals.early > 0 {
    lines.push("Sent early, and so measured from the send: {totals.early.with_noun("request")}.")
  }

  lines
}

// The shortest of the latencies within which enough of `total` requests finished.
fn percentile(latencies: [Int], total: Int, millionths: Int, unit: Unit) -> Text? {
  enough = latencies.filter(time => {
    latencies.count(other => other <= time) * 100_000_000 >= millionths * total
  })

  shortest = try enough.min()
  if unit is :ns { return shortest.with_commas() }
  thousandths = (shortest * 1000).ceil_div(10.pow(unit.digits))
  "{(thousandths / 1000).with_commas()}.{(thousandths % 1000).zero_pad(3)}"
}

const usual_percents: List<Percent> = [
  :whole(50),
  :whole(90),
  :whole(99),
  :millionths(99_900_000),
  :max,
]

fn Run.shares(self) -> List<Int> {
  percents = if @percents.is_empty() { usual_percents } else { @percents }
  percents.map(percent => percent.in_millionths())
}

fn label(share: Int) -> Text {
  if share == 100_000_000 { "max" } else { "p{decimal(share, 6)}" }
}

fn Run.figures(self, workers: [Worker]) -> List<Text> {
  Totals { raw, corrected, unsent, .. } = @totals(workers)
  unit = @unit else :ms
  is_corrected = workers.any(worker => worker.schedule is not none)
  var headings = "percentile raw ({unit.name})"
  if is_corrected { headings.add(" corrected ({unit.name})") }
  if unsent > 0 { headings.add(" with unsent ({unit.name})") }

  var lines: List<Text> = [headings]
  for share in @shares() {
    var row = label(share)
    row.add(" {percentile(raw, raw.size, share, unit) else "-"}")
    if is_corrected {
      row.add(" {percentile(corrected, raw.size, share, unit) else "-"}")
    }

    if unsent > 0 {
      row.add(" {percentile(corrected, raw.size + unsent, share, unit) else "never"}")
    }

    lines.push(row)
  }

  lines
}

fn Run.outside_note(self, workers: [Worker]) -> List<Text> {
  if not @has_range() { return [] }
  outside = @totals_where(workers, place => not @is_in_range(place))
  sent = "Outside the range: {outside.raw.size.with_noun("request")} sent"
  if workers.all(worker => worker.schedule is none) { return ["{sent}."] }
  ["{sent}, {outside.unsent.with_commas()} scheduled but never sent."]
}

fn Run.section(self, title: Text, workers: [Worker]) -> List<Text> {
  [title] + @notes(workers) + @outside_note(workers) + [""] + @figures(workers)
}

fn Run.has_request_from(self, start: Int) -> Bool {
  @totals_where(@workers, place => @is_in_range(place) and place >= start) != Totals {}
}

pub fn Run.has_too_many_rows(self) -> Bool {
  @window is some(window) and @has_request_from(@nanos(@from_ticks() + 10_000 * window.ticks))
}

fn Run.timeline(self, window: Length) -> List<Text> {
  var lines: List<Text> = [
    "Timeline, every {@typed(window.ticks, window.unit)}",
    @notes(@workers)[1],
  ]
  if @totals(@workers).unsent > 0 { lines.push("Never-sent requests count as never finishing.") }

  unit = @unit else :ms
  has_schedule = @workers.any(worker => worker.schedule is not none)
  var headings = "from ({window.unit.name}) sent"
  if has_schedule { headings.add(" never sent") }
  for share in @shares() { headings.add(" {label(share)} ({unit.name})") }
  lines += ["", headings]

  var start = @nanos(@from_ticks())
  while @has_request_from(start) {
    end = start + @nanos(window.ticks)
    Totals { corrected, unsent, .. } =
      @totals_where(@workers, place => @is_in_range(place) and start <= place < end)
    var row = "{decimal(start, window.unit.digits).with_commas()} {corrected.size.with_commas()}"
    if has_schedule { row.add(" {unsent.with_commas()}") }
    total = corrected.size + unsent
    for share in @shares() {
      row.add(
        if total == 0 { " -" } else { " {percentile(corrected, total, share, unit) else "never"}" }
      )
    }

    lines.push(row)
    start = end
  }

  lines
}

// The report's lines, with single spaces between words.
pub fn Run.report(self) -> List<Text> {
  var blocks = List<List<Text>>()
  if @has_range() {
    blocks.push(["Range: from {@typed_from() else "the start"} to {@typed_to() else "the end"}"])
  }

  if @workers.size > 1 {
    blocks.push(@section("All {@workers.size} traces, pooled", @workers))
  }

  for index, worker in @workers { blocks.push(@section("Trace w{index}", [worker])) }
  if @window is some(window) { blocks.push(@timeline(window)) }
  if @totals(@workers).unsent > 0 {
    blocks.push([
      `A request that was never sent has no latency, so "raw" and "corrected" leave it out, and may`,
      `look too good. "with unsent" is "corrected" with each one counted as never finishing.`,
    ])
  }

  blocks.join([""])
}

fn Run.limit_nanos(self, limit: Limit) -> Int { (@nanos(limit.ticks) + limit.nudge).abs() }

fn Run.typed_limit(self, limit: Limit) -> Text {
  "{decimal(@limit_nanos(limit), limit.unit.digits)}{limit.unit.name}"
}

pub fn Run.limit_option(self, limit: Limit) -> Text {
  "--limit {decimal(limit.percent.in_millionths(), 6)}={@typed_limit(limit)}"
}

// It counts the requests that finished in time, and never looks at the figure.
pub fn Run.meets(self, limit: Limit) -> Bool {
  Totals { corrected, unsent, .. } = @totals(@workers)
  total = corrected.size + unsent
  in_time = corrected.count(time => time <= @limit_nanos(limit))
  total > 0 and in_time * 100_000_000 >= limit.percent.in_millionths() * total
}

pub fn Run.verdict(self, limit: Limit) -> Text {
  Totals { corrected, unsent, .. } = @totals(@workers)
  (share, unit) = (limit.percent.in_millionths(), @unit else :ms)
  total = corrected.size + unsent
  figure = percentile(corrected, total, share, unit).map(time => "{time} {unit.name}")
    else if total == 0 { "-" } else { "never" }
  outcome = if @meets(limit) { "PASS" } else { "FAIL" }
  correction = @notes(@workers)[1].cut(':').0.lower_ascii()
  "{outcome} {label(share)} {figure}, limit {@typed_limit(limit)} ({correction})\n"
}

// The lines of the report's first section that count some never-sent requests.
fn Run.never_sent_notes(self) -> List<Text> {
  ([@notes(@workers)[0]] + @outside_note(@workers)).filter(
    note => note.ends_with("never sent.") and not note.contains(", 0 scheduled")
  )
}

// What goes to standard error with the verdicts.
pub fn Run.verdict_notes(self) -> List<Text> {
  var notes = @never_sent_notes() + @notes(@workers).filter(note => note.starts_with("Sent early"))
  for index, worker in @workers {
    if @totals([worker]) == Totals {} { notes.push("w{index}: no requests in the range.") }
  }

  notes
}
