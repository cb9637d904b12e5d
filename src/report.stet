// Lays out the report: a section for all the requests pooled, one for each trace, and any timeline.
part verdicts, proofs/report

import printf
import unicode
import ./latencies {
  Counts, Latencies, corrected_latencies, count_never_sent, count_never_sent_outside,
  count_sent_early, count_sent_outside, measure, measures, raw_latencies, samples_in,
}
import ./limit { Limit, percentile_decides }
import ./percentiles { Percent, is_percentile, percentile_is_unique }
import ./range { Grid, Place, Range }
import ./selection { Selection }
import ./summary { Row, Summary, never_flatters, summarize, summarizes }
import ./timeline { Timeline, TimelineRow, fits, is_row_of, places_of }
import ./trace { Trace }
import ./units { Count, Nanos, Unit }

// How many of some traces had a schedule to be corrected against.
type Correction = full | partial(traces: Int, requests: Int) | not_corrected

// What one trace shows, or several pooled.
type Findings { correction: Correction, summary: Summary }
  // Without a schedule, never-sent requests aren't shown, so there mustn't be any.
  claim if @correction is :not_corrected {
    @summary.inside.never_sent == 0 and @summary.outside.never_sent == 0
  }

// Whether `correction` is the truth about which of `traces` declared a schedule.
spec fn is_correction_of(correction: Correction, traces: [Trace], range: Range) -> Bool {
  unscheduled = traces.filter(trace => trace.schedule() is none)
  match correction {
    :full => unscheduled.size == 0
    :not_corrected => unscheduled.size == traces.size
    :partial(count, requests) => 0 < unscheduled.size < traces.size
      and count == unscheduled.size
      and requests == unscheduled.sum(trace => samples_in(trace, range).size)
  }
}

// Whether `findings` are about the requests of `traces` in `range`, and count each of the rest
// once.
spec fn describes(findings: Findings, traces: [Trace], range: Range, percents: [Percent]) -> Bool {
  is_correction_of(findings.correction, traces, range)
    and summarizes(
      findings.summary,
      percents,
      traces.flat_map(trace => raw_latencies(trace, range)),
      traces.flat_map(trace => corrected_latencies(trace, range)),
      traces.sum(trace => count_never_sent(trace, range)),
    )
    and findings.summary.sent_early == traces.sum(trace => count_sent_early(trace, range))
    and findings.summary.outside.sent == traces.sum(trace => count_sent_outside(trace, range))
    and findings.summary.outside.never_sent
      == traces.sum(trace => count_never_sent_outside(trace, range))
    and every row in findings.summary.rows { never_flatters(row) }
}

// What's kept of a trace. That's its latencies and not the trace, which is several times as large.
data Worker {
  name: Text,  // This is safe to show.
  latencies: Latencies,
  findings: Findings,
}

pub type Report {
  pub readonly percents: List<Percent>,
  pub readonly selection: Selection,
  pub readonly traces: ProofOnly<List<Trace>>,
  workers: List<Worker>,
  timeline: Timeline?,
}
  claim @workers.size == @traces.size
  claim every index, trace in @traces {
    measures(@workers[index].latencies, trace, @selection.range())
  }
  claim every index, trace in @traces {
    describes(@workers[index].findings, [trace], @selection.range(), @percents)
  }
  claim @timeline?.grid == @selection.grid()
  claim if @timeline is some(timeline) { identical(timeline.traces, @traces) }

pub fn Report.new(
  take percents: List<Percent>,
  take selection: Selection = Selection {},
) -> Report {
  claim result.traces == []
    and result.percents == old percents
    and result.selection == old selection

  timeline = selection.grid().map(grid => Timeline(grid))
  Report { percents, selection, traces: proof_only([]), workers: [], timeline }
}

pub fn Report.add(edit self, name: Str, trace: Trace) {
  claim identical(@traces, old @traces + [trace])
  claim @workers.map(worker => worker.name)
    == (old @workers).map(worker => worker.name) + [printf.replace_control_chars(name)]
  claim @percents == old @percents and @selection == old @selection

  latencies = measure(trace, @selection.range())
  findings = Findings {
    correction: if trace is :scheduled(_) { :full } else { :not_corrected },
    summary: summarize(latencies, @percents),
  }

  @workers.push(Worker { name: printf.replace_control_chars(name), latencies, findings })
  if edit @timeline is some(timeline) { timeline.add(trace) }
  @traces = proof_only(@traces + [trace])
}

pub fn Report.has_too_many_rows(self) -> Bool {
  claim result
    == (@selection.grid() is some(grid) and any trace in @traces { not fits(trace, grid, 10_000) })

  @timeline is some(timeline) and timeline.is_too_long
}

spec fn Report.has_never_sent(self) -> Bool {
  @traces.any(trace => count_never_sent(trace, @selection.range()) > 0)
}

pub fn Report.render(self, unit: Unit) -> Text {
  require not @has_too_many_rows()

  // The text is any range, those sections in order, any timeline, and then the legend if any
  // request in the range was never sent.
  claim result
    == (
      (if @selection.has_range() { [@selection.heading()] } else { [] })
        + @outline(@overall()).map(section => section.render(unit, @selection.has_range()))
        + @timeline_blocks(@overall(), unit)
        + if @has_never_sent() { [unsent_legend] } else { [] }
    ).join("\n")

  overall = @overall()
  var blocks = List<Text>()
  if @selection.has_range() { blocks.push(@selection.heading()) }
  blocks.append(@outline(overall).map(section => section.render(unit, @selection.has_range())))
  blocks.append(@timeline_blocks(overall, unit))
  if overall.summary.inside.never_sent > 0 { blocks.push(unsent_legend) }
  blocks.join("\n")
}

data Section { title: Text, findings: Findings }

fn Report.outline(self, overall: Findings) -> List<Section> {
  spec range = @selection.range()
  proved require describes(overall, @traces, range, @percents)

  // The pool comes first if there are several traces, and then each has a section of its own.
  spec first_trace_at = Int(@traces.size > 1)
  claim result.size == first_trace_at + @traces.size
  claim if @traces.size > 1 { describes(result[0].findings, @traces, range, @percents) }
  claim every index, trace in @traces {
    describes(result[first_trace_at + index].findings, [trace], range, @percents)
  }

  claim result.any(section => section.findings.summary.inside.never_sent > 0) == @has_never_sent()

  sections =
    @workers.map(worker => Section { title: "Trace {worker.name}", findings: worker.findings })
  if sections.size <= 1 { return sections }
  [Section { title: "All {sections.size.with_noun("trace")}, pooled", findings: overall }]
    + sections
}

const unsent_legend = """
  A request that was never sent has no latency, so "raw" and "corrected" leave it out, and may
  look too good. "with unsent" is "corrected" with each one counted as never finishing.

  """

// The findings for all the traces together. This sorts every latency, so keep the result.
fn Report.overall(self) -> Findings {
  claim describes(result, @traces, @selection.range(), @percents)
  claim (result.summary.inside.never_sent > 0) == @has_never_sent()

  if @workers is [only] { return only.findings }

  proof workers_add_up(@workers, @traces, @selection.range())
  proof uncorrected_workers_add_up(@workers, @traces, @selection.range())
  Findings {
    correction: pooled_correction(@workers),
    summary: summarize(pool(@workers), @percents),
  }
}

fn pooled_correction(workers: [Worker]) -> Correction {
  traces = workers.count(worker => worker.is_as_measured())
  if traces == 0 { return :full }
  if traces == workers.size { return :not_corrected }
  :partial(traces, requests: workers.sum(worker => worker.sent_as_measured()))
}

fn Worker.is_as_measured(self) -> Bool { @findings.correction is :not_corrected }

fn Worker.sent_as_measured(self) -> Size {
  if @is_as_measured() { @findings.summary.inside.sent } else { 0 }
}

// Joins the workers' requests into one set, keeping every request of every worker.
fn pool(workers: [Worker]) -> Latencies {
  claim result.raw == workers.flat_map(worker => worker.latencies.raw)
  claim result.corrected == workers.flat_map(worker => worker.latencies.corrected)
  claim result.never_sent == workers.sum(worker => worker.latencies.never_sent)
  claim result.sent_early == workers.sum(worker => worker.latencies.sent_early)
  claim result.outside.sent == workers.sum(worker => worker.latencies.outside.sent)
  claim result.outside.never_sent == workers.sum(worker => worker.latencies.outside.never_sent)

  var pooled = Latencies.empty()
  for worker in workers { pooled.include(worker.latencies) }
  pooled
}

fn Section.render(self, unit: Unit, has_range: Bool) -> Text {
  claim result.starts_with(
    "{@title}\n".bytes + @notes(has_range).flat_map(note => "  {note}\n".bytes)
  )

  lay_out(@title, @notes(has_range), @table(unit))
}

fn lay_out(title: Str, notes: [Text], figures: Str) -> Text {
  var text = "{title}\n"
  for line in notes { text.add("  {line}\n") }
  text.add("\n")
  for line in figures.lines() { text.add("  {line}\n") }
  text
}

fn Section.notes(self, has_range: Bool) -> List<Text> {
  claim result.size == 2 + Int(@findings.summary.sent_early > 0) + Int(has_range)

  // Requests that were never sent are always counted.
  claim if @findings.summary.inside.never_sent > 0 {
    result[0].ends_with(
      ", {@findings.summary.inside.never_sent.text().with_commas()} scheduled but never sent."
    )
  }

  claim if has_range and @findings.summary.outside.never_sent > 0 {
    result[result.size - 1].ends_with(
      ", {@findings.summary.outside.never_sent.text().with_commas()} scheduled but never sent."
    )
  }

  claim result[1].starts_with(match @findings.correction {
    :full => "Corrected:"
    :partial(_, _) => "Partly corrected:"
    :not_corrected => "Not corrected:"
  })

  var notes: List<Text> = [@findings.inside_note(), @findings.correction.describe()]
  notes.append(@findings.early_notes())
  if has_range { notes.push(@findings.outside_note()) }
  notes
}

spec fn tells_of_early(note: Str, count: Int) -> Bool {
  Size.of(count) is some(requests)
    and note.starts_with("Sent early")
    and note.ends_with(": {requests.with_noun("request")}.")
}

fn Findings.early_notes(self) -> List<Text> {
  claim result.size == Int(@summary.sent_early > 0)
  claim every note in result { tells_of_early(note, @summary.sent_early) }

  if @summary.sent_early == 0 { return [] }
  ["Sent early, and so measured from the send: {@summary.sent_early.with_noun("request")}."]
}

fn Findings.inside_note(self) -> Text { @describe_counts(@summary.inside) }

fn Findings.outside_note(self) -> Text { "Outside the range: {@describe_counts(@summary.outside)}" }

fn Findings.describe_counts(self, counts: Counts) -> Text {
  sent = "{counts.sent.with_noun("request")} sent"
  if @correction is :not_corrected { return "{sent}." }
  "{sent}, {counts.never_sent.text().with_commas()} scheduled but never sent."
}

fn Correction.describe(self) -> Text {
  match self {
    :full => "Corrected: latencies run from when each request was due."
    :not_corrected => "Not corrected: no schedule was declared, so latencies stay as measured."
    :partial(traces, requests) => "Partly corrected: no schedule was declared for "
      + "{requests.with_noun("request")} in {traces.with_noun("trace")}, pooled as measured."
  }
}

table Column  | heading: Str {
  raw         | "raw"
  corrected   | "corrected"
  with_unsent | "with unsent"
}

fn Column.cell(self, row: Row, never_sent: Count, unit: Unit) -> Text {
  match self {
    :raw => figure_cell(row.raw, unit, unfinished: 0)
    :corrected => figure_cell(row.corrected, unit, unfinished: 0)
    :with_unsent => figure_cell(row.with_unsent, unit, unfinished: never_sent)
  }
}

fn figure_cell(figure: Nanos?, unit: Unit, unfinished: Count) -> Text {
  figure.map(time => unit.show(time)) else missing_figure(unfinished)
}

// What stands in for a percentile that has no time. Either it falls among the `unfinished` requests
// that it counts as never finishing, or there were no requests to rank.
fn missing_figure(unfinished: Count) -> Text {
  if unfinished > 0 { "never" } else { "-" }
}

fn Section.columns(self) -> List<Column> {
  claim result.has(:raw)
  claim result.has(:corrected) == (@findings.correction is not :not_corrected)
  claim result.has(:with_unsent) == (@findings.summary.inside.never_sent > 0)

  if @findings.correction is :not_corrected { return [:raw] }
  if @findings.summary.inside.never_sent == 0 {
    [:raw, :corrected]
  } else {
    [:raw, :corrected, :with_unsent]
  }
}

fn Section.table(self, unit: Unit) -> Text {
  columns = @columns()
  headings = columns.map(column => "{column.heading} ({unit.name})")
  var lines: List<List<Text>> = [["percentile"] + headings]
  for row in @findings.summary.rows {
    cells = columns.map(column => column.cell(row, @findings.summary.inside.never_sent, unit))
    lines.push([label(row.percent)] + cells)
  }

  unicode.format_table(lines, [:left, :right, :right, :right])
}

// The timeline's section, if there is one.
fn Report.timeline_blocks(self, overall: Findings, unit: Unit) -> List<Text> {
  claim result.size == Int(@selection.window_length is not none)

  length = @selection.window_length else return []
  var notes: List<Text> = [overall.correction.describe()]
  if overall.summary.inside.never_sent > 0 {
    notes.push("Never-sent requests count as never finishing.")
  }

  layout = TimelineLayout {
    from_unit: length.unit,
    unit,
    has_schedule: overall.correction is not :not_corrected,
  }

  [lay_out("Timeline, every {length}", notes, layout.table(@timeline_rows(), @percents))]
}

fn Report.timeline_rows(self) -> List<TimelineRow> {
  claim every row in result { is_row_of(row, @traces, @percents) }

  // The rows are the windows in order, through the last that holds a request.
  claim if @selection.grid() is some(grid) {
    (every index, row in result { grid.has_window(index, row.range) })
      and (result.size == 0 or any trace in @traces { not fits(trace, grid, result.size - 1) })
  }

  // Each request in the range, sent or not, is in exactly one row, and each of the rest is in none.
  claim @selection.window_length is none or every trace in @traces {
    every place in places_of(trace) {
      result.count(row => row.range.has(place)) == Int(@selection.range().has(place))
    }
  }

  timeline = @timeline else return []
  rows = timeline.rows(@percents)
  proof requests_have_one_row(rows, timeline.grid, @traces)
  rows
}

data TimelineLayout { from_unit: Unit, unit: Unit, has_schedule: Bool }

fn TimelineLayout.table(self, rows: [TimelineRow], percents: [Percent]) -> Text {
  var headings: List<Text> = ["from ({@from_unit.name})", "sent"]
  if @has_schedule { headings.push("never sent") }
  for percent in percents { headings.push("{label(percent)} ({@unit.name})") }

  alignments = [unicode.Align.left] + List.filled(headings.size - 1, unicode.Align.right)
  unicode.format_table([headings] + rows.map(row => @cells(row)), alignments)
}

fn TimelineLayout.cells(self, row: TimelineRow) -> List<Text> {
  var cells: List<Text> = [@from_unit.show_exactly(row.range.from), row.counts.sent.with_commas()]
  if @has_schedule { cells.push(row.counts.never_sent.text().with_commas()) }
  for figure in row.figures {
    cells.push(figure_cell(figure, @unit, row.counts.never_sent))
  }

  cells
}

fn label(percent: Percent) -> Text {
  if percent == 100 { "max" } else { "p{percent.text().without_trailing_zeros()}" }
}
