// Lays out the report: a section for all the requests pooled, one for each trace, and any timeline.
part verdicts, proofs/report

import printf
import unicode
import ./latencies {
  Counts, Latencies, corrected_latencies, count_never_sent, count_never_sent_outside,
  count_sent_early, count_sent_outside, measure, measures, raw_latencies, samples_in,
}
import ./limit { Limit, percentile_decides }
import ./percentiles { Percent, is_percentile, percentile_is_unique }
import ./range { Grid, Place, Range }
import ./selection { Selection }
import ./summary { Row, Summary, never_flatters, summarize, summarize_overall, summarizes }
import ./timeline { Timeline, TimelineRow, fits, is_row_of, places_of }
import ./trace { Trace }
import ./units { Count, Nanos, Unit }

// How much of a section had a schedule to be corrected against.
type Correction = full | partial(traces: Int, requests: Int) | not_corrected

type Section { title: Text, correction: Correction, summary: Summary }
  // An uncorrected section has no place for never-sent requests, so it mustn't have any.
  claim if @correction is :not_corrected {
    @summary.inside.never_sent == 0 and @summary.outside.never_sent == 0
  }

// Whether `correction` is the truth about which of `traces` declared a schedule.
spec fn is_correction_of(correction: Correction, traces: [Trace], range: Range) -> Bool {
  unscheduled = traces.filter(trace => trace.schedule() is none)
  match correction {
    :full => unscheduled.size == 0
    :not_corrected => unscheduled.size == traces.size
    :partial(count, requests) => 0 < unscheduled.size < traces.size
      and count == unscheduled.size
      and requests == unscheduled.sum(trace => samples_in(trace, range).size)
  }
}

// Whether `section` is about the requests of `traces` in `range`, and counts each of the rest once.
spec fn describes(section: Section, traces: [Trace], range: Range, percents: [Percent]) -> Bool {
  is_correction_of(section.correction, traces, range)
    and summarizes(
      section.summary,
      percents,
      traces.flat_map(trace => raw_latencies(trace, range)),
      traces.flat_map(trace => corrected_latencies(trace, range)),
      traces.sum(trace => count_never_sent(trace, range)),
    )
    and section.summary.sent_early == traces.sum(trace => count_sent_early(trace, range))
    and section.summary.outside.sent == traces.sum(trace => count_sent_outside(trace, range))
    and section.summary.outside.never_sent
      == traces.sum(trace => count_never_sent_outside(trace, range))
    and every row in section.summary.rows { never_flatters(row) }
}

// It keeps each trace's latencies and not the trace, which is several times as large.
pub type Report {
  pub readonly percents: List<Percent>,
  pub readonly selection: Selection,
  pub readonly traces: ProofOnly<List<Trace>>,
  pub readonly names: List<Text>,  // Each trace's name, made safe to show.
  sections: List<Section>,
  workers: List<Latencies>,
  timeline: Timeline?,
}
  claim @names.size == @traces.size
    and @sections.size == @traces.size
    and @workers.size == @traces.size
  claim every index, trace in @traces { measures(@workers[index], trace, @selection.range()) }
  claim every index, trace in @traces {
    describes(@sections[index], [trace], @selection.range(), @percents)
  }
  claim @timeline?.grid == @selection.grid()
  claim if @timeline is some(timeline) { identical(timeline.traces, @traces) }

pub fn Report.new(
  take percents: List<Percent>,
  take selection: Selection = Selection {},
) -> Report {
  claim result.traces == []
    and result.percents == old percents
    and result.selection == old selection

  timeline = selection.grid().map(grid => Timeline(grid))
  Report {
    percents,
    selection,
    traces: proof_only([]),
    names: [],
    sections: [],
    workers: [],
    timeline,
  }
}

pub fn Report.add(edit self, name: Str, trace: Trace) {
  claim identical(@traces, old @traces + [trace])
  claim @names == old @names + [printf.replace_control_chars(name)]
  claim @percents == old @percents and @selection == old @selection

  latencies = measure(trace, @selection.range())
  shown_name = printf.replace_control_chars(name)
  @sections.push(Section {
    title: "Trace {shown_name}",
    correction: if trace is :scheduled(_) { :full } else { :not_corrected },
    summary: summarize(latencies, @percents),
  })

  @names.push(shown_name)
  @workers.push(latencies)
  if edit @timeline is some(timeline) { timeline.add(trace) }
  @traces = proof_only(@traces + [trace])
}

pub fn Report.has_too_many_rows(self) -> Bool {
  claim result
    == (@selection.grid() is some(grid) and any trace in @traces { not fits(trace, grid, 10_000) })

  @timeline is some(timeline) and timeline.is_too_long
}

spec fn Report.has_never_sent(self) -> Bool {
  @traces.any(trace => count_never_sent(trace, @selection.range()) > 0)
}

pub fn Report.render(self, unit: Unit) -> Text {
  require not @has_too_many_rows()

  // The text is any range, those sections in order, any timeline, and then the legend if any
  // request in the range was never sent.
  claim result
    == (
      (if @selection.has_range() { [@selection.heading()] } else { [] })
        + @outline().map(section => section.render(unit, @selection.has_range()))
        + @timeline_blocks(@outline(), unit)
        + if @has_never_sent() { [unsent_legend] } else { [] }
    ).join("\n")

  sections = @outline()
  var blocks = List<Text>()
  if @selection.has_range() { blocks.push(@selection.heading()) }
  blocks.append(sections.map(section => section.render(unit, @selection.has_range())))
  blocks.append(@timeline_blocks(sections, unit))
  if sections.any(section => section.summary.inside.never_sent > 0) { blocks.push(unsent_legend) }
  blocks.join("\n")
}

fn Report.outline(self) -> List<Section> {
  // The pool comes first if there are several traces, and then each has a section of its own.
  spec first_trace_at = Int(@traces.size > 1)
  claim result.size == first_trace_at + @traces.size
  claim if @traces.size > 1 { describes(result[0], @traces, @selection.range(), @percents) }
  claim every index, trace in @traces {
    describes(result[first_trace_at + index], [trace], @selection.range(), @percents)
  }

  claim result.any(section => section.summary.inside.never_sent > 0) == @has_never_sent()

  if @sections.size > 1 { [@overall()] + @sections } else { @sections }
}

const unsent_legend = """
  A request that was never sent has no latency, so "raw" and "corrected" leave it out, and may
  look too good. "with unsent" is "corrected" with each one counted as never finishing.

  """

fn Report.overall(self) -> Section {
  claim describes(result, @traces, @selection.range(), @percents)

  proof workers_add_up(@workers, @traces, @selection.range())
  proof uncorrected_sections_add_up(@sections, @traces, @selection.range())
  as_measured = @sections.filter(section => section.correction is :not_corrected)
  correction: Correction = if as_measured.is_empty() {
    :full
  } else if as_measured.size == @sections.size {
    :not_corrected
  } else {
    :partial(
      traces: as_measured.size,
      requests: as_measured.sum(section => section.summary.inside.sent),
    )
  }

  Section {
    title: "All {@sections.size.with_noun("trace")}, pooled",
    correction,
    summary: summarize_overall(@workers, @percents),
  }
}

fn Section.render(self, unit: Unit, has_range: Bool) -> Text {
  claim result.starts_with(
    "{@title}\n".bytes + @notes(has_range).flat_map(note => "  {note}\n".bytes)
  )

  lay_out(@title, @notes(has_range), @table(unit))
}

fn lay_out(title: Str, notes: [Text], figures: Str) -> Text {
  var text = "{title}\n"
  for line in notes { text.add("  {line}\n") }
  text.add("\n")
  for line in figures.lines() { text.add("  {line}\n") }
  text
}

fn Section.notes(self, has_range: Bool) -> List<Text> {
  claim result.size == 2 + Int(@summary.sent_early > 0) + Int(has_range)

  // Requests that were never sent are always counted.
  claim if @summary.inside.never_sent > 0 {
    result[0].ends_with(
      ", {@summary.inside.never_sent.text().with_commas()} scheduled but never sent."
    )
  }

  claim if has_range and @summary.outside.never_sent > 0 {
    result[result.size - 1].ends_with(
      ", {@summary.outside.never_sent.text().with_commas()} scheduled but never sent."
    )
  }

  claim result[1].starts_with(match @correction {
    :full => "Corrected:"
    :partial(_, _) => "Partly corrected:"
    :not_corrected => "Not corrected:"
  })

  var notes: List<Text> = [@inside_note(), @correction.describe()]
  notes.append(@early_notes())
  if has_range { notes.push(@outside_note()) }
  notes
}

spec fn tells_of_early(note: Str, count: Int) -> Bool {
  Size.of(count) is some(requests)
    and note.starts_with("Sent early")
    and note.ends_with(": {requests.with_noun("request")}.")
}

fn Section.early_notes(self) -> List<Text> {
  claim result.size == Int(@summary.sent_early > 0)
  claim every note in result { tells_of_early(note, @summary.sent_early) }

  if @summary.sent_early == 0 { return [] }
  ["Sent early, and so measured from the send: {@summary.sent_early.with_noun("request")}."]
}

fn Section.inside_note(self) -> Text { @describe_counts(@summary.inside) }

fn Section.outside_note(self) -> Text { "Outside the range: {@describe_counts(@summary.outside)}" }

fn Section.describe_counts(self, counts: Counts) -> Text {
  sent = "{counts.sent.with_noun("request")} sent"
  if @correction is :not_corrected { return "{sent}." }
  "{sent}, {counts.never_sent.text().with_commas()} scheduled but never sent."
}

fn Correction.describe(self) -> Text {
  match self {
    :full => "Corrected: latencies run from when each request was due."
    :not_corrected => "Not corrected: no schedule was declared, so latencies stay as measured."
    :partial(traces, requests) => "Partly corrected: no schedule was declared for "
      + "{requests.with_noun("request")} in {traces.with_noun("trace")}, pooled as measured."
  }
}

table Column  | heading: Str {
  raw         | "raw"
  corrected   | "corrected"
  with_unsent | "with unsent"
}

fn Column.cell(self, row: Row, never_sent: Count, unit: Unit) -> Text {
  match self {
    :raw => figure_cell(row.raw, unit, unfinished: 0)
    :corrected => figure_cell(row.corrected, unit, unfinished: 0)
    :with_unsent => figure_cell(row.with_unsent, unit, unfinished: never_sent)
  }
}

fn figure_cell(figure: Nanos?, unit: Unit, unfinished: Count) -> Text {
  figure.map(time => unit.show(time)) else missing_figure(unfinished)
}

// What stands in for a percentile that has no time. Either it falls among the `unfinished` requests
// that it counts as never finishing, or there were no requests to rank.
fn missing_figure(unfinished: Count) -> Text {
  if unfinished > 0 { "never" } else { "-" }
}

fn Section.columns(self) -> List<Column> {
  claim result.has(:raw)
  claim result.has(:corrected) == (@correction is not :not_corrected)
  claim result.has(:with_unsent) == (@summary.inside.never_sent > 0)

  if @correction is :not_corrected { return [:raw] }
  if @summary.inside.never_sent == 0 {
    [:raw, :corrected]
  } else {
    [:raw, :corrected, :with_unsent]
  }
}

fn Section.table(self, unit: Unit) -> Text {
  columns = @columns()
  headings = columns.map(column => "{column.heading} ({unit.name})")
  var lines: List<List<Text>> = [["percentile"] + headings]
  for row in @summary.rows {
    cells = columns.map(column => column.cell(row, @summary.inside.never_sent, unit))
    lines.push([label(row.percent)] + cells)
  }

  unicode.format_table(lines, [:left, :right, :right, :right])
}

// The timeline's section, if there is one. The first of `sections` is about the same requests.
fn Report.timeline_blocks(self, sections: [Section], unit: Unit) -> List<Text> {
  claim result.size == Int(@selection.window_length is not none)

  length = @selection.window_length else return []
  first = sections[0]
  var notes: List<Text> = [first.correction.describe()]
  if first.summary.inside.never_sent > 0 {
    notes.push("Never-sent requests count as never finishing.")
  }

  layout = TimelineLayout {
    from_unit: length.unit,
    unit,
    has_schedule: first.correction is not :not_corrected,
  }

  [lay_out("Timeline, every {length}", notes, layout.table(@timeline_rows(), @percents))]
}

fn Report.timeline_rows(self) -> List<TimelineRow> {
  claim every row in result { is_row_of(row, @traces, @percents) }

  // The rows are the windows in order, through the last that holds a request.
  claim if @selection.grid() is some(grid) {
    (every index, row in result { grid.has_window(index, row.range) })
      and (result.size == 0 or any trace in @traces { not fits(trace, grid, result.size - 1) })
  }

  // Each request in the range, sent or not, is in exactly one row, and each of the rest is in none.
  claim @selection.window_length is none or every trace in @traces {
    every place in places_of(trace) {
      result.count(row => row.range.has(place)) == Int(@selection.range().has(place))
    }
  }

  timeline = @timeline else return []
  rows = timeline.rows(@percents)
  proof requests_have_one_row(rows, timeline.grid, @traces)
  rows
}

data TimelineLayout { from_unit: Unit, unit: Unit, has_schedule: Bool }

fn TimelineLayout.table(self, rows: [TimelineRow], percents: [Percent]) -> Text {
  var headings: List<Text> = ["from ({@from_unit.name})", "sent"]
  if @has_schedule { headings.push("never sent") }
  for percent in percents { headings.push("{label(percent)} ({@unit.name})") }

  alignments = [unicode.Align.left] + List.filled(headings.size - 1, unicode.Align.right)
  unicode.format_table([headings] + rows.map(row => @cells(row)), alignments)
}

fn TimelineLayout.cells(self, row: TimelineRow) -> List<Text> {
  var cells: List<Text> = [@from_unit.show_exactly(row.range.from), row.counts.sent.with_commas()]
  if @has_schedule { cells.push(row.counts.never_sent.text().with_commas()) }
  for figure in row.figures {
    cells.push(figure_cell(figure, @unit, row.counts.never_sent))
  }

  cells
}

fn label(percent: Percent) -> Text {
  if percent == 100 { "max" } else { "p{percent.text().without_trailing_zeros()}" }
}
