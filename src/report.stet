// Lays out the report: a section for all the requests pooled, one for each trace, and any timeline.
import unicode
import ./load_test { Correction, Findings, LoadTest, describes }
import ./percentiles { Percent }
import ./summary { Row }
import ./timeline { TimelineRow }
import ./units { Count, Nanos, Unit }
import ./wording { early_notes, inside_note, missing_figure, outside_note, percentile_label }

const unsent_legend = """
  A request that was never sent has no latency, so "raw" and "corrected" leave it out, and may
  look too good. "with unsent" is "corrected" with each one counted as never finishing.

  """

pub fn render_report(load_test: LoadTest, unit: Unit) -> Text {
  require not load_test.has_too_many_rows()

  // The text is any range, the outline's sections in order, any timeline, and then the legend if
  // any request in the range was never sent.
  claim result
    == (
      (if load_test.selection.has_range() { [load_test.selection.heading()] } else { [] })
        + outline(load_test, load_test.overall())
          .map(section => section.render(unit, load_test.selection.has_range()))
        + timeline_blocks(load_test, load_test.overall(), unit)
        + if load_test.has_never_sent() { [unsent_legend] } else { [] }
    ).join("\n")

  overall = load_test.overall()
  has_range = load_test.selection.has_range()
  var blocks = List<Text>()
  if has_range { blocks.push(load_test.selection.heading()) }
  blocks.append(outline(load_test, overall).map(section => section.render(unit, has_range)))
  blocks.append(timeline_blocks(load_test, overall, unit))
  if overall.summary.inside.never_sent > 0 { blocks.push(unsent_legend) }
  blocks.join("\n")
}

data Section { title: Text, findings: Findings }

fn outline(load_test: LoadTest, overall: Findings) -> List<Section> {
  spec range = load_test.selection.range()
  proved require describes(overall, load_test.traces, range, load_test.percents)

  // The pool comes first if there are several traces, and then each has a section of its own.
  spec first_trace_at = Int(load_test.traces.size > 1)
  claim result.size == first_trace_at + load_test.traces.size
  claim if load_test.traces.size > 1 {
    describes(result[0].findings, load_test.traces, range, load_test.percents)
  }

  claim every index, trace in load_test.traces {
    describes(result[first_trace_at + index].findings, [trace], range, load_test.percents)
  }

  claim result.any(section => section.findings.summary.inside.never_sent > 0)
    == load_test.has_never_sent()

  sections = load_test.workers.map(worker => Section {
    title: "Trace {worker.name}",
    findings: worker.findings,
  })

  if sections.size <= 1 { return sections }
  [Section { title: "All {sections.size.with_noun("trace")}, pooled", findings: overall }]
    + sections
}

fn Section.render(self, unit: Unit, has_range: Bool) -> Text {
  claim result.starts_with(
    "{@title}\n".bytes + @notes(has_range).flat_map(note => "  {note}\n".bytes)
  )

  lay_out(@title, @notes(has_range), @table(unit))
}

fn lay_out(title: Str, notes: [Text], figures: Str) -> Text {
  var text = "{title}\n"
  for line in notes { text.add("  {line}\n") }
  text.add("\n")
  for line in figures.lines() { text.add("  {line}\n") }
  text
}

fn Section.notes(self, has_range: Bool) -> List<Text> {
  claim result.size == 2 + Int(@findings.summary.sent_early > 0) + Int(has_range)

  // Requests that were never sent are always counted.
  claim if @findings.summary.inside.never_sent > 0 {
    result[0].ends_with(
      ", {@findings.summary.inside.never_sent.text().with_commas()} scheduled but never sent."
    )
  }

  claim if has_range and @findings.summary.outside.never_sent > 0 {
    result[result.size - 1].ends_with(
      ", {@findings.summary.outside.never_sent.text().with_commas()} scheduled but never sent."
    )
  }

  claim result[1].starts_with(match @findings.correction {
    :full => "Corrected:"
    :partial(_, _) => "Partly corrected:"
    :not_corrected => "Not corrected:"
  })

  var notes: List<Text> = [inside_note(@findings), correction_note(@findings.correction)]
  notes.append(early_notes(@findings.summary.sent_early))
  if has_range { notes.push(outside_note(@findings)) }
  notes
}

fn correction_note(correction: Correction) -> Text {
  match correction {
    :full => "Corrected: latencies run from when each request was due."
    :not_corrected => "Not corrected: no schedule was declared, so latencies stay as measured."
    :partial(traces, requests) => "Partly corrected: no schedule was declared for "
      + "{requests.with_noun("request")} in {traces.with_noun("trace")}, pooled as measured."
  }
}

table Column  | heading: Str {
  raw         | "raw"
  corrected   | "corrected"
  with_unsent | "with unsent"
}

fn Column.cell(self, row: Row, never_sent: Count, unit: Unit) -> Text {
  match self {
    :raw => figure_cell(row.raw, unit, unfinished: 0)
    :corrected => figure_cell(row.corrected, unit, unfinished: 0)
    :with_unsent => figure_cell(row.with_unsent, unit, unfinished: never_sent)
  }
}

fn figure_cell(figure: Nanos?, unit: Unit, unfinished: Count) -> Text {
  figure.map(time => unit.show(time)) else missing_figure(unfinished)
}

fn Section.columns(self) -> List<Column> {
  claim result.has(:raw)
  claim result.has(:corrected) == (@findings.correction is not :not_corrected)
  claim result.has(:with_unsent) == (@findings.summary.inside.never_sent > 0)

  if @findings.correction is :not_corrected { return [:raw] }
  if @findings.summary.inside.never_sent == 0 {
    [:raw, :corrected]
  } else {
    [:raw, :corrected, :with_unsent]
  }
}

fn Section.table(self, unit: Unit) -> Text {
  columns = @columns()
  headings = columns.map(column => "{column.heading} ({unit.name})")
  var lines: List<List<Text>> = [["percentile"] + headings]
  for row in @findings.summary.rows {
    cells = columns.map(column => column.cell(row, @findings.summary.inside.never_sent, unit))
    lines.push([percentile_label(row.percent)] + cells)
  }

  unicode.format_table(lines, [:left, :right, :right, :right])
}

// The timeline's section, if there is one.
fn timeline_blocks(load_test: LoadTest, overall: Findings, unit: Unit) -> List<Text> {
  claim result.size == Int(load_test.selection.window_length is not none)

  length = load_test.selection.window_length else return []
  var notes: List<Text> = [correction_note(overall.correction)]
  if overall.summary.inside.never_sent > 0 {
    notes.push("Never-sent requests count as never finishing.")
  }

  layout = TimelineLayout {
    from_unit: length.unit,
    unit,
    has_schedule: overall.correction is not :not_corrected,
  }

  figures = layout.table(load_test.timeline_rows(), load_test.percents)
  [lay_out("Timeline, every {length}", notes, figures)]
}

data TimelineLayout { from_unit: Unit, unit: Unit, has_schedule: Bool }

fn TimelineLayout.table(self, rows: [TimelineRow], percents: [Percent]) -> Text {
  var headings: List<Text> = ["from ({@from_unit.name})", "sent"]
  if @has_schedule { headings.push("never sent") }
  for percent in percents { headings.push("{percentile_label(percent)} ({@unit.name})") }

  alignments = [unicode.Align.left] + List.filled(headings.size - 1, unicode.Align.right)
  unicode.format_table([headings] + rows.map(row => @cells(row)), alignments)
}

fn TimelineLayout.cells(self, row: TimelineRow) -> List<Text> {
  var cells: List<Text> = [@from_unit.show_exactly(row.range.from), row.counts.sent.with_commas()]
  if @has_schedule { cells.push(row.counts.never_sent.text().with_commas()) }
  for figure in row.figures {
    cells.push(figure_cell(figure, @unit, row.counts.never_sent))
  }

  cells
}
