// Lays out the report: a section for all the requests pooled, and then one for each trace.
import printf
import unicode
import ./latencies { Latencies, measure }
import ./percentiles { Percent }
import ./summary { Row, Summary, summarize, summarize_overall }
import ./trace { Trace }
import ./units { Nanos, Unit }

// How much of a section had a schedule to be corrected against.
type Correction = full | partial(traces: Int, requests: Int) | not_corrected

data Section { title: Text, correction: Correction, summary: Summary }

// It keeps each trace's latencies and not the trace, which is several times as large.
pub type Report { percents: List<Percent>, sections: List<Section>, workers: List<Latencies> }

pub fn Report.new(take percents: List<Percent>) -> Report {
  Report { percents, sections: [], workers: [] }
}

pub fn Report.add(edit self, name: Str, trace: Trace) {
  latencies = measure(trace)
  @sections.push(Section {
    title: "Trace {printf.replace_control_chars(name)}",
    correction: if trace is :scheduled(_) { :full } else { :not_corrected },
    summary: summarize(latencies, @percents),
  })

  @workers.push(latencies)
}

pub fn Report.render(self, unit: Unit) -> Text {
  sections = if @sections.size > 1 { [@overall()] + @sections } else { @sections }
  var blocks = sections.map(section => section.render(unit))
  if sections.any(section => section.summary.never_sent > 0) { blocks.push(unsent_legend) }
  blocks.join("\n")
}

const unsent_legend = """
  A request that was never sent has no latency, so "raw" and "corrected" leave it out, and may
  look too good. "with unsent" is "corrected" with each one counted as never finishing.

  """

fn Report.overall(self) -> Section {
  as_measured = @sections.filter(section => section.correction is :not_corrected)
  correction: Correction = if as_measured.is_empty() {
    :full
  } else if as_measured.size == @sections.size {
    :not_corrected
  } else {
    :partial(traces: as_measured.size, requests: as_measured.sum(section => section.summary.sent))
  }

  Section {
    title: "All {@sections.size.with_noun("trace")}, pooled",
    correction,
    summary: summarize_overall(@workers, @percents),
  }
}

fn Section.render(self, unit: Unit) -> Text {
  var text = "{@title}\n"
  for line in @notes() { text.add("  {line}\n") }
  text.add("\n")
  for line in @table(unit).lines() { text.add("  {line}\n") }
  text
}

fn Section.notes(self) -> List<Text> {
  var counts = "{@summary.sent.with_noun("request")} sent"
  if @correction is not :not_corrected {
    counts.add(", {@summary.never_sent.text().with_commas()} scheduled but never sent")
  }

  var notes: List<Text> = ["{counts}.", @correction.describe()]
  if @summary.sent_early > 0 {
    notes.push(
      "Sent early, and so measured from the send: {@summary.sent_early.with_noun("request")}."
    )
  }

  notes
}

fn Correction.describe(self) -> Text {
  match self {
    :full => "Corrected: latencies run from when each request was due."
    :not_corrected => "Not corrected: no schedule was declared, so latencies stay as measured."
    :partial(traces, requests) => "Partly corrected: no schedule was declared for "
      + "{requests.with_noun("request")} in {traces.with_noun("trace")}, pooled as measured."
  }
}

table Column  | heading: Str  | if_missing: Str {
  raw         | "raw"         | "-"
  corrected   | "corrected"   | "-"
  with_unsent | "with unsent" | "never"
}

fn Column.figure(self, row: Row) -> Nanos? {
  match self {
    :raw => row.raw
    :corrected => row.corrected
    :with_unsent => row.with_unsent
  }
}

fn Section.columns(self) -> List<Column> {
  if @correction is :not_corrected { return [:raw] }
  if @summary.never_sent == 0 { [:raw, :corrected] } else { [:raw, :corrected, :with_unsent] }
}

fn Section.table(self, unit: Unit) -> Text {
  columns = @columns()
  headings = columns.map(column => "{column.heading} ({unit.name})")
  var lines: List<List<Text>> = [["percentile"] + headings]
  for row in @summary.rows {
    cells =
      columns.map(column => column.figure(row).map(time => unit.show(time)) else column.if_missing)
    lines.push([label(row.percent)] + cells)
  }

  unicode.format_table(lines, [:left, :right, :right, :right])
}

fn label(percent: Percent) -> Text {
  if percent == 100 { "max" } else { "p{percent.text().without_trailing_zeros()}" }
}
