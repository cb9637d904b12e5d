// Lays out the report: a section for all the requests pooled, and then one for each trace.
part proofs/report

import printf
import unicode
import ./latencies {
  Latencies, corrected_latencies, count_never_sent, count_sent_early, measure, measures,
  raw_latencies,
}
import ./percentiles { Percent }
import ./range { whole_run }
import ./summary { Row, Summary, never_flatters, summarize, summarize_overall, summarizes }
import ./trace { Trace }
import ./units { Nanos, Unit }

// How much of a section had a schedule to be corrected against.
type Correction = full | partial(traces: Int, requests: Int) | not_corrected

type Section { title: Text, correction: Correction, summary: Summary }
  // An uncorrected section has no place for never-sent requests, so it mustn't have any.
  claim if @correction is :not_corrected { @summary.never_sent == 0 }

// Whether `correction` is the truth about which of `traces` declared a schedule.
spec fn labels(correction: Correction, traces: [Trace]) -> Bool {
  unscheduled = traces.filter(trace => trace.schedule() is none)
  match correction {
    :full => unscheduled.size == 0
    :not_corrected => unscheduled.size == traces.size
    :partial(count, requests) => 0 < unscheduled.size < traces.size
      and count == unscheduled.size
      and requests == unscheduled.sum(trace => trace.requests().size)
  }
}

// Whether `section` is about all the requests of `traces`, with each counted once.
spec fn describes(section: Section, traces: [Trace], percents: [Percent]) -> Bool {
  labels(section.correction, traces)
    and summarizes(
      section.summary,
      percents,
      traces.flat_map(trace => raw_latencies(trace, whole_run)),
      traces.flat_map(trace => corrected_latencies(trace, whole_run)),
      traces.sum(trace => count_never_sent(trace, whole_run)),
    )
    and section.summary.sent_early == traces.sum(trace => count_sent_early(trace, whole_run))
    and every row in section.summary.rows { never_flatters(row) }
}

// It keeps each trace's latencies and not the trace, which is several times as large.
pub type Report {
  pub readonly percents: List<Percent>,
  pub readonly traces: ProofOnly<List<Trace>>,
  sections: List<Section>,
  workers: List<Latencies>,
}
  claim @sections.size == @traces.size and @workers.size == @traces.size
  claim every index, trace in @traces { measures(@workers[index], trace, whole_run) }
  claim every index, trace in @traces { describes(@sections[index], [trace], @percents) }

pub fn Report.new(take percents: List<Percent>) -> Report {
  claim result.traces == [] and result.percents == old percents

  Report { percents, traces: proof_only([]), sections: [], workers: [] }
}

pub fn Report.add(edit self, name: Str, trace: Trace) {
  claim identical(@traces, old @traces + [trace])
  claim @percents == old @percents

  latencies = measure(trace)
  @sections.push(Section {
    title: "Trace {printf.replace_control_chars(name)}",
    correction: if trace is :scheduled(_) { :full } else { :not_corrected },
    summary: summarize(latencies, @percents),
  })

  @workers.push(latencies)
  @traces = proof_only(@traces + [trace])
}

pub fn Report.render(self, unit: Unit) -> Text {
  // The text is those sections in order, and then the legend if any request was never sent.
  claim result
    == (
      @outline().map(section => section.render(unit))
        + if @traces.any(trace => count_never_sent(trace, whole_run) > 0) {
          [unsent_legend]
        } else {
          []
        }
    ).join("\n")

  sections = @outline()
  var blocks = sections.map(section => section.render(unit))
  if sections.any(section => section.summary.never_sent > 0) { blocks.push(unsent_legend) }
  blocks.join("\n")
}

fn Report.outline(self) -> List<Section> {
  // The pool comes first if there are several traces, and then each has a section of its own.
  spec pools = Int(@traces.size > 1)
  claim result.size == pools + @traces.size
  claim if @traces.size > 1 { describes(result[0], @traces, @percents) }
  claim every index, trace in @traces { describes(result[pools + index], [trace], @percents) }
  claim result.any(section => section.summary.never_sent > 0)
    == @traces.any(trace => count_never_sent(trace, whole_run) > 0)

  if @sections.size > 1 { [@overall()] + @sections } else { @sections }
}

const unsent_legend = """
  A request that was never sent has no latency, so "raw" and "corrected" leave it out, and may
  look too good. "with unsent" is "corrected" with each one counted as never finishing.

  """

fn Report.overall(self) -> Section {
  claim describes(result, @traces, @percents)

  proof workers_add_up(@workers, @traces)
  proof uncorrected_sections_add_up(@sections, @traces)
  as_measured = @sections.filter(section => section.correction is :not_corrected)
  correction: Correction = if as_measured.is_empty() {
    :full
  } else if as_measured.size == @sections.size {
    :not_corrected
  } else {
    :partial(traces: as_measured.size, requests: as_measured.sum(section => section.summary.sent))
  }

  Section {
    title: "All {@sections.size.with_noun("trace")}, pooled",
    correction,
    summary: summarize_overall(@workers, @percents),
  }
}

fn Section.render(self, unit: Unit) -> Text {
  claim result.starts_with("{@title}\n".bytes + @notes().flat_map(note => "  {note}\n".bytes))

  var text = "{@title}\n"
  for line in @notes() { text.add("  {line}\n") }
  text.add("\n")
  for line in @table(unit).lines() { text.add("  {line}\n") }
  text
}

fn Section.notes(self) -> List<Text> {
  claim result.size == if @summary.sent_early > 0 { 3 } else { 2 }

  // Requests that were never sent are always counted.
  claim if @summary.never_sent > 0 {
    result[0].ends_with(", {@summary.never_sent.text().with_commas()} scheduled but never sent.")
  }

  claim result[1].starts_with(match @correction {
    :full => "Corrected:"
    :partial(_, _) => "Partly corrected:"
    :not_corrected => "Not corrected:"
  })

  var counts = "{@summary.sent.with_noun("request")} sent"
  if @correction is not :not_corrected {
    counts.add(", {@summary.never_sent.text().with_commas()} scheduled but never sent")
  }

  var notes: List<Text> = ["{counts}.", @correction.describe()]
  if @summary.sent_early > 0 {
    notes.push(
      "Sent early, and so measured from the send: {@summary.sent_early.with_noun("request")}."
    )
  }

  notes
}

fn Correction.describe(self) -> Text {
  match self {
    :full => "Corrected: latencies run from when each request was due."
    :not_corrected => "Not corrected: no schedule was declared, so latencies stay as measured."
    :partial(traces, requests) => "Partly corrected: no schedule was declared for "
      + "{requests.with_noun("request")} in {traces.with_noun("trace")}, pooled as measured."
  }
}

table Column  | heading: Str  | if_missing: Str {
  raw         | "raw"         | "-"
  corrected   | "corrected"   | "-"
  with_unsent | "with unsent" | "never"
}

fn Column.figure(self, row: Row) -> Nanos? {
  match self {
    :raw => row.raw
    :corrected => row.corrected
    :with_unsent => row.with_unsent
  }
}

fn Section.columns(self) -> List<Column> {
  claim result.has(:raw)
  claim result.has(:corrected) == (@correction is not :not_corrected)
  claim result.has(:with_unsent) == (@summary.never_sent > 0)

  if @correction is :not_corrected { return [:raw] }
  if @summary.never_sent == 0 { [:raw, :corrected] } else { [:raw, :corrected, :with_unsent] }
}

fn Section.table(self, unit: Unit) -> Text {
  columns = @columns()
  headings = columns.map(column => "{column.heading} ({unit.name})")
  var lines: List<List<Text>> = [["percentile"] + headings]
  for row in @summary.rows {
    cells =
      columns.map(column => column.figure(row).map(time => unit.show(time)) else column.if_missing)
    lines.push([label(row.percent)] + cells)
  }

  unicode.format_table(lines, [:left, :right, :right, :right])
}

fn label(percent: Percent) -> Text {
  if percent == 100 { "max" } else { "p{percent.text().without_trailing_zeros()}" }
}
