// Checks the pooled requests against limits, and words the lines that take the report's place.
import ./latencies {
  corrected_latencies, count_never_sent, count_sent_early, raw_latencies, samples_in,
}
import ./limit { Limit, percentile_decides }
import ./load_test { Findings, LoadTest, describes }
import ./percentiles { is_percentile }
import ./range { Range }
import ./trace { Trace }
import ./units { Nanos, Unit }
import ./wording {
  early_notes, inside_note, missing_figure, outside_note, percentile_label, tells_of_early,
}

// The figure counts never-sent requests as never finishing, as a timeline's do.
pub data Verdict { limit: Limit, figure: Nanos? }

pub fn Verdict.passes(self) -> Bool { @limit.allows(@figure) }

pub type Judgment {
  pub readonly verdicts: List<Verdict>,
  overall: Findings,
  idle_names: List<Text>,  // The traces with no request in the range, sent or never sent.
}

// Whether the requests of `traces` in `range` meet `limit`. No unit or other limit comes into it.
pub spec fn meets(traces: [Trace], range: Range, limit: Limit) -> Bool {
  limit.is_met(
    traces.flat_map(trace => corrected_latencies(trace, range)),
    traces.sum(trace => count_never_sent(trace, range)),
  )
}

// Whether `trace` has no request in `range`, sent or never sent.
spec fn is_idle(trace: Trace, range: Range) -> Bool {
  samples_in(trace, range).size == 0 and count_never_sent(trace, range) == 0
}

pub fn judge(load_test: LoadTest, limits: [Limit]) -> Judgment {
  require load_test.percents == limits.map(limit => limit.percent)
  spec range = load_test.selection.range()
  spec raw = load_test.traces.flat_map(trace => raw_latencies(trace, range))
  spec corrected = load_test.traces.flat_map(trace => corrected_latencies(trace, range))
  spec never_sent = load_test.traces.sum(trace => count_never_sent(trace, range))
  claim describes(result.overall, load_test.traces, range, load_test.percents)
  claim result.passes() == every limit in limits { meets(load_test.traces, range, limit) }

  // Each limit has a verdict, in order, with the figure that a timeline's row would have.
  claim result.verdicts.size == limits.size
  claim every index, verdict in result.verdicts {
    verdict.limit == limits[index]
      and is_percentile(verdict.figure, verdict.limit.percent, corrected, never_sent)
      and verdict.passes() == meets(load_test.traces, range, verdict.limit)
  }

  // Correction never lets a run pass a limit that it would fail as it was measured.
  claim every verdict in result.verdicts {
    if verdict.passes() { verdict.limit.is_met(raw, 0) }
  }

  // The notes tell of any early sends in the range, and of each trace that has no request there.
  spec sent_early = load_test.traces.sum(trace => count_sent_early(trace, range))
  claim if sent_early > 0 { result.notes().any(note => tells_of_early(note, sent_early)) }
  claim every index, trace in load_test.traces {
    if is_idle(trace, range) { result.notes().has(idle_note(load_test.workers[index].name)) }
  }

  overall = load_test.overall()
  rows = overall.summary.rows
  prove every index, limit in limits {
    limit.allows(rows[index].with_unsent) == limit.is_met(corrected, never_sent)
      and limit.allows(rows[index].raw) == limit.is_met(raw, 0)
  } by {
    percentile_decides(limit, rows[index].with_unsent, corrected, never_sent)
    percentile_decides(limit, rows[index].raw, raw, 0)
  }

  verdicts = List.filled_by(limits.size, index => Verdict {
    limit: limits[index],
    figure: rows[index].with_unsent,
  })

  Judgment { verdicts, overall, idle_names: idle_names(load_test) }
}

fn idle_names(load_test: LoadTest) -> List<Text> {
  claim every index, trace in load_test.traces {
    if is_idle(trace, load_test.selection.range()) { result.has(load_test.workers[index].name) }
  }

  var names = List<Text>()
  for worker in load_test.workers {
    if worker.findings.summary.inside.is_empty() { names.push(worker.name) }
  }

  names
}

pub fn Judgment.passes(self) -> Bool { @verdicts.all(verdict => verdict.passes()) }

pub fn Judgment.render(self, unit: Unit) -> Text {
  claim result.bytes == @verdicts.flat_map(verdict => @line(verdict, unit).bytes)

  @verdicts.map(verdict => @line(verdict, unit)).join("")
}

fn Judgment.line(self, verdict: Verdict, unit: Unit) -> Text {
  claim result.starts_with(if verdict.passes() { "PASS " } else { "FAIL " })
  claim result.ends_with(match @overall.correction {
    :full => "(corrected)\n"
    :partial(_, _) => "(partly corrected)\n"
    :not_corrected => "(not corrected)\n"
  })

  outcome = if verdict.passes() { "PASS" } else { "FAIL" }
  figure = verdict.figure.map(time => "{unit.show(time)} {unit.name}")
    else missing_figure(@overall.summary.inside.never_sent)
  correction = match @overall.correction {
    :full => "corrected"
    :partial(_, _) => "partly corrected"
    :not_corrected => "not corrected"
  }

  "{outcome} {percentile_label(verdict.limit.percent)} {figure}, limit {verdict.limit.time} ({correction})\n"
}

// A limit can pass in spite of what these notes say, and its line doesn't mention any of it. So
// they always go with the lines.
pub fn Judgment.notes(self) -> List<Text> {
  claim every note in @never_sent_notes() { result.has(note) }
  claim if @overall.summary.sent_early > 0 {
    result.any(note => tells_of_early(note, @overall.summary.sent_early))
  }

  claim every name in @idle_names { result.has(idle_note(name)) }

  @never_sent_notes()
    + early_notes(@overall.summary.sent_early)
    + @idle_names.map(name => idle_note(name))
}

fn idle_note(name: Str) -> Text {
  claim result.starts_with(name) and result.ends_with(": no requests in the range.")

  "{name}: no requests in the range."
}

fn Judgment.never_sent_notes(self) -> List<Text> {
  spec inside = @overall.summary.inside.never_sent
  spec elsewhere = @overall.summary.outside.never_sent
  claim result.size == Int(inside > 0) + Int(elsewhere > 0)
  claim if inside > 0 {
    result[0].ends_with(", {inside.text().with_commas()} scheduled but never sent.")
  }

  claim if elsewhere > 0 {
    result[result.size - 1].ends_with(
      ", {elsewhere.text().with_commas()} scheduled but never sent."
    )
  }

  var notes = List<Text>()
  if @overall.summary.inside.never_sent > 0 { notes.push(inside_note(@overall)) }
  if @overall.summary.outside.never_sent > 0 { notes.push(outside_note(@overall)) }
  notes
}
