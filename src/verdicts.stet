// Checks the pooled requests against limits, and words the lines that take the report's place.
part of report

// The figure counts never-sent requests as never finishing, as a timeline's do.
pub data Verdict { limit: Limit, figure: Nanos? }

pub fn Verdict.passes(self) -> Bool { @limit.allows(@figure) }

pub type Judgment { pub readonly verdicts: List<Verdict>, pooled: Section }

pub fn Report.judge(self, limits: [Limit]) -> Judgment {
  require @percents == limits.map(limit => limit.percent)

  pooled = if @sections.size == 1 { @sections[0] } else { @overall() }
  verdicts = List.filled_by(limits.size, index => Verdict {
    limit: limits[index],
    figure: pooled.summary.rows[index].with_unsent,
  })

  Judgment { verdicts, pooled }
}

pub fn Judgment.passes(self) -> Bool { @verdicts.all(verdict => verdict.passes()) }

pub fn Judgment.render(self, unit: Unit) -> Text {
  @verdicts.map(verdict => @line(verdict, unit)).join("")
}

fn Judgment.line(self, verdict: Verdict, unit: Unit) -> Text {
  outcome = if verdict.passes() { "PASS" } else { "FAIL" }
  figure = verdict.figure.map(time => "{unit.show(time)} {unit.name}")
    else sole_column(@pooled.summary.never_sent).if_missing
  correction = match @pooled.correction {
    :full => "corrected"
    :partial(_, _) => "partly corrected"
    :not_corrected => "not corrected"
  }

  "{outcome} {label(verdict.limit.percent)} {figure}, limit {verdict.limit.time} ({correction})\n"
}

// A limit can pass in spite of never-sent requests, and its line doesn't mention them. They always
// have to be reported, so these notes go with the lines.
pub fn Judgment.never_sent_notes(self) -> List<Text> {
  Summary { sent, never_sent, outside, .. } = @pooled.summary
  var notes = List<Text>()
  if never_sent > 0 {
    notes.push(@pooled.describe_counts(Counts { sent, never_sent }))
  }

  if outside.never_sent > 0 {
    notes.push("Outside the range: {@pooled.describe_counts(outside)}")
  }

  notes
}
