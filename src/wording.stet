// The words for figures and counts, which the report and the verdicts share.
import ./latencies { Counts }
import ./load_test { Correction, Findings }
import ./percentiles { Percent }
import ./units { Count }

pub fn percentile_label(percent: Percent) -> Text {
  if percent == 100 { "max" } else { "p{percent.text().without_trailing_zeros()}" }
}

// What stands in for a percentile that has no time. Either it falls among the `unfinished` requests
// that it counts as never finishing, or there were no requests to rank.
pub fn missing_figure(unfinished: Count) -> Text {
  if unfinished > 0 { "never" } else { "-" }
}

pub fn inside_note(findings: Findings) -> Text {
  describe_counts(findings.summary.inside, findings.correction)
}

pub fn outside_note(findings: Findings) -> Text {
  "Outside the range: {describe_counts(findings.summary.outside, findings.correction)}"
}

fn describe_counts(counts: Counts, correction: Correction) -> Text {
  sent = "{counts.sent.with_noun("request")} sent"
  if correction is :not_corrected { return "{sent}." }
  "{sent}, {counts.never_sent.text().with_commas()} scheduled but never sent."
}

pub spec fn tells_of_early(note: Str, count: Int) -> Bool {
  Size.of(count) is some(requests)
    and note.starts_with("Sent early")
    and note.ends_with(": {requests.with_noun("request")}.")
}

pub fn early_notes(sent_early: Size) -> List<Text> {
  claim result.size == Int(sent_early > 0)
  claim every note in result { tells_of_early(note, sent_early) }

  if sent_early == 0 { return [] }
  ["Sent early, and so measured from the send: {sent_early.with_noun("request")}."]
}
