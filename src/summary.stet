// The counts and percentiles of some requests, whether they're one worker's or several pooled.
import ./latencies { Counts, Latencies }
import ./percentiles { Distribution, Percent, is_percentile }
import ./units { Count, Nanos }

// One percentile, measured three ways. It's none where too few requests finished to have one.
pub data Row {
  percent: Percent,
  raw: Nanos?,
  corrected: Nanos?,
  with_unsent: Nanos?,  // Corrected, with the requests never sent ranked after all the others.
}

pub data Summary {
  inside: Counts,   // The requests in the range.
  outside: Counts,  // All the others, which `sent_early` and `rows` leave out.
  sent_early: Size,
  rows: List<Row>,
}

// Whether `summary` has each of `percents`, in order, for exactly these requests.
pub spec fn summarizes(
  summary: Summary,
  percents: [Percent],
  raw: [Nanos],
  corrected: [Nanos],
  never_sent: Int,
) -> Bool {
  summary.inside.sent == raw.size
    and summary.inside.never_sent == never_sent
    and summary.rows.size == percents.size
    and every index, row in summary.rows {
      row.percent == percents[index]
        and is_percentile(row.raw, row.percent, raw, 0)
        and is_percentile(row.corrected, row.percent, corrected, 0)
        and is_percentile(row.with_unsent, row.percent, corrected, never_sent)
    }
}

// Whether the figures only ever get worse from raw to corrected, and from there to with unsent.
pub spec fn never_flatters(row: Row) -> Bool {
  is_no_better(row.corrected, row.raw) and is_no_better(row.with_unsent, row.corrected)
}

spec fn is_no_better(figure: Nanos?, other: Nanos?) -> Bool {
  time = figure else return true
  other is some(other_time) and other_time <= time
}

pub fn summarize(latencies: Latencies, percents: [Percent]) -> Summary {
  claim summarizes(result, percents, latencies.raw, latencies.corrected, latencies.never_sent)
  claim result.sent_early == latencies.sent_early and result.outside == latencies.outside
  claim every row in result.rows { never_flatters(row) }

  raw = Distribution.of(latencies.raw)
  corrected = Distribution.of(latencies.corrected)
  rows = percents.map(percent => Row {
    percent,
    raw: raw.percentile(percent, unfinished: 0),
    corrected: corrected.percentile(percent, unfinished: 0),
    with_unsent: corrected.percentile(percent, unfinished: latencies.never_sent),
  })

  Summary {
    inside: Counts { sent: latencies.raw.size, never_sent: latencies.never_sent },
    outside: latencies.outside,
    sent_early: latencies.sent_early,
    rows,
  }
}
