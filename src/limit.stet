// A limit that a run passes or fails, such as that 99% of its requests finish within 250 ms.
import ./percentiles { Percent, count_within, is_percentile, reaches, read_percent }
import ./units { Nanos, TypedTime }

pub data Limit { percent: Percent, time: TypedTime }

pub Limit is Shown {
  fn text(self) -> Text { "{@percent}={@time}" }
}

pub Limit is FromText {
  misfit = "must be PERCENT=TIME, such as 99=250ms, with PERCENT as for -p and TIME as for --from"

  fn read(text: Str) -> Limit? {
    (percent, some(time)) = text.cut('=') else return none
    Limit { percent: try read_percent(percent), time: try TypedTime.read(time) }
  }
}

// The figure is none if there were no requests, or if too few of them finished.
pub fn Limit.allows(self, figure: Nanos?) -> Bool { figure is some(time) and time <= @time.nanos }

// What a limit means: there were requests, and at least its share of them finished within its time.
// The requests are those with a latency, and `unfinished` more.
pub spec fn Limit.is_met(self, latencies: [Nanos], unfinished: Int) -> Bool {
  total = latencies.size + unfinished
  total > 0 and reaches(count_within(latencies, @time.nanos), total, @percent)
}

// Comparing the percentile with the time decides just that.
pub proof fn percentile_decides(limit: Limit, figure: Nanos?, latencies: [Nanos], unfinished: Int) {
  require unfinished >= 0, is_percentile(figure, limit.percent, latencies, unfinished)
  claim limit.allows(figure) == limit.is_met(latencies, unfinished)
}
