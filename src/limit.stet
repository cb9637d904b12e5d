// A limit that a run passes or fails, such as that 99% of its requests finish within 250 ms.
import ./percentiles { Percent, read_percent }
import ./units { Nanos, TypedTime }

pub data Limit { percent: Percent, time: TypedTime }

pub Limit is Shown {
  fn text(self) -> Text { "{@percent}={@time}" }
}

pub Limit is FromText {
  misfit = "must be PERCENT=TIME, such as 99=250ms, with PERCENT as for -p and TIME as for --from"

  fn read(text: Str) -> Limit? {
    (percent, some(time)) = text.cut('=') else return none
    Limit { percent: try read_percent(percent), time: try TypedTime.read(time) }
  }
}

// The figure is none if there were no requests, or if too few of them finished.
pub fn Limit.allows(self, figure: Nanos?) -> Bool { figure is some(time) and time <= @time.nanos }
