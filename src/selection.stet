// The range and the windows that the command line asks for, with its times as they were typed.
import ./range { Grid, Place, Range }
import ./units { TypedTime }

pub type WindowLength = TypedTime where it.nanos > 0, "must be above 0"

pub data Selection {
  from: TypedTime? = none,
  to: TypedTime? = none,
  window_length: WindowLength? = none,
} where is_in_order(from, to)

pub fn is_in_order(from: TypedTime?, to: TypedTime?) -> Bool {
  end = to else return true
  (from?.nanos else 0) < end.nanos
}

pub fn Selection.range(self) -> Range {
  claim every place: Place {
    result.has(place)
      == not ((@from is some(from) and place < from.nanos)
        or (@to is some(to) and place >= to.nanos))
  }

  Range { from: @from?.nanos else 0, to: @to.map(to => Place(to.nanos)) }
}

pub fn Selection.grid(self) -> Grid? {
  length = try @window_length
  Grid { range: @range(), length: length.nanos }
}

// Even `--from 0s`, which leaves nothing out, makes the report say what its range is.
pub fn Selection.has_range(self) -> Bool { @from is not none or @to is not none }

pub fn Selection.heading(self) -> Text {
  from = @from.map(time => time.text()) else "the start"
  to = @to.map(time => time.text()) else "the end"
  "Range: from {from} to {to}\n"
}
