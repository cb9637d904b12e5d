// The part of the run that the command line asks about, with its times as they were typed.
import ./range { Place, Range }
import ./units { TypedTime }

pub data Selection { from: TypedTime? = none, to: TypedTime? = none } where is_in_order(from, to)

pub fn is_in_order(from: TypedTime?, to: TypedTime?) -> Bool {
  end = to else return true
  (from?.nanos else 0) < end.nanos
}

pub fn Selection.range(self) -> Range {
  Range { from: @from?.nanos else 0, to: @to.map(to => Place(to.nanos)) }
}

// Even `--from 0s`, which leaves nothing out, makes the report say what its range is.
pub fn Selection.has_range(self) -> Bool { @from is not none or @to is not none }

pub fn Selection.heading(self) -> Text {
  from = @from.map(time => time.text()) else "the start"
  to = @to.map(time => time.text()) else "the end"
  "Range: from {from} to {to}\n"
}
