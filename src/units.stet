// Times are whole nanoseconds throughout, so that no figure depends on floating-point rounding.

// A reading of a worker's clock, or the time between two readings.
pub type Nanos = Int where it >= 0

// A number of requests that are declared and not listed. Each schedule may declare as many as an
// Int holds, so their total needs more room.
pub type Count = i128 where it >= 0

pub table Unit | nanos: Int {
  ns           | 1
  us           | 1_000
  ms           | 1_000_000
  s            | 1_000_000_000
}

type Whole = Decimal(0)
type Thousandths = Decimal(3)
pub type Millionths = Decimal(6)
pub type Billionths = Decimal(9)

// Reads a decimal number of this unit exactly. It's none if it's negative, too large, or finer than
// a nanosecond.
pub fn Unit.read(self, text: Str) -> Nanos? {
  // A time that's written out to the nanosecond is read as just that time.
  claim every time: Nanos {
    every places in 0..=9 {
      if pow10(places) == @nanos and text == fixed_point_text(time, places) { result == time }
    }
  }

  nanos = match self {
    :ns => Whole.read(text)?.units
    :us => Thousandths.read(text)?.units
    :ms => Millionths.read(text)?.units
    :s => Billionths.read(text)?.units
  }

  Nanos.of(try nanos)
}

// Shows a time in this unit, with three decimal places unless it's nanoseconds.
pub fn Unit.show(self, time: Nanos) -> Text {
  if self is :ns { return time.with_commas() }
  Thousandths.units(round_up_to_thousandths(time, self)).text().with_commas()
}

// Shows a time in this unit, with just as many decimal places as it needs.
pub fn Unit.show_exactly(self, time: i128) -> Text {
  require time >= 0

  billionths = Int(time % @nanos) * (Unit.s.nanos / @nanos)
  "{time / @nanos}.{billionths.zero_pad(9)}".without_trailing_zeros().with_commas()
}

// Rounds up, so that "99% finished within this time" is still true of the figure that's shown.
fn round_up_to_thousandths(time: Nanos, unit: Unit) -> Int {
  require unit is not :ns
  claim (result - 1) * unit.nanos < time * 1000 <= result * unit.nanos

  time.ceil_div(unit.nanos / 1000)
}

// A time on the command line, such as `2.5ms`. The report repeats it as it was typed.
pub type TypedTime { typed: Text, pub readonly unit: Unit, pub readonly nanos: Nanos }

pub TypedTime is Shown {
  fn text(self) -> Text { @typed }
}

pub TypedTime is FromText {
  misfit = "must be a number and its unit (ns, us, ms or s), such as 2.5ms, from 0 to 2^63 - 1 ns, in whole nanoseconds"

  fn read(text: Str) -> TypedTime? {
    for unit in Unit.all {
      if text.strip_suffix(unit.name) is some(number) and unit.read(number) is some(nanos) {
        return TypedTime { typed: text, unit, nanos }
      }
    }

    none
  }
}
