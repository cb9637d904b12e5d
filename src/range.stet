// A part of a run, which is all that a report or one row of its timeline covers.
import ./units { Count, Nanos }

// How many nanoseconds into the run a request belongs. A schedule's count and its interval may each
// be as large as an Int holds, so this needs more room.
pub type Place = i128 where it >= 0

// It holds the places from `from` up to, but not including, `to`.
pub data Range { from: Place, to: Place? } where if to is some(end) { from < end }

pub const whole_run = Range { from: 0, to: none }

pub fn Range.has(self, place: Place) -> Bool {
  if @to is some(to) { @from <= place < to } else { @from <= place }
}

// Splits a range into windows of one length, which are numbered from 0.
pub data Grid { range: Range, length: Nanos } where length > 0

pub fn Grid.index_of(self, place: Place) -> Count {
  require @range.has(place)

  (place - @range.from) / @length
}

// Whether `window` is the one with this number. The last window stops where the range does.
pub spec fn Grid.has_window(self, index: Int, window: Range) -> Bool {
  opaque
  next = window.from + @length
  index >= 0
    and window.from == @range.from + index * @length
    and window.to is some(end)
    and end == if @range.to is some(to) { min(next, to) } else { next }
}

// A place in the range is in just one window, and any other is in none.
pub proof fn window_has_its_places(grid: Grid, index: Int, window: Range) {
  about grid.has_window(index, window)
  claim if grid.has_window(index, window) {
    every place: Place {
      window.has(place) == (grid.range.has(place) and grid.index_of(place) == index)
    }
  }
}

pub fn Grid.window(self, index: Size) -> Range {
  claim @has_window(index, result)

  from = @range.from + i128(index) * @length
  next = from + @length
  Range { from, to: if @range.to is some(to) { min(next, to) } else { next } }
}
