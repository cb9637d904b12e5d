// Nearest-rank percentiles: each one is a latency that was really seen, with no interpolation.
import ./units { Count, Millionths, Nanos }

pub type Percent = Millionths where 0 < it <= 100, "must be above 0 and at most 100"

pub fn read_percent(text: Str) -> Percent? { Percent.of(try Millionths.read(text)) }

const units_in_100_percent = 100_000_000

// Whether `part` is at least `percent` of `whole`.
pub spec fn reaches(part: Int, whole: Int, percent: Percent) -> Bool {
  part * 100 * 1_000_000 >= percent.units * whole
}

pub spec fn count_within(latencies: [Nanos], limit: Int) -> Int {
  latencies.count(latency => latency <= limit)
}

// What a percentile means: the shortest time within which at least `percent` of the requests
// finished. The requests are those with a latency, and `unfinished` more. There's no such time if
// too few of them finished.
pub spec fn is_percentile(
  answer: Nanos?,
  percent: Percent,
  latencies: [Nanos],
  unfinished: Int,
) -> Bool {
  total = latencies.size + unfinished
  if answer is some(time) {
    reaches(count_within(latencies, time), total, percent)
      and not reaches(count_within(latencies, time - 1), total, percent)
  } else {
    latencies.size == 0 or not reaches(latencies.size, total, percent)
  }
}

// That definition allows only one answer.
pub proof fn percentile_is_unique(
  one: Nanos?,
  other: Nanos?,
  percent: Percent,
  latencies: [Nanos],
  unfinished: Int,
) {
  require is_percentile(one, percent, latencies, unfinished)
  require is_percentile(other, percent, latencies, unfinished)
  claim one == other
}

pub type Distribution { pub readonly ascending: List<Nanos> }
  claim @ascending.sorted((a, b) => a < b)

pub fn Distribution.of(take latencies: List<Nanos>) -> Distribution {
  claim result.ascending.size == (old latencies).size
  claim every limit: Int {
    count_within(result.ascending, limit) == count_within(old latencies, limit)
  }

  latencies.sort_by_int(latency => latency)
  Distribution { ascending: latencies }
}

// `unfinished` is the number of further requests to count as slower than any latency.
pub fn Distribution.percentile(self, percent: Percent, unfinished: Count) -> Nanos? {
  claim is_percentile(result, percent, @ascending, unfinished)

  rank = nearest_rank(percent, unfinished + @ascending.size)
  if rank == 0 or rank > @ascending.size { return none }
  @ascending[Int(rank) - 1]
}

// The fewest requests that make up `percent` of `total`.
fn nearest_rank(percent: Percent, total: Count) -> Count {
  claim every part: Int { reaches(part, total, percent) == (part >= result) }

  (total * percent.units + units_in_100_percent - 1) / units_in_100_percent
}
