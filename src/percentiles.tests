fn percentile_of(latencies: [Nanos], percent: Percent, unfinished: Count = 0) -> Nanos? {
  Distribution.of(latencies).percentile(percent, unfinished)
}

test "a percentile is the latency at the nearest rank" {
  latencies: List<Nanos> = [40, 15, 50, 20, 35]
  expect percentile_of(latencies, 0.000001) == 15
  expect percentile_of(latencies, 40) == 20
  expect percentile_of(latencies, 40.000001) == 35
  expect percentile_of(latencies, 100) == 50
}

test "a rank that floating point would miss is exact" {
  // As floats, 99.9 / 100 * 1000 is just above 999.
  latencies = List.filled_by(1000, index => Nanos(index + 1))
  expect percentile_of(latencies, 99.9) == 999
}

test "ties count for every request that has them" {
  expect percentile_of([7, 7, 9, 7], 75) == 7
  expect percentile_of([7, 7, 9, 7], 76) == 9
}

test "no requests have no percentile" { expect percentile_of([], 50, each(0, 3)) is none }

test "unfinished requests rank after all the others" {
  expect percentile_of([1, 2, 3], 50, unfinished: 1) == 2
  expect percentile_of([1, 2, 3], 75, unfinished: 1) == 3
  expect percentile_of([1, 2, 3], 76, unfinished: 1) is none
}
