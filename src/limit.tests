test "a limit has its percentile, and its time as it was typed" {
  limit = Limit.read("99.90=0.030s") else panic("it's valid")
  expect limit.percent == 99.9
  expect limit.time.nanos == 30_000_000 and limit.time.text() == "0.030s"
}

test "a limit needs a percentile, one equals sign and a time" {
  expect Limit.read(each("", "=", "99", "99=", "=1s", "1s=99", "99==1s", "99=1s=2s", "99 = 1s"))
    is none
  expect Limit.read("{each("0", "-1", "100.000001", "99.9999999", "p99", "99%", "max")}=1s") is none
  expect Limit.read("99={each("250", "1m", "-1s", "0.5ns", "9223372036854775808ns")}") is none
}

test "a limit allows a figure up to its time, and not a nanosecond more" (nanos: Nanos) {
  limit = Limit.read("50={nanos}ns") else panic("it's valid")
  expect limit.allows(0) and limit.allows(nanos)
  expect nanos == Int.max_value() or not limit.allows(nanos + 1)
  expect not limit.allows(none)
}
