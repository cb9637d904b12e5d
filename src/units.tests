test "times are read exactly in each unit" {
  expect Unit.ns.read("15") == 15
  expect Unit.us.read("1.5") == 1_500
  expect Unit.ms.read("1e-05") == 10
  expect Unit.s.read("1799211239.123456789") == 1_799_211_239_123_456_789
  expect Unit.s.read("9223372036.854775807") == Int.max_value()
}

test "a time is the same however it's spelled" (time: Nanos) {
  (unit, places) = each((Unit.us, 3), (Unit.ms, 6), (Unit.s, 9))
  full = "{time / 10.pow(places)}.{(time % 10.pow(places)).zero_pad(places)}"
  expect unit.read(full.without_trailing_zeros()) == time
  expect unit.read("0{full}0") == time
  expect unit.read("{time}e-{places}") == time
  expect unit.read("{full}1") is none
}

test "a time that can't be held exactly is refused" {
  expect Unit.s.read(each("", "-1", "nan", "inf", "1s", "0.0000000001", "9223372036.854775808"))
    is none
  expect Unit.ns.read("0.5") is none
}

test "a shown time is never below the real one" {
  expect Unit.ms.show(0) == "0.000"
  expect Unit.ms.show(1) == "0.001"
  expect Unit.ms.show(2_000_000) == "2.000"
  expect Unit.ms.show(1_234_000_001) == "1,234.001"
  expect Unit.s.show(Int.max_value()) == "9,223,372,036.855"
  expect Unit.us.show(1_001) == "1.001"
  expect Unit.ns.show(1_001) == "1,001"
}

test "an exact time has commas, and no needless zeros" {
  expect each(Unit.all).show_exactly(0) == "0"
  expect Unit.ns.show_exactly(1_000) == "1,000"
  expect Unit.ms.show_exactly(1_000_500_000) == "1,000.5"
  expect Unit.s.show_exactly(1) == "0.000000001"
  expect Unit.us.show_exactly(i128(Int.max_value()) * 10) == "92,233,720,368,547,758.07"
}

test "a typed time has its number, its unit and its spelling" {
  (typed, unit, nanos) = each(
    ("0ns", Unit.ns, 0),
    ("1.5us", Unit.us, 1_500),
    ("02.50ms", Unit.ms, 2_500_000),
    ("1e-3s", Unit.s, 1_000_000),
    ("9223372036.854775807s", Unit.s, Int.max_value()),
  )
  expect TypedTime.read(typed) == TypedTime { typed, unit, nanos }
}

test "a typed time needs a trace's number, and then its unit at once" {
  expect TypedTime.read(each("", "10", "s", "ms", "10m", "10S", "10ss", "1s5ms")) is none
  expect TypedTime.read(each("10 s", " 10s", "10s ", "10\ns", "1,000s")) is none
  expect TypedTime.read(each("-1s", "0.5ns", "9223372036.854775808s")) is none
}
