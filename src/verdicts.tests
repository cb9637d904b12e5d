import ./selection { Selection }
import ./test_traces { closed_loop, scheduled, unscheduled }
import ./units { TypedTime }

fn judgment_of(traces: [Trace], typed_limits: Str, from: Str = "0s") -> Judgment {
  limits = typed_limits.words().map(typed => Limit.read(typed) else panic("it's valid"))
  var load_test =
    LoadTest(limits.map(limit => limit.percent), Selection { from: TypedTime.read(from) })
  for trace in traces { load_test.add("w", trace) }
  judge(load_test, limits)
}

test "each limit gets a line in the order given, and one failure fails the run" {
  stalled = scheduled(3, [(0, 100, 140), (1, 140, 141), (2, 141, 142)])
  judgment = judgment_of([stalled], "100=40ns 50=30ns 50=0.031us 50=30ns")
  expect judgment.render(:ns) == """
    PASS max 40 ns, limit 40ns (corrected)
    FAIL p50 31 ns, limit 30ns (corrected)
    PASS p50 31 ns, limit 0.031us (corrected)
    FAIL p50 31 ns, limit 30ns (corrected)

    """
  expect not judgment.passes()
  expect judgment_of([stalled], "100=40ns 50=31ns").passes()
}

test "a verdict says how much of the pool was corrected" {
  on_time = scheduled(1, [(0, 100, 107)])
  expect judgment_of([on_time, on_time], "50=1s").render(:ns).ends_with(" (corrected)\n")
  expect judgment_of([closed_loop, on_time], "50=1s").render(:ns).ends_with(" (partly corrected)\n")
  expect judgment_of([closed_loop, closed_loop], "50=1s")
    .render(:ns)
    .ends_with(" (not corrected)\n")
}

test "a limit that falls among never-sent requests fails, however long it is" {
  expect judgment_of([scheduled(2, [(0, 100, 103)])], "50=3ns 50.000001=9223372036854775807ns")
      .render(:ns)
    == """
      PASS p50 3 ns, limit 3ns (corrected)
      FAIL p50.000001 never, limit 9223372036854775807ns (corrected)

      """
  expect judgment_of([scheduled(2, [])], "1=1s").render(:ms)
    == "FAIL p1 never, limit 1s (corrected)\n"
}

test "a limit on no requests fails" {
  expect judgment_of([unscheduled([])], "1=1s").render(:ms)
    == "FAIL p1 -, limit 1s (not corrected)\n"
  expect judgment_of([scheduled(2, [])], "1=1s", from: "1s").render(:ms)
    == "FAIL p1 -, limit 1s (corrected)\n"
}

test "never-sent requests are noted beside the verdicts, in the range or out of it" {
  gave_up = scheduled(4, [(0, 100, 103)])
  expect judgment_of([scheduled(1, [(0, 100, 103)]), closed_loop], "1=1s").never_sent_notes() == []
  expect judgment_of([closed_loop, gave_up], "1=1s").never_sent_notes()
    == ["2 requests sent, 3 scheduled but never sent."]
  expect judgment_of([gave_up], "1=1s", from: "20ns").never_sent_notes() == [
    "0 requests sent, 2 scheduled but never sent.",
    "Outside the range: 1 request sent, 1 scheduled but never sent.",
  ]
  expect judgment_of([gave_up], "1=1s", from: "1s").never_sent_notes()
    == ["Outside the range: 1 request sent, 3 scheduled but never sent."]
}
