import ./selection { Selection }
import ./test_traces { scheduled, unscheduled }
import ./units { TypedTime }

const closed_loop = unscheduled([(0, 7)])

fn report_of(traces: [Trace]) -> Text {
  var load_test = LoadTest([50, 100])
  for index, trace in traces { load_test.add("w{index}", trace) }
  render_report(load_test, :ns)
}

test "a mixed run says what was corrected, what wasn't and what was never sent" {
  expect report_of([scheduled(4, [(0, 100, 140), (1, 140, 141), (2, 141, 142)]), closed_loop])
    == """
      All 2 traces, pooled
        4 requests sent, 1 scheduled but never sent.
        Partly corrected: no schedule was declared for 1 request in 1 trace, pooled as measured.

        percentile  raw (ns)  corrected (ns)  with unsent (ns)
        p50                1              22                31
        max               40              40             never

      Trace w0
        3 requests sent, 1 scheduled but never sent.
        Corrected: latencies run from when each request was due.

        percentile  raw (ns)  corrected (ns)  with unsent (ns)
        p50                1              31                31
        max               40              40             never

      Trace w1
        1 request sent.
        Not corrected: no schedule was declared, so latencies stay as measured.

        percentile  raw (ns)
        p50                7
        max                7

      A request that was never sent has no latency, so "raw" and "corrected" leave it out, and may
      look too good. "with unsent" is "corrected" with each one counted as never finishing.

      """
}

test "a single trace has one section, which counts its early sends" {
  expect report_of([scheduled(2, [(0, 100, 103), (1, 108, 109)])]) == """
    Trace w0
      2 requests sent, 0 scheduled but never sent.
      Corrected: latencies run from when each request was due.
      Sent early, and so measured from the send: 1 request.

      percentile  raw (ns)  corrected (ns)
      p50                1               1
      max                3               3

    """
}

test "the pool is corrected if every trace has a schedule, and not if none has" {
  on_time = scheduled(1, [(0, 100, 103)])
  expect report_of([on_time, on_time]).lines()[2].starts_with("  Corrected:")
  expect report_of([closed_loop, closed_loop]).lines()[2].starts_with("  Not corrected:")
  expect not report_of([closed_loop, closed_loop]).contains("corrected (ns)")
}

test "a partly corrected pool counts the requests of every trace that has no schedule" {
  busy = unscheduled([(0, 7), (0, 7), (0, 7)])
  expect report_of([closed_loop, scheduled(1, [(0, 100, 103)]), busy]).lines()[2]
    == "  Partly corrected: no schedule was declared for 4 requests in 2 traces, pooled as measured."
}

test "the pool counts the early sends of every trace" {
  early = scheduled(2, [(0, 100, 103), (1, 108, 109)])
  expect report_of([early, closed_loop, early]).lines()[3]
    == "  Sent early, and so measured from the send: 2 requests."
}

test "never-sent requests are explained only if there are some" {
  on_time = scheduled(1, [(0, 100, 103)])
  expect not report_of([on_time, each(on_time, closed_loop)]).contains("with unsent")
  expect report_of([on_time, scheduled(2, [(0, 100, 103)])]).ends_with(unsent_legend)
}

test "workers that sent nothing are reported, however much they meant to send" {
  silent = scheduled(Int.max_value(), [])
  lines = report_of([silent, silent, silent]).lines()
  expect lines[1] == "  0 requests sent, 27,670,116,110,564,327,421 scheduled but never sent."
  expect lines[5].words().list() == ["p50", "-", "-", "never"]
}

test "a trace's name can't forge a line or drive the terminal" {
  var load_test = LoadTest([50])
  load_test.add("a\n\u{1b}[2J", closed_loop)
  expect render_report(load_test, :ns).starts_with("Trace a\u{fffd}\u{fffd}[2J\n")
}

fn judgment_of(traces: [Trace], typed_limits: Str, from: Str = "0s") -> Judgment {
  limits = typed_limits.words().map(typed => Limit.read(typed) else panic("it's valid"))
  var load_test =
    LoadTest(limits.map(limit => limit.percent), Selection { from: TypedTime.read(from) })
  for trace in traces { load_test.add("w", trace) }
  judge(load_test, limits)
}

test "each limit gets a line in the order given, and one failure fails the run" {
  stalled = scheduled(3, [(0, 100, 140), (1, 140, 141), (2, 141, 142)])
  judgment = judgment_of([stalled], "100=40ns 50=30ns 50=0.031us 50=30ns")
  expect judgment.render(:ns) == """
    PASS max 40 ns, limit 40ns (corrected)
    FAIL p50 31 ns, limit 30ns (corrected)
    PASS p50 31 ns, limit 0.031us (corrected)
    FAIL p50 31 ns, limit 30ns (corrected)

    """
  expect not judgment.passes()
  expect judgment_of([stalled], "100=40ns 50=31ns").passes()
}

test "a verdict says how much of the pool was corrected" {
  on_time = scheduled(1, [(0, 100, 107)])
  expect judgment_of([on_time, on_time], "50=1s").render(:ns).ends_with(" (corrected)\n")
  expect judgment_of([closed_loop, on_time], "50=1s").render(:ns).ends_with(" (partly corrected)\n")
  expect judgment_of([closed_loop, closed_loop], "50=1s")
    .render(:ns)
    .ends_with(" (not corrected)\n")
}

test "a limit that falls among never-sent requests fails, however long it is" {
  expect judgment_of([scheduled(2, [(0, 100, 103)])], "50=3ns 50.000001=9223372036854775807ns")
      .render(:ns)
    == """
      PASS p50 3 ns, limit 3ns (corrected)
      FAIL p50.000001 never, limit 9223372036854775807ns (corrected)

      """
  expect judgment_of([scheduled(2, [])], "1=1s").render(:ms)
    == "FAIL p1 never, limit 1s (corrected)\n"
}

test "a limit on no requests fails" {
  expect judgment_of([:unscheduled([])], "1=1s").render(:ms)
    == "FAIL p1 -, limit 1s (not corrected)\n"
  expect judgment_of([scheduled(2, [])], "1=1s", from: "1s").render(:ms)
    == "FAIL p1 -, limit 1s (corrected)\n"
}

test "never-sent requests are noted beside the verdicts, in the range or out of it" {
  gave_up = scheduled(4, [(0, 100, 103)])
  expect judgment_of([scheduled(1, [(0, 100, 103)]), closed_loop], "1=1s").never_sent_notes() == []
  expect judgment_of([closed_loop, gave_up], "1=1s").never_sent_notes()
    == ["2 requests sent, 3 scheduled but never sent."]
  expect judgment_of([gave_up], "1=1s", from: "20ns").never_sent_notes() == [
    "0 requests sent, 2 scheduled but never sent.",
    "Outside the range: 1 request sent, 1 scheduled but never sent.",
  ]
  expect judgment_of([gave_up], "1=1s", from: "1s").never_sent_notes()
    == ["Outside the range: 1 request sent, 3 scheduled but never sent."]
}
