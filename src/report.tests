import ./test_traces { closed_loop, scheduled, unscheduled }
import ./trace { Trace }

fn report_of(traces: [Trace]) -> Text {
  var load_test = LoadTest([50, 100])
  for index, trace in traces { load_test.add("w{index}", trace) }
  render_report(load_test, :ns)
}

test "a mixed run says what was corrected, what wasn't and what was never sent" {
  expect report_of([scheduled(4, [(0, 100, 140), (1, 140, 141), (2, 141, 142)]), closed_loop])
    == """
      All 2 traces, pooled
        4 requests sent, 1 scheduled but never sent.
        Partly corrected: no schedule was declared for 1 request in 1 trace, pooled as measured.

        percentile  raw (ns)  corrected (ns)  with unsent (ns)
        p50                1              22                31
        max               40              40             never

      Trace w0
        3 requests sent, 1 scheduled but never sent.
        Corrected: latencies run from when each request was due.

        percentile  raw (ns)  corrected (ns)  with unsent (ns)
        p50                1              31                31
        max               40              40             never

      Trace w1
        1 request sent.
        Not corrected: no schedule was declared, so latencies stay as measured.

        percentile  raw (ns)
        p50                7
        max                7

      A request that was never sent has no latency, so "raw" and "corrected" leave it out, and may
      look too good. "with unsent" is "corrected" with each one counted as never finishing.

      """
}

test "a single trace has one section, which counts its early sends" {
  expect report_of([scheduled(2, [(0, 100, 103), (1, 108, 109)])]) == """
    Trace w0
      2 requests sent, 0 scheduled but never sent.
      Corrected: latencies run from when each request was due.
      Sent early, and so measured from the send: 1 request.

      percentile  raw (ns)  corrected (ns)
      p50                1               1
      max                3               3

    """
}

test "the pool is corrected if every trace has a schedule, and not if none has" {
  on_time = scheduled(1, [(0, 100, 103)])
  expect report_of([on_time, on_time]).lines()[2].starts_with("  Corrected:")
  expect report_of([closed_loop, closed_loop]).lines()[2].starts_with("  Not corrected:")
  expect not report_of([closed_loop, closed_loop]).contains("corrected (ns)")
}

test "a partly corrected pool counts the requests of every trace that has no schedule" {
  busy = unscheduled([(0, 7), (0, 7), (0, 7)])
  expect report_of([closed_loop, scheduled(1, [(0, 100, 103)]), busy]).lines()[2]
    == "  Partly corrected: no schedule was declared for 4 requests in 2 traces, pooled as measured."
}

test "the pool counts the early sends of every trace" {
  early = scheduled(2, [(0, 100, 103), (1, 108, 109)])
  expect report_of([early, closed_loop, early]).lines()[3]
    == "  Sent early, and so measured from the send: 2 requests."
}

test "never-sent requests are explained only if there are some" {
  on_time = scheduled(1, [(0, 100, 103)])
  expect not report_of([on_time, each(on_time, closed_loop)]).contains("with unsent")
  expect report_of([on_time, scheduled(2, [(0, 100, 103)])]).ends_with(unsent_legend)
}

test "workers that sent nothing are reported, however much they meant to send" {
  silent = scheduled(Int.max_value(), [])
  lines = report_of([silent, silent, silent]).lines()
  expect lines[1] == "  0 requests sent, 27,670,116,110,564,327,421 scheduled but never sent."
  expect lines[5].words().list() == ["p50", "-", "-", "never"]
}

test "a trace's name can't forge a line or drive the terminal" {
  var load_test = LoadTest([50])
  load_test.add("a\n\u{1b}[2J", closed_loop)
  expect render_report(load_test, :ns).starts_with("Trace a\u{fffd}\u{fffd}[2J\n")
}
