// The report as a whole, and printing it.
import server/scenarios { run_command, start_command, write_file }
import ../main { expect_option_refused, printed, stalled, with_tool }
import ../model

const stall_example: [u8] = embed "../../examples/stall.trace"

test "the first run in README.md prints what it shows" with scenarios {
  with_tool(() => {
    write_file("examples/stall.trace", stall_example)
    expect run_command("-p 50 -p 80 -p 100 examples/stall.trace") == printed("""
      Trace examples/stall.trace
        5 requests sent, 0 scheduled but never sent.
        Corrected: latencies run from when each request was due.

        percentile  raw (ms)  corrected (ms)
        p50            2.000          24.000
        p80            2.000          32.000
        max           40.000          40.000

      """)
  })
}

test "traces in different units are pooled into one report" with scenarios {
  with_tool(() => {
    result = run_command("paced unpaced")
    expect result.exit_code == 0 and result.stderr == ""
    expect result.stdout.cut_text("\nTrace paced\n").0 == """
      All 2 traces, pooled
        12 requests sent, 1 scheduled but never sent.
        Partly corrected: no schedule was declared for 3 requests in 1 trace, pooled as measured.

        percentile  raw (ms)  corrected (ms)  with unsent (ms)
        p50            2.000           2.500            20.000
        p90            9.500          44.000            52.000
        p99           52.000          52.000             never
        p99.9         52.000          52.000             never
        max           52.000          52.000             never

      """
  })
}

test "each trace's section follows the pool's, with just the columns that it needs" with scenarios {
  with_tool(() => {
    write_file("a.trace", stalled)
    write_file("b.trace", "unit us\nsent,finished\n0,1800\n1800,3900\n3900,5800\n")
    expect run_command("a.trace b.trace") == printed("""
      All 2 traces, pooled
        6 requests sent, 1 scheduled but never sent.
        Partly corrected: no schedule was declared for 3 requests in 1 trace, pooled as measured.

        percentile  raw (ms)  corrected (ms)  with unsent (ms)
        p50            1.900           2.100             6.000
        p90           32.500          32.500             never
        p99           32.500          32.500             never
        p99.9         32.500          32.500             never
        max           32.500          32.500             never

      Trace a.trace
        3 requests sent, 1 scheduled but never sent.
        Corrected: latencies run from when each request was due.

        percentile  raw (ms)  corrected (ms)  with unsent (ms)
        p50            2.000          24.000            24.000
        p90           32.500          32.500             never
        p99           32.500          32.500             never
        p99.9         32.500          32.500             never
        max           32.500          32.500             never

      Trace b.trace
        3 requests sent.
        Not corrected: no schedule was declared, so latencies stay as measured.

        percentile  raw (ms)
        p50            1.900
        p90            2.100
        p99            2.100
        p99.9          2.100
        max            2.100

      A request that was never sent has no latency, so "raw" and "corrected" leave it out, and may
      look too good. "with unsent" is "corrected" with each one counted as never finishing.

      """)
  })
}

test "a worker that sent nothing has no latencies, and its requests never finish" with scenarios {
  with_tool(() => {
    write_file(
      "silent.trace",
      "unit ms\nschedule start=0 interval=10 count=4\nslot,sent,finished\n",
    )
    expect run_command("-p 50 silent.trace") == printed("""
      Trace silent.trace
        0 requests sent, 4 scheduled but never sent.
        Corrected: latencies run from when each request was due.

        percentile  raw (ms)  corrected (ms)  with unsent (ms)
        p50                -               -             never

      A request that was never sent has no latency, so "raw" and "corrected" leave it out, and may
      look too good. "with unsent" is "corrected" with each one counted as never finishing.

      """)
  })
}

test "options choose the percentiles and the unit" with scenarios {
  with_tool(() => {
    expect run_command("-p 66.67 --percentile 10 --unit us unpaced").stdout.ends_with("""
        percentile   raw (us)
        p66.67      2,100.000
        p10         1,800.000

      """)
  })
}

test "a reader that goes away ends the tool with 141" with scenarios {
  with_tool(() => {
    process = start_command("paced")
    process.close_output()
    expect process.wait_for_exit(1m) == 141
  })
}

test "every line of the report matches a simple model" (drawn: model.Run) with scenarios {
  run = each(drawn, model.Run { ..drawn, from: none, length: none, window: none })
  with_tool(() => {
    for index, worker in run.workers { write_file("w{index}", run.trace_text(worker)) }
    if run.has_too_many_rows() {
      expect_option_refused(run.arguments(), "--every")
      return
    }

    result = run_command(run.arguments())
    expect result.exit_code == 0 and result.stderr == ""
    expect result.stdout.lines().map(line => line.words().list().join(" ")) == run.report()
  })
}
