// The report as a whole, and printing it.
import server/scenarios { run_command, start_command, write_file }
import ../main { expect_option_refused, with_tool }
import ../model

test "traces in different units are pooled into one report" with scenarios {
  with_tool(() => {
    result = run_command("paced unpaced")
    expect result.exit_code == 0 and result.stderr == ""
    expect result.stdout.cut_text("\nTrace paced\n").0 == """
      All 2 traces, pooled
        12 requests sent, 1 scheduled but never sent.
        Partly corrected: no schedule was declared for 3 requests in 1 trace, pooled as measured.

        percentile  raw (ms)  corrected (ms)  with unsent (ms)
        p50            2.000           2.500            20.000
        p90            9.500          44.000            52.000
        p99           52.000          52.000             never
        p99.9         52.000          52.000             never
        max           52.000          52.000             never

      """
  })
}

test "options choose the percentiles and the unit" with scenarios {
  with_tool(() => {
    expect run_command("-p 66.67 --percentile 10 --unit us unpaced").stdout.ends_with("""
        percentile   raw (us)
        p66.67      2,100.000
        p10         1,800.000

      """)
  })
}

test "a reader that goes away ends the tool with 141" with scenarios {
  with_tool(() => {
    process = start_command("paced")
    process.close_output()
    expect process.wait_for_exit(1m) == 141
  })
}

test "every line of the report matches a simple model" (drawn: model.Run) with scenarios {
  run = each(drawn, model.Run { ..drawn, from: none, length: none, window: none })
  with_tool(() => {
    for index, worker in run.workers { write_file("w{index}", run.trace_text(worker)) }
    if run.has_too_many_rows() {
      expect_option_refused(run.arguments(), "--every")
      return
    }

    result = run_command(run.arguments())
    expect result.exit_code == 0 and result.stderr == ""
    expect result.stdout.lines().map(line => line.words().list().join(" ")) == run.report()
  })
}
