// How a trace's lines are read, and how a bad one is reported.
import server/scenarios { CommandResult, run_command, write_file }
import ../main { long_trace, printed, refusal, with_tool }
import ../model

fn cut_off(name: Str, line_number: Int) -> CommandResult {
  refusal(
    1,
    "{name}:{line_number}: the line has no line ending, so the trace may have been cut off",
  )
}

fn cr_in_comment(name: Str, line_number: Int) -> CommandResult {
  refusal(1, "{name}:{line_number}: the comment has text after a CR, but only an LF ends a line")
}

test "one bad trace gives an error with its place, and no figures" with scenarios {
  with_tool(() => {
    write_file("bad", "# comment\nunit ms\nsent,finished\n\n5,4\n")
    write_file("empty", "")
    expect run_command("paced bad") == refusal(1, "bad:5: the request finished before it was sent")
    expect run_command("paced empty") == refusal(1, "empty: the trace ends before its column names")
    expect run_command("paced missing") == refusal(2, "missing: no such file or folder")
  })
}

test "a bad line far into a trace gives its number, and no figures" with scenarios {
  with_tool(() => {
    write_file("long", long_trace(2000) + each("1000\n", "1000\n1,2\n"))
    expect run_command("paced long")
      == refusal(1, "long:2004: expected a request, with one value for each column")
  })
}

test "a bad line is refused even if it's outside the range" with scenarios {
  with_tool(() => {
    write_file("bad", "unit ms\nsent,finished\n0,1\n5,4\n")
    expect run_command("--to 1ms bad")
      == refusal(1, "bad:4: the request finished before it was sent")
  })
}

test "a last line that was cut off isn't read as a faster request" with scenarios {
  with_tool(() => {
    // The last request finished at 1.950, so it took 950 ms and not 0.
    write_file("cut", "unit s\nsent,finished\n0.0,0.002\n1.0,1.")
    expect run_command("cut") == cut_off("cut", line_number: 4)

    write_file("cut.trace", "unit ms\nsent,finished\n0,1\n1,9")
    expect run_command("cut.trace") == cut_off("cut.trace", line_number: 4)
  })
}

test "a trace that's cut off anywhere inside a line gives that line's number, and no figures" (
  run: model.Run,
  choice: Size,
  is_windows: Bool,
) with scenarios {
  ending = if is_windows { "\r\n" } else { "\n" }
  lines = "# A worker\n{run.trace_text(run.workers[0])}".lines().map(line => "{line}{ending}")
  index = choice % lines.size
  with_tool(() => {
    for kept in 1..lines[index].size {
      write_file("cut", lines[..index].join("") + lines[index].first_bytes(kept))
      expect run_command("paced cut") == cut_off("cut", line_number: index + 1)
    }
  })
}

test "a trace saved on Windows is read" with scenarios {
  with_tool(() => {
    write_file("windows", "\u{feff}unit ms\r\nsent,finished\r\n1,3\r\n")
    expect run_command("windows").stdout.contains("max            2.000\n")
  })
}

test "a trace with no schedule may have spaces, exponents and repeated slots" with scenarios {
  with_tool(() => {
    write_file(
      "c.trace",
      "\u{feff}unit ms\r\n\r\nslot, sent, finished\r\n0, 0, 1e-3\r\n0, 10, 12.5\r\n7, 2e1, 65\r\n",
    )
    expect run_command("-p 66.666666 -p 66.666667 -p 1 c.trace") == printed("""
      Trace c.trace
        3 requests sent.
        Not corrected: no schedule was declared, so latencies stay as measured.

        percentile  raw (ms)
        p66.666666     2.500
        p66.666667    45.000
        p1             0.001

      """)
  })
}

test "a CR in a comment doesn't hide a request or a schedule" with scenarios {
  with_tool(() => {
    write_file("cr.trace", "unit ms\nsent,finished\n0,1\n# stall\r1,901\n901,902\n")
    expect run_command("cr.trace") == cr_in_comment("cr.trace", line_number: 4)

    write_file(
      "cr.trace",
      "unit ms\r\n  # paced\r\rschedule start=0 interval=10 count=3\r\n"
        + "slot,sent,finished\n0,0,10\n1,500,510\n2,900,910\n",
    )
    expect run_command("--limit 100=20ms cr.trace") == cr_in_comment("cr.trace", line_number: 2)
  })
}

test "CRs with only white space after them are allowed, even in a comment" with scenarios {
  with_tool(() => {
    write_file(
      "w.trace",
      "unit ms\r\r\n# warm\r \r\nsent,finished\r\r\n0,1\r\r\n# stall\r\r\n1,901\r\r\n",
    )
    expect run_command("-p 50 -p 100 w.trace") == printed("""
      Trace w.trace
        2 requests sent.
        Not corrected: no schedule was declared, so latencies stay as measured.

        percentile  raw (ms)
        p50            1.000
        max          900.000

      """)
  })
}
