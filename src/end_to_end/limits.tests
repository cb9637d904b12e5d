// Verdicts on limits, with their notes and exit codes.
import server/scenarios { CommandResult, run_command, start_command, write_file }
import ../main { printed, refusal, stalled, with_tool }
import ../model

// The first request holds up the rest. All are sent, and none early, so a verdict has no notes.
const caught_up = """
  unit ms
  schedule start=0 interval=10 count=4
  slot,sent,finished
  0,0,32.5
  1,32.5,34
  2,34,36
  3,36,37

  """

// Its requests take 1, 2, 3 and 4 ms.
const closed_loop = """
  unit us
  sent,finished
  5000000,5001000
  5001000,5003000
  5003000,5006000
  5006000,5010000

  """

fn with_limit_traces(scene: fn()) {
  with_tool(() => {
    write_file("a.trace", caught_up)
    write_file("b.trace", closed_loop)
    scene()
  })
}

fn failed(stdout: Str) -> CommandResult { CommandResult { exit_code: 4, stdout } }

test "limits take the report's place, and one that fails gives exit code 4" with scenarios {
  with_limit_traces(() => {
    expect run_command("--limit 50=20ms --limit 100=0.03s a.trace") == failed("""
      PASS p50 16.000 ms, limit 20ms (corrected)
      FAIL max 32.500 ms, limit 0.03s (corrected)

      """)
  })
}

test "limits are on all the traces pooled, and pass at exactly their time" with scenarios {
  with_limit_traces(() => {
    expect run_command("--limit 75.0=16ms --limit 50=4000us -u us a.trace b.trace") == printed("""
      PASS p75 16,000.000 us, limit 16ms (partly corrected)
      PASS p50 4,000.000 us, limit 4000us (partly corrected)

      """)
  })
}

test "a limit is compared to the nanosecond, and not with the figure that's shown" with scenarios {
  with_tool(() => {
    write_file("c.trace", "unit ns\nsent,finished\n0,1000001\n")
    expect run_command("-u s --limit 99.9=1ms --limit 99.9=1000001ns c.trace") == failed("""
      FAIL p99.9 0.002 s, limit 1ms (not corrected)
      PASS p99.9 0.002 s, limit 1000001ns (not corrected)

      """)
  })
}

test "a limit covers just the range, and fails if that's empty" with scenarios {
  with_limit_traces(() => {
    expect run_command("--from 20ms --to 40ms -u ns --limit 100=20.0ms a.trace")
      == printed("PASS max 16,000,000 ns, limit 20.0ms (corrected)\n")
    expect run_command("--from 1s --limit 99=250ms a.trace") == CommandResult {
      ..failed("FAIL p99 -, limit 250ms (corrected)\n"),
      stderr: "latency-corrector: a.trace: no requests in the range.\n",
    }
  })
}

test "an error comes before a limit that fails" with scenarios {
  with_limit_traces(() => {
    write_file("bad.trace", "unit ms\nsent,finished\n0,1\n5,4\n")
    expect run_command("--limit 50=1ms a.trace bad.trace")
      == refusal(1, "bad.trace:4: the request finished before it was sent")
    expect run_command("--limit 50=1ms a.trace missing")
      == refusal(2, "missing: no such file or folder")

    process = start_command("--limit 50=1ms a.trace")
    process.close_output()
    expect process.wait_for_exit(1m) == 141
  })
}

test "never-sent requests are reported even if every limit passes" with scenarios {
  with_tool(() => {
    write_file("a.trace", stalled)
    expect run_command("--limit 50=1s a.trace") == CommandResult {
      stdout: "PASS p50 24.000 ms, limit 1s (corrected)\n",
      stderr: "latency-corrector: 3 requests sent, 1 scheduled but never sent.\n",
    }
  })
}

test "a limit fails from the first percentile that needs a never-sent request" with scenarios {
  with_tool(() => {
    write_file("a.trace", stalled)
    expect run_command("--limit 75=32.5ms --limit 75.000001=1s a.trace") == CommandResult {
      exit_code: 4,
      stdout: "PASS p75 32.500 ms, limit 32.5ms (corrected)\n"
        + "FAIL p75.000001 never, limit 1s (corrected)\n",
      stderr: "latency-corrector: 3 requests sent, 1 scheduled but never sent.\n",
    }
  })
}

test "a never-sent request outside the range fails no limit, but is reported" with scenarios {
  with_tool(() => {
    write_file("a.trace", stalled)
    expect run_command("--to 20ms --limit 100=40ms a.trace") == CommandResult {
      stdout: "PASS max 32.500 ms, limit 40ms (corrected)\n",
      stderr: "latency-corrector: Outside the range: 1 request sent, 1 scheduled but never sent.\n",
    }
  })
}

test "a verdict says if requests were sent early, as a schedule on the wrong clock makes them"
    with scenarios {
  with_tool(() => {
    write_file(
      "clock.trace",
      """
        unit ms
        schedule start=1800000000000 interval=10 count=3
        slot,sent,finished
        0,0,10
        1,500,510
        2,900,910

        """,
    )
    expect run_command("--limit 100=20ms clock.trace") == CommandResult {
      stdout: "PASS max 10.000 ms, limit 20ms (corrected)\n",
      stderr: "latency-corrector: Sent early, and so measured from the send: 3 requests.\n",
    }
  })
}

test "a verdict names a trace that has no requests" with scenarios {
  with_tool(() => {
    write_file("fast.trace", "unit ms\nsent,finished\n0,1\n1,2\n")
    write_file("idle.trace", "unit ms\nsent,finished\n")
    expect run_command("--limit 99=10ms fast.trace idle.trace") == CommandResult {
      stdout: "PASS p99 1.000 ms, limit 10ms (not corrected)\n",
      stderr: "latency-corrector: idle.trace: no requests in the range.\n",
    }
  })
}

test "a verdict names a trace whose requests are all outside the range" with scenarios {
  with_tool(() => {
    write_file("a.trace", "unit s\nsent,finished\n0,0.01\n10,10.01\n20,20.01\n30,30.01\n")
    write_file("late.trace", "unit s\nsent,finished\n20,25\n25,30\n")
    expect run_command("--from 10s --limit 100=1s --limit 50=5ms a.trace late.trace")
      == CommandResult {
        exit_code: 4,
        stdout: "PASS max 10.000 ms, limit 1s (not corrected)\n"
          + "FAIL p50 10.000 ms, limit 5ms (not corrected)\n",
        stderr: "latency-corrector: late.trace: no requests in the range.\n",
      }
  })
}

test "a trace with no requests is named as in the report, even if it's the only one"
    with scenarios {
  with_tool(() => {
    write_file("idle\u{1b}", "unit ms\nsent,finished\n")
    expect run_command("./idle\u{1b}").stdout.starts_with("Trace ./idle\u{fffd}\n")
    expect run_command("--limit 99=10ms ./idle\u{1b}") == CommandResult {
      exit_code: 4,
      stdout: "FAIL p99 -, limit 10ms (not corrected)\n",
      stderr: "latency-corrector: ./idle\u{fffd}: no requests in the range.\n",
    }
  })
}

test "every verdict, note and exit code matches a simple model" (
  drawn: model.Run,
  limits: model.Limits,
) with scenarios {
  ranged = model.Run { ..drawn, percents: [], window: none }
  run = each(ranged, model.Run { ..ranged, from: none, length: none })
  options = limits.map(limit => run.limit_option(limit)).join(" ")
  with_tool(() => {
    for index, worker in run.workers { write_file("w{index}", run.trace_text(worker)) }
    expect run_command("{options} {run.arguments()}") == CommandResult {
      exit_code: if limits.all(limit => run.meets(limit)) { 0 } else { 4 },
      stdout: limits.map(limit => run.verdict(limit)).join(""),
      stderr: run.verdict_notes().map(note => "latency-corrector: {note}\n").join(""),
    }
  })
}
