// These tests run the real main on a simulated machine.
import server/scenarios { CommandResult, run_command, start_command, write_file }

const paced: [u8] = embed "../examples/paced.trace"
const unpaced: [u8] = embed "../examples/unpaced.trace"

fn with_tool(scene: fn()) {
  scenarios.run(main, autostart: false, files: [("paced", paced), ("unpaced", unpaced)], scene)
}

fn refusal(exit_code: u8, message: Str) -> CommandResult {
  CommandResult { exit_code, stderr: "latency-corrector: {message}\n" }
}

test "traces in different units are pooled into one report" with scenarios {
  with_tool(() => {
    result = run_command("paced unpaced")
    expect result.exit_code == 0 and result.stderr == ""
    expect result.stdout.cut_text("\nTrace paced\n").0 == """
      All 2 traces, pooled
        12 requests sent, 1 scheduled but never sent.
        Partly corrected: no schedule was declared for 3 requests in 1 trace, pooled as measured.

        percentile  raw (ms)  corrected (ms)  with unsent (ms)
        p50            2.000           2.500            20.000
        p90            9.500          44.000            52.000
        p99           52.000          52.000             never
        p99.9         52.000          52.000             never
        max           52.000          52.000             never

      """
  })
}

test "options choose the percentiles and the unit" with scenarios {
  with_tool(() => {
    expect run_command("-p 66.67 --percentile 10 --unit us unpaced").stdout.ends_with("""
        percentile   raw (us)
        p66.67      2,100.000
        p10         1,800.000

      """)
  })
}

test "a percentile or a unit that makes no sense is refused" with scenarios {
  option = each("-p 0", "-p 100.5", "-p -1", "-p 99.9999999", "-p high", "-u hours")
  with_tool(() => {
    result = run_command("{option} paced")
    expect result.exit_code == 2 and result.stdout == ""
  })
}

test "one bad trace gives an error with its place, and no figures" with scenarios {
  with_tool(() => {
    write_file("bad", "# comment\nunit ms\nsent,finished\n\n5,4\n")
    write_file("empty", "")
    expect run_command("paced bad") == refusal(1, "bad:5: the request finished before it was sent")
    expect run_command("paced empty") == refusal(1, "empty: the trace ends before its column names")
    expect run_command("paced missing") == refusal(2, "missing: no such file or folder")
  })
}

test "a file can't be pooled twice, but two workers may have equal traces" with scenarios {
  with_tool(() => {
    expect run_command("paced unpaced ./paced")
      == refusal(2, "./paced: this file was already given, as paced")
    write_file("twin", paced)
    expect run_command("paced twin").stdout.contains("18 requests sent")
  })
}

test "a trace saved on Windows is read" with scenarios {
  with_tool(() => {
    write_file("windows", "\u{feff}unit ms\r\nsent,finished\r\n1,3")
    expect run_command("windows").stdout.contains("max            2.000\n")
  })
}

test "at least one trace is needed" with scenarios {
  with_tool(() => {
    expect run_command("").exit_code == 2
    expect run_command("--help").stdout.contains("usage")
  })
}

test "a reader that goes away ends the tool with 141" with scenarios {
  with_tool(() => {
    process = start_command("paced")
    process.close_output()
    expect process.wait_for_exit(1m) == 141
  })
}

// The model below works out the whole report from the words of README.md, and calls none of the
// program's code. Its numbers are small, so that ties, early sends and gaps are all common.
type Small = Int where 0 <= it <= 30

data ModelRequest { sent: Small, took: Small }

// Each slot has a request, or none if it was never sent.
data ModelWorker { is_scheduled: Bool, start: Small, interval: Small, slots: List<ModelRequest?> }
  where interval > 0, slots.size > 0

// Lists the requests backward, since their order mustn't matter.
fn ModelWorker.trace_text(self) -> Text {
  var text = "unit ns\n"
  if @is_scheduled {
    text.add("schedule start={@start} interval={@interval} count={@slots.size}\n")
  }

  text.add("slot,sent,finished\n")
  for slot, used in reverse @slots {
    if used is some(request) {
      text.add("{slot},{request.sent},{request.sent + request.took}\n")
    }
  }

  text
}

// Tries each time in turn, until enough requests have finished within it.
fn model_percentile(latencies: [Int], total: Int, percent: Int, if_missing: Str) -> Text {
  for time in 0..=60 {
    finished = latencies.count(latency => latency <= time)
    if finished > 0 and finished * 100 >= percent * total { return "{time}" }
  }

  if_missing
}

// A section's line of counts and its line for `percent`, with single spaces between words.
fn model_lines(workers: [ModelWorker], percent: Int) -> List<Text> {
  var raw = List<Int>(), corrected = List<Int>(), unsent = 0
  for worker in workers {
    for slot, used in worker.slots {
      if used is some(request) {
        delay = if worker.is_scheduled {
          request.sent - worker.start - slot * worker.interval
        } else {
          0
        }

        raw.push(request.took)
        corrected.push(request.took + max(delay, 0))
      } else if worker.is_scheduled {
        unsent += 1
      }
    }
  }

  var counts = "{raw.size.with_noun("request")} sent"
  var figures = "p{percent} {model_percentile(raw, raw.size, percent, "-")}"
  if workers.any(worker => worker.is_scheduled) {
    counts.add(", {unsent.with_commas()} scheduled but never sent")
    figures.add(" {model_percentile(corrected, raw.size, percent, "-")}")
  }

  if unsent > 0 {
    figures.add(" {model_percentile(corrected, raw.size + unsent, percent, "never")}")
  }

  ["{counts}.", figures]
}

type ModelPercent = Int where 1 <= it <= 99

test "every count and figure matches a simple model" (
  first: ModelWorker,
  others: List<ModelWorker>,
  percent: ModelPercent,
) with scenarios {
  workers = [first] + others
  var expected = if others.is_empty() { List<Text>() } else { model_lines(workers, percent) }
  for worker in workers { expected.append(model_lines([worker], percent)) }

  with_tool(() => {
    var arguments = "-u ns -p {percent}"
    for index, worker in workers {
      write_file("w{index}", worker.trace_text())
      arguments.add(" w{index}")
    }

    result = run_command(arguments)
    lines = result.stdout.lines().map(line => line.words().list().join(" "))
    expect result.exit_code == 0
    expect lines.filter(line => line.starts_with("p{percent} ") or line.get(0) is some('0'..='9'))
      == expected
    expect lines.count(line => line.starts_with("Not corrected:"))
      == workers.count(worker => not worker.is_scheduled)
        + Int(workers.size > 1 and workers.all(worker => not worker.is_scheduled))
  })
}
