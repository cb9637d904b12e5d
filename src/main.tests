// These tests run the real main on a simulated machine.
import file_details
import sim
import server/scenarios { CommandResult, main_host, run_command, start_command, write_file }
import ./model

const paced: [u8] = embed "../examples/paced.trace"
const unpaced: [u8] = embed "../examples/unpaced.trace"

fn with_tool(scene: fn()) {
  scenarios.run(main, autostart: false, files: [("paced", paced), ("unpaced", unpaced)], scene)
}

fn printed(stdout: Str) -> CommandResult { CommandResult { exit_code: 0, stdout } }

fn refusal(exit_code: u8, message: Str) -> CommandResult {
  CommandResult { exit_code, stderr: "latency-corrector: {message}\n" }
}

fn cut_off(name: Str, line_number: Int) -> CommandResult {
  refusal(
    1,
    "{name}:{line_number}: the line has no line ending, so the trace may have been cut off",
  )
}

test "traces in different units are pooled into one report" with scenarios {
  with_tool(() => {
    result = run_command("paced unpaced")
    expect result.exit_code == 0 and result.stderr == ""
    expect result.stdout.cut_text("\nTrace paced\n").0 == """
      All 2 traces, pooled
        12 requests sent, 1 scheduled but never sent.
        Partly corrected: no schedule was declared for 3 requests in 1 trace, pooled as measured.

        percentile  raw (ms)  corrected (ms)  with unsent (ms)
        p50            2.000           2.500            20.000
        p90            9.500          44.000            52.000
        p99           52.000          52.000             never
        p99.9         52.000          52.000             never
        max           52.000          52.000             never

      """
  })
}

test "options choose the percentiles and the unit" with scenarios {
  with_tool(() => {
    expect run_command("-p 66.67 --percentile 10 --unit us unpaced").stdout.ends_with("""
        percentile   raw (us)
        p66.67      2,100.000
        p10         1,800.000

      """)
  })
}

test "a percentile or a unit that makes no sense is refused" with scenarios {
  option = each("-p 0", "-p 100.5", "-p -1", "-p 99.9999999", "-p high", "-u hours")
  with_tool(() => {
    result = run_command("{option} paced")
    expect result.exit_code == 2 and result.stdout == ""
  })
}

test "one bad trace gives an error with its place, and no figures" with scenarios {
  with_tool(() => {
    write_file("bad", "# comment\nunit ms\nsent,finished\n\n5,4\n")
    write_file("empty", "")
    expect run_command("paced bad") == refusal(1, "bad:5: the request finished before it was sent")
    expect run_command("paced empty") == refusal(1, "empty: the trace ends before its column names")
    expect run_command("paced missing") == refusal(2, "missing: no such file or folder")
  })
}

// The header has 32 bytes and each request has 16, so every read stops at the end of a line, and
// what came before a failure looks like a whole trace.
fn long_trace(requests: Size) -> Text {
  "unit ns\nsent,finished\n# padding\n" + "1000000,2000000\n".repeat(requests)
}

test "a disk error at any point of a trace gives an error that names it, and no figures"
    with scenarios {
  with_tool(() => {
    write_file("long", long_trace(2000))
    whole = run_command("paced long")
    expect whole.stdout.contains("2,009 requests sent")

    // Each run lets one more call through, until a run ends before its fault.
    var results = List<CommandResult>()
    loop {
      main_host().edit_disk(disk => { disk.failing_calls = [results.size] })
      result = run_command("paced long")
      if main_host().edit_disk(disk => not disk.failing_calls.is_empty()) {
        expect result == whole
        break
      }

      results.push(result)
    }

    // Both files are looked up, and then both are read.
    results.dedup()
    expect results == ["paced", "long", "paced", "long"].map(
      name => refusal(2, "{name}: the system reported an error")
    )
  })
}

// Changes the file `long` at each of a run's file operations in turn, and lists how the runs ended,
// with equal neighbors as one.
fn results_if_changed(before: Text, after: Text) -> List<CommandResult> {
  var results = List<CommandResult>()
  loop {
    write_file("long", before)
    (result, change) = sim.pause_at_file_operation(
      results.size + 1,
      1m,
      () => run_command("long"),
      _ => write_file("long", after),
    )

    results.push(result)
    if change is none { break }
  }

  results.dedup()
  results
}

fn changed() -> CommandResult { refusal(2, "long: it has changed since it was read") }

fn result_of(trace: Text) -> CommandResult {
  write_file("long", trace)
  run_command("long")
}

test "a trace that's cut short while it's being read is refused" with scenarios {
  (whole, short) = (long_trace(2000), long_trace(1000))
  with_tool(() => {
    // The cut came before the file was opened, just before its reads, among them, just after them,
    // or after it was checked for changes.
    expect results_if_changed(whole, short)
      == [result_of(short), changed(), refusal(2, "long: it's busy"), changed(), result_of(whole)]
  })
}

test "a trace that grows or is overwritten is reported as it was, as it is, or not at all"
    with scenarios {
  before = long_trace(2000)
  after = each(
    before + "1000000,9000000\n",
    before.replace("2000000", "9000000"),
    long_trace(3000).replace("2000000", "9000000"),
  )

  with_tool(() => {
    expect results_if_changed(before, after) == [result_of(after), changed(), result_of(before)]
  })
}

test "a trace that's overwritten while it's being read isn't mixed with the new one"
    with scenarios {
  with_tool(() => {
    write_file("long", long_trace(20_000))
    (result, _) = sim.pause_at_file_operation(
      8,  // This is one of its reads.
      1m,
      () => run_command("-p 1 -p 99 long"),
      _ => write_file("long", long_trace(20_000).replace("2000000", "9000000")),
    )

    expect result == changed()
  })
}

test "a bad line far into a trace gives its number, and no figures" with scenarios {
  with_tool(() => {
    write_file("long", long_trace(2000) + each("1000\n", "1000\n1,2\n"))
    expect run_command("paced long")
      == refusal(1, "long:2004: expected a request, with one value for each column")
  })
}

test "a last line that was cut off isn't read as a faster request" with scenarios {
  with_tool(() => {
    // The last request finished at 1.950, so it took 950 ms and not 0.
    write_file("cut", "unit s\nsent,finished\n0.0,0.002\n1.0,1.")
    expect run_command("cut") == cut_off("cut", line_number: 4)
  })
}

test "a trace that's cut off anywhere inside a line gives that line's number, and no figures" (
  run: model.Run,
  choice: Size,
  is_windows: Bool,
) with scenarios {
  ending = if is_windows { "\r\n" } else { "\n" }
  lines = "# A worker\n{run.trace_text(run.workers[0])}".lines().map(line => "{line}{ending}")
  index = choice % lines.size
  with_tool(() => {
    for kept in 1..lines[index].size {
      write_file("cut", lines[..index].join("") + lines[index].first_bytes(kept))
      expect run_command("paced cut") == cut_off("cut", line_number: index + 1)
    }
  })
}

test "a file can't be pooled twice, but two workers may have equal traces" with scenarios {
  with_tool(() => {
    expect run_command("paced unpaced ./paced")
      == refusal(2, "./paced: this file was already given, as paced")
    write_file("twin", paced)
    expect run_command("paced twin").stdout.contains("18 requests sent")
  })
}

// The file `f1` has one request, `f2` has two, and so on. So a section's count says which it was.
type FileNumber = Int where 1 <= it <= 3

fn path_of(number: FileNumber) -> Path {
  match number {
    1 => "f1"
    2 => "f2"
    3 => "f3"
  }
}

// The file that a name leads to, if any, before and after a change.
data Link { before: FileNumber?, after: FileNumber?, is_hard: Bool }
type LinkIndex = Int where 0 <= it <= 2
type LinkIndexes = List<LinkIndex> where 2 <= it.size <= 4

fn set_links(links: [Link], target: fn(Link) -> FileNumber?) {
  main_host().run_function(() => {
    for index, link in links {
      io.remove("link{index}")
      number = target(link) else continue
      if link.is_hard {
        file_details.make_hard_link(path_of(number), "link{index}")
      } else {
        file_details.make_symlink(path_of(number), "link{index}")
      }
    }
  })
}

test "no file is counted twice, whenever and however its names change" (
  links: [Link; 3],
  given: LinkIndexes,
) with scenarios {
  arguments = given.map(index => "link{index}").join(" ")
  with_tool(() => {
    for number in 1..=3 { write_file("f{number}", long_trace(number)) }
    var operation = 1
    loop {
      set_links(links, link => link.before)
      (result, change) = sim.pause_at_file_operation(
        operation,
        1m,
        () => run_command(arguments),
        _ => set_links(links, link => link.after),
      )

      if result.exit_code == 0 {
        counts =
          result.stdout.lines().filter(line => line.ends_with(" sent."))[1..].map(line => "{line}")
        expect counts.size == given.size and Set.of(counts).size == given.size
      } else {
        expect result.exit_code == 2 and result.stdout == ""
        expect has_bad_name(given.map(index => links[index]))
      }

      if change is none { break }
      operation += 1
    }
  })
}

// Whether a name is ever missing, or leads to a file that another does, at any time.
fn has_bad_name(links: [Link]) -> Bool {
  links.any(link => link.before is none or link.after is none) or [1, 2, 3].any(number => {
    links.count(link => link.before == number or link.after == number) > 1
  })
}

test "two files are the same only if both their disk and their inode are" (stat: io.Stat) {
  first = io.Stat { ..stat, device: 1, inode: 1 }
  second = io.Stat { ..stat, device: each(1, 2), inode: each(1, 2) }
  expect (identity_of(first) == identity_of(second)) == first.is_same_file(second)
}

test "a trace saved on Windows is read" with scenarios {
  with_tool(() => {
    write_file("windows", "\u{feff}unit ms\r\nsent,finished\r\n1,3\r\n")
    expect run_command("windows").stdout.contains("max            2.000\n")
  })
}

fn cr_in_comment(name: Str, line_number: Int) -> CommandResult {
  refusal(1, "{name}:{line_number}: the comment has text after a CR, but only an LF ends a line")
}

test "a CR in a comment doesn't hide a request or a schedule" with scenarios {
  with_tool(() => {
    write_file("cr.trace", "unit ms\nsent,finished\n0,1\n# stall\r1,901\n901,902\n")
    expect run_command("cr.trace") == cr_in_comment("cr.trace", line_number: 4)

    write_file(
      "cr.trace",
      "unit ms\r\n  # paced\r\rschedule start=0 interval=10 count=3\r\n"
        + "slot,sent,finished\n0,0,10\n1,500,510\n2,900,910\n",
    )
    expect run_command("--limit 100=20ms cr.trace") == cr_in_comment("cr.trace", line_number: 2)
  })
}

test "CRs with only white space after them are allowed, even in a comment" with scenarios {
  with_tool(() => {
    write_file(
      "w.trace",
      "unit ms\r\r\n# warm\r \r\nsent,finished\r\r\n0,1\r\r\n# stall\r\r\n1,901\r\r\n",
    )
    expect run_command("-p 50 -p 100 w.trace") == printed("""
      Trace w.trace
        2 requests sent.
        Not corrected: no schedule was declared, so latencies stay as measured.

        percentile  raw (ms)
        p50            1.000
        max          900.000

      """)
  })
}

test "at least one trace is needed" with scenarios {
  with_tool(() => {
    expect run_command("").exit_code == 2
    expect run_command("--help").stdout.contains("usage")
  })
}

test "a reader that goes away ends the tool with 141" with scenarios {
  with_tool(() => {
    process = start_command("paced")
    process.close_output()
    expect process.wait_for_exit(1m) == 141
  })
}

test "every line of the report matches a simple model" (drawn: model.Run) with scenarios {
  run = each(drawn, model.Run { ..drawn, from: none, length: none, window: none })
  with_tool(() => {
    for index, worker in run.workers { write_file("w{index}", run.trace_text(worker)) }
    if run.has_too_many_rows() {
      expect_option_refused(run.arguments(), "--every")
      return
    }

    result = run_command(run.arguments())
    expect result.exit_code == 0 and result.stderr == ""
    expect result.stdout.lines().map(line => line.words().list().join(" ")) == run.report()
  })
}

test "a range leaves out a warm-up, and says what it left out" with scenarios {
  with_tool(() => {
    write_file(
      "a.trace",
      """
        unit ms
        schedule start=1000 interval=10 count=5
        slot,sent,finished
        0,1000,1025
        2,1025,1027
        3,1030,1033
        4,1039,1040

        """,
    )
    expect run_command("--from 0.02s -p 50 -p 100 a.trace") == printed("""
      Range: from 0.02s to the end

      Trace a.trace
        3 requests sent, 0 scheduled but never sent.
        Corrected: latencies run from when each request was due.
        Sent early, and so measured from the send: 1 request.
        Outside the range: 1 request sent, 1 scheduled but never sent.

        percentile  raw (ms)  corrected (ms)
        p50            2.000           3.000
        max            3.000           7.000

      """)
  })
}

fn expect_option_refused(arguments: Str, option: Str) {
  result = run_command(arguments)
  expect result.exit_code == 2 and result.stdout == ""
  expect result.stderr.lines()[0].contains(option)
}

test "a bad time is refused by its option's name" with scenarios {
  option = each("--from", "--to", "--every")
  time = each("", "10", "1m", "-1s", "0.5ns", "9223372036854775808ns")
  with_tool(() => expect_option_refused("{option}={time} paced", option))
}

test "a range has to end after it starts" with scenarios {
  range = each("--from 1s --to 1000ms", "--to 1s --from 2s", "--to 0s")
  with_tool(() => expect_option_refused("{range} paced", "--to"))
}

test "a bad line is refused even if it's outside the range" with scenarios {
  with_tool(() => {
    write_file("bad", "unit ms\nsent,finished\n0,1\n5,4\n")
    expect run_command("--to 1ms bad")
      == refusal(1, "bad:4: the request finished before it was sent")
  })
}

const stalled = """
  unit ms
  schedule start=0 interval=10 count=4
  slot,sent,finished
  0,0,32.5
  1,32.5,34
  3,34,36

  """

test "a timeline follows the traces, and precedes the legend" with scenarios {
  with_tool(() => {
    write_file("a.trace", stalled)
    expect run_command("--every 20ms -p 50 -p 100 a.trace") == printed("""
      Trace a.trace
        3 requests sent, 1 scheduled but never sent.
        Corrected: latencies run from when each request was due.

        percentile  raw (ms)  corrected (ms)  with unsent (ms)
        p50            2.000          24.000            24.000
        max           32.500          32.500             never

      Timeline, every 20ms
        Corrected: latencies run from when each request was due.
        Never-sent requests count as never finishing.

        from (ms)  sent  never sent  p50 (ms)  max (ms)
        0             2           0    24.000    32.500
        20            1           1     6.000     never

      A request that was never sent has no latency, so "raw" and "corrected" leave it out, and may
      look too good. "with unsent" is "corrected" with each one counted as never finishing.

      """)
  })
}

test "a timeline pools the traces, and its last window stops where the range does" with scenarios {
  with_tool(() => {
    write_file(
      "a.trace",
      """
        unit ms
        schedule start=100 interval=10 count=6
        slot,sent,finished
        0,100,101
        1,109,150
        2,150,152
        4,152,153

        """,
    )
    write_file(
      "b.trace",
      """
        unit us
        sent,finished
        5010000,5014000
        5000000,5001000
        5035000,5036000
        5034000,5094000

        """,
    )
    expect run_command("--from 10ms --to 35ms --every 20ms -p 50 -p 100 a.trace b.trace")
      == printed("""
        Range: from 10ms to 35ms

        All 2 traces, pooled
          4 requests sent, 1 scheduled but never sent.
          Partly corrected: no schedule was declared for 2 requests in 1 trace, pooled as measured.
          Sent early, and so measured from the send: 1 request.
          Outside the range: 4 requests sent, 1 scheduled but never sent.

          percentile  raw (ms)  corrected (ms)  with unsent (ms)
          p50            4.000          32.000            41.000
          max           60.000          60.000             never

        Trace a.trace
          2 requests sent, 1 scheduled but never sent.
          Corrected: latencies run from when each request was due.
          Sent early, and so measured from the send: 1 request.
          Outside the range: 2 requests sent, 1 scheduled but never sent.

          percentile  raw (ms)  corrected (ms)  with unsent (ms)
          p50            2.000          32.000            41.000
          max           41.000          41.000             never

        Trace b.trace
          2 requests sent.
          Not corrected: no schedule was declared, so latencies stay as measured.
          Outside the range: 2 requests sent.

          percentile  raw (ms)
          p50            4.000
          max           60.000

        Timeline, every 20ms
          Partly corrected: no schedule was declared for 2 requests in 1 trace, pooled as measured.
          Never-sent requests count as never finishing.

          from (ms)  sent  never sent  p50 (ms)  max (ms)
          10            3           0    32.000    41.000
          30            1           1    60.000     never

        A request that was never sent has no latency, so "raw" and "corrected" leave it out, and may
        look too good. "with unsent" is "corrected" with each one counted as never finishing.

        """)
  })
}

test "a timeline has exact starts, empty windows, and no never-sent column without a schedule"
    with scenarios {
  with_tool(() => {
    write_file("b.trace", "unit s\nsent,finished\n7,7.25\n9.001,9.5\n7.5,9\n17,18\n")
    expect run_command("--to 10s --every 1000.50ms -u s -p 100 -p 50 b.trace") == printed("""
      Range: from the start to 10s

      Trace b.trace
        3 requests sent.
        Not corrected: no schedule was declared, so latencies stay as measured.
        Outside the range: 1 request sent.

        percentile  raw (s)
        max           1.500
        p50           0.499

      Timeline, every 1000.50ms
        Not corrected: no schedule was declared, so latencies stay as measured.

        from (ms)  sent  max (s)  p50 (s)
        0             2    1.500    0.250
        1,000.5       0        -        -
        2,001         1    0.499    0.499

      """)
  })
}

test "a huge schedule is split at its rounded due times" with scenarios {
  with_tool(() => {
    write_file(
      "a.trace",
      """
        unit s
        schedule start=0 rate=3 count=9000000000000000000
        slot,sent,finished
        0,0,0.1
        1,0.4,0.5
        2,0.7,0.8

        """,
    )
    expect run_command("--from 333333333ns --to 2s --every 1s -u ns -p 50 a.trace") == printed("""
      Range: from 333333333ns to 2s

      Trace a.trace
        2 requests sent, 3 scheduled but never sent.
        Corrected: latencies run from when each request was due.
        Outside the range: 1 request sent, 8,999,999,999,999,999,994 scheduled but never sent.

        percentile     raw (ns)  corrected (ns)  with unsent (ns)
        p50         100,000,000     133,333,334             never

      Timeline, every 1s
        Corrected: latencies run from when each request was due.
        Never-sent requests count as never finishing.

        from (s)     sent  never sent     p50 (ns)
        0.333333333     2           1  166,666,667
        1.333333333     0           2        never

      A request that was never sent has no latency, so "raw" and "corrected" leave it out, and may
      look too good. "with unsent" is "corrected" with each one counted as never finishing.

      """)
  })
}

test "an empty range keeps its sections, and the timeline's column names" with scenarios {
  with_tool(() => {
    write_file("a.trace", stalled)
    expect run_command("--from 1s --every 1s -p 99 a.trace") == printed("""
      Range: from 1s to the end

      Trace a.trace
        0 requests sent, 0 scheduled but never sent.
        Corrected: latencies run from when each request was due.
        Outside the range: 3 requests sent, 1 scheduled but never sent.

        percentile  raw (ms)  corrected (ms)
        p99                -               -

      Timeline, every 1s
        Corrected: latencies run from when each request was due.

        from (s)  sent  never sent  p99 (ms)

      """)
  })
}

test "a window of 0, or one that makes too many rows, is refused" with scenarios {
  with_tool(() => {
    write_file("a.trace", stalled)
    expect_option_refused("--every 0s a.trace", "--every")
    expect_option_refused("--every 3us a.trace", "--every")
  })
}

test "too many rows don't hide a later trace that's invalid" with scenarios {
  with_tool(() => {
    write_file("empty", "")
    expect run_command("--every 1ns paced empty")
      == refusal(1, "empty: the trace ends before its column names")
  })
}

// The words of each line that a successful run prints.
fn printed_words(arguments: Str) -> List<List<Text>> {
  result = run_command(arguments)
  expect result.exit_code == 0
  result.stdout.lines().map(line => line.words().map(word => "{word}"))
}

test "each row of a timeline is what I get by asking for just its part" with scenarios {
  with_tool(() => {
    lines = printed_words("--from 1ms --to 91ms --every 13ms -p 50 paced unpaced")
    headings = lines.find_where(line => line is ["from", ..]) else panic("there's a timeline")
    for index in 0..7 {
      from = 1 + index * 13
      alone = printed_words("--from {from}ms --to {min(from + 13, 91)}ms -p 50 paced unpaced")
      (counts, p50) = (alone[3], alone[8])
      expect lines[headings + 1 + index] == ["{from}", counts[0], counts[3], p50[p50.size - 1]]
    }
  })
}

fn with_limit_traces(scene: fn()) {
  with_tool(() => {
    write_file("a.trace", stalled.replace("3,34,36\n", "2,34,36\n3,36,37\n"))
    write_file(
      "b.trace",
      "unit us\nsent,finished\n5000000,5001000\n5001000,5003000\n5003000,5006000\n5006000,5010000\n",
    )
    scene()
  })
}

fn failed(stdout: Str) -> CommandResult { CommandResult { exit_code: 4, stdout } }

test "limits take the report's place, and one that fails gives exit code 4" with scenarios {
  with_limit_traces(() => {
    expect run_command("--limit 50=20ms --limit 100=0.03s a.trace") == failed("""
      PASS p50 16.000 ms, limit 20ms (corrected)
      FAIL max 32.500 ms, limit 0.03s (corrected)

      """)
  })
}

test "limits are on all the traces pooled, and pass at exactly their time" with scenarios {
  with_limit_traces(() => {
    expect run_command("--limit 75.0=16ms --limit 50=4000us -u us a.trace b.trace") == printed("""
      PASS p75 16,000.000 us, limit 16ms (partly corrected)
      PASS p50 4,000.000 us, limit 4000us (partly corrected)

      """)
  })
}

test "a limit is compared to the nanosecond, and not with the figure that's shown" with scenarios {
  with_tool(() => {
    write_file("c.trace", "unit ns\nsent,finished\n0,1000001\n")
    expect run_command("-u s --limit 99.9=1ms --limit 99.9=1000001ns c.trace") == failed("""
      FAIL p99.9 0.002 s, limit 1ms (not corrected)
      PASS p99.9 0.002 s, limit 1000001ns (not corrected)

      """)
  })
}

test "a limit covers just the range, and fails if that's empty" with scenarios {
  with_limit_traces(() => {
    expect run_command("--from 20ms --to 40ms -u ns --limit 100=20.0ms a.trace")
      == printed("PASS max 16,000,000 ns, limit 20.0ms (corrected)\n")
    expect run_command("--from 1s --limit 99=250ms a.trace") == CommandResult {
      ..failed("FAIL p99 -, limit 250ms (corrected)\n"),
      stderr: "latency-corrector: a.trace: no requests in the range.\n",
    }
  })
}

test "a bad limit, or one with -p or --every, is refused by name" with scenarios {
  options = each(
    "--limit 99=250",
    "--limit 99",
    "--limit=",
    "--limit 50=1s --limit 0=1s",
    "--limit 99=250ms --every 20ms",
    "--limit 99=250ms -p 99",
    "--percentile 50 --limit 99=250ms",
  )
  with_limit_traces(() => expect_option_refused("{options} a.trace", "--limit"))
}

test "a second range doesn't replace the first" with scenarios {
  with_limit_traces(() => {
    expect_option_refused("--to 40ms --limit 100=20ms --to 10ms --limit 50=40ms a.trace", "--to")
    expect_option_refused("--from 10ms --from 10ms a.trace", "--from")
  })
}

test "an option that takes one value is refused if it's repeated, in any spelling" with scenarios {
  (name, spellings) = each(
    ("--from", ["--from 10ms", "--from=10ms", "--from=0.02s"]),
    ("--to", ["--to 10ms", "--to=10ms", "--to=0.02s"]),
    ("--every", ["--every 10ms", "--every=10ms", "--every=0.02s"]),
    ("-u", ["-u ms", "-uus", "--unit ms"]),
  )
  (first, second) = (each(spellings), each(spellings))
  between = each("", "--limit 50=1s")
  with_limit_traces(() => expect_option_refused("{first} a.trace {between} {second}", name))
}

test "a limit's percentile is read as -p reads it" with scenarios {
  percent = each("1e1", "+5", ".5", "5.", "1.00000000", "100.0", "1.0000001", "1e3", "0", "-5", "")
  with_tool(() => {
    report = run_command("--percentile={percent} unpaced")
    verdict = run_command("--limit={percent}=1s unpaced")
    expect verdict.exit_code == report.exit_code
    expect verdict.stdout.words().get(1) == report.stdout.lines().last()?.words().first()
  })
}

test "an error comes before a limit that fails" with scenarios {
  with_limit_traces(() => {
    write_file("bad.trace", "unit ms\nsent,finished\n0,1\n5,4\n")
    expect run_command("--limit 50=1ms a.trace bad.trace")
      == refusal(1, "bad.trace:4: the request finished before it was sent")
    expect run_command("--limit 50=1ms a.trace missing")
      == refusal(2, "missing: no such file or folder")

    process = start_command("--limit 50=1ms a.trace")
    process.close_output()
    expect process.wait_for_exit(1m) == 141
  })
}

test "never-sent requests are reported even if every limit passes" with scenarios {
  with_tool(() => {
    write_file("a.trace", stalled)
    expect run_command("--limit 50=1s a.trace") == CommandResult {
      stdout: "PASS p50 24.000 ms, limit 1s (corrected)\n",
      stderr: "latency-corrector: 3 requests sent, 1 scheduled but never sent.\n",
    }
  })
}

test "a verdict says if requests were sent early, as a schedule on the wrong clock makes them"
    with scenarios {
  with_tool(() => {
    write_file(
      "clock.trace",
      """
        unit ms
        schedule start=1800000000000 interval=10 count=3
        slot,sent,finished
        0,0,10
        1,500,510
        2,900,910

        """,
    )
    expect run_command("--limit 100=20ms clock.trace") == CommandResult {
      stdout: "PASS max 10.000 ms, limit 20ms (corrected)\n",
      stderr: "latency-corrector: Sent early, and so measured from the send: 3 requests.\n",
    }
  })
}

test "a verdict names a trace that has no requests" with scenarios {
  with_tool(() => {
    write_file("fast.trace", "unit ms\nsent,finished\n0,1\n1,2\n")
    write_file("idle.trace", "unit ms\nsent,finished\n")
    expect run_command("--limit 99=10ms fast.trace idle.trace") == CommandResult {
      stdout: "PASS p99 1.000 ms, limit 10ms (not corrected)\n",
      stderr: "latency-corrector: idle.trace: no requests in the range.\n",
    }
  })
}

test "a verdict names a trace whose requests are all outside the range" with scenarios {
  with_tool(() => {
    write_file("a.trace", "unit s\nsent,finished\n0,0.01\n10,10.01\n20,20.01\n30,30.01\n")
    write_file("late.trace", "unit s\nsent,finished\n20,25\n25,30\n")
    expect run_command("--from 10s --limit 100=1s --limit 50=5ms a.trace late.trace")
      == CommandResult {
        exit_code: 4,
        stdout: "PASS max 10.000 ms, limit 1s (not corrected)\n"
          + "FAIL p50 10.000 ms, limit 5ms (not corrected)\n",
        stderr: "latency-corrector: late.trace: no requests in the range.\n",
      }
  })
}

test "a trace with no requests is named as in the report, even if it's the only one"
    with scenarios {
  with_tool(() => {
    write_file("idle\u{1b}", "unit ms\nsent,finished\n")
    expect run_command("./idle\u{1b}").stdout.starts_with("Trace ./idle\u{fffd}\n")
    expect run_command("--limit 99=10ms ./idle\u{1b}") == CommandResult {
      exit_code: 4,
      stdout: "FAIL p99 -, limit 10ms (not corrected)\n",
      stderr: "latency-corrector: ./idle\u{fffd}: no requests in the range.\n",
    }
  })
}

test "every verdict, note and exit code matches a simple model" (
  drawn: model.Run,
  limits: model.Limits,
) with scenarios {
  ranged = model.Run { ..drawn, percents: [], window: none }
  run = each(ranged, model.Run { ..ranged, from: none, length: none })
  options = limits.map(limit => run.limit_option(limit)).join(" ")
  with_tool(() => {
    for index, worker in run.workers { write_file("w{index}", run.trace_text(worker)) }
    expect run_command("{options} {run.arguments()}") == CommandResult {
      exit_code: if limits.all(limit => run.meets(limit)) { 0 } else { 4 },
      stdout: limits.map(limit => run.verdict(limit)).join(""),
      stderr: run.verdict_notes().map(note => "latency-corrector: {note}\n").join(""),
    }
  })
}
