// Files that fail or change while they're being read.
import sim
import server/scenarios { CommandResult, main_host, run_command, write_file }
import ../main { long_trace, refusal, with_tool }

fn changed() -> CommandResult { refusal(2, "long: it has changed since it was read") }

fn result_of(trace: Text) -> CommandResult {
  write_file("long", trace)
  run_command("long")
}

// Changes the file `long` at each of a run's file operations in turn, and lists how the runs ended,
// with equal neighbors as one.
fn results_if_changed(before: Text, after: Text) -> List<CommandResult> {
  var results = List<CommandResult>()
  loop {
    write_file("long", before)
    (result, change) = sim.pause_at_file_operation(
      results.size + 1,
      1m,
      () => run_command("long"),
      _ => write_file("long", after),
    )

    results.push(result)
    if change is none { break }
  }

  results.dedup()
  results
}

test "a disk error at any point of a trace gives an error that names it, and no figures"
    with scenarios {
  with_tool(() => {
    write_file("long", long_trace(2000))
    whole = run_command("paced long")
    expect whole.stdout.contains("2,009 requests sent")

    // Each run lets one more call through, until a run ends before its fault.
    var results = List<CommandResult>()
    loop {
      main_host().edit_disk(disk => { disk.failing_calls = [results.size] })
      result = run_command("paced long")
      if main_host().edit_disk(disk => not disk.failing_calls.is_empty()) {
        expect result == whole
        break
      }

      results.push(result)
    }

    // Both files are looked up, and then both are read.
    results.dedup()
    expect results == ["paced", "long", "paced", "long"].map(
      name => refusal(2, "{name}: the system reported an error")
    )
  })
}

test "a trace that's cut short while it's being read is refused" with scenarios {
  (whole, short) = (long_trace(2000), long_trace(1000))
  with_tool(() => {
    // The cut came before the file was opened, just before its reads, among them, just after them,
    // or after it was checked for changes.
    expect results_if_changed(whole, short)
      == [result_of(short), changed(), refusal(2, "long: it's busy"), changed(), result_of(whole)]
  })
}

test "a trace that grows or is overwritten is reported as it was, as it is, or not at all"
    with scenarios {
  before = long_trace(2000)
  after = each(
    before + "1000000,9000000\n",
    before.replace("2000000", "9000000"),
    long_trace(3000).replace("2000000", "9000000"),
  )

  with_tool(() => {
    expect results_if_changed(before, after) == [result_of(after), changed(), result_of(before)]
  })
}

test "a trace that's overwritten while it's being read isn't mixed with the new one"
    with scenarios {
  with_tool(() => {
    write_file("long", long_trace(20_000))
    (result, _) = sim.pause_at_file_operation(
      8,  // This is one of its reads.
      1m,
      () => run_command("-p 1 -p 99 long"),
      _ => write_file("long", long_trace(20_000).replace("2000000", "9000000")),
    )

    expect result == changed()
  })
}
