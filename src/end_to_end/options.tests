// Which command lines are refused.
import server/scenarios { run_command, write_file }
import ../main { expect_option_refused, stalled, with_tool }

test "at least one trace is needed" with scenarios {
  with_tool(() => {
    expect run_command("").exit_code == 2
    expect run_command("--help").stdout.contains("usage")
  })
}

test "a percentile or a unit that makes no sense is refused" with scenarios {
  option = each("-p 0", "-p 100.5", "-p -1", "-p 99.9999999", "-p high", "-u hours")
  with_tool(() => {
    result = run_command("{option} paced")
    expect result.exit_code == 2 and result.stdout == ""
  })
}

test "a bad time is refused by its option's name" with scenarios {
  option = each("--from", "--to", "--every")
  time = each("", "10", "1m", "-1s", "0.5ns", "9223372036854775808ns")
  with_tool(() => expect_option_refused("{option}={time} paced", option))
}

test "a range has to end after it starts" with scenarios {
  range = each("--from 1s --to 1000ms", "--to 1s --from 2s", "--to 0s")
  with_tool(() => expect_option_refused("{range} paced", "--to"))
}

test "a window of 0, or one that makes too many rows, is refused" with scenarios {
  with_tool(() => {
    write_file("a.trace", stalled)
    expect_option_refused("--every 0s a.trace", "--every")
    expect_option_refused("--every 3us a.trace", "--every")
  })
}

test "a bad limit, or one with -p or --every, is refused by name" with scenarios {
  options = each(
    "--limit 99=250",
    "--limit 99",
    "--limit=",
    "--limit 50=1s --limit 0=1s",
    "--limit 99=250ms --every 20ms",
    "--limit 99=250ms -p 99",
    "--percentile 50 --limit 99=250ms",
  )
  with_tool(() => expect_option_refused("{options} paced", "--limit"))
}

test "a limit's percentile is read as -p reads it" with scenarios {
  percent = each("1e1", "+5", ".5", "5.", "1.00000000", "100.0", "1.0000001", "1e3", "0", "-5", "")
  with_tool(() => {
    report = run_command("--percentile={percent} unpaced")
    verdict = run_command("--limit={percent}=1s unpaced")
    expect verdict.exit_code == report.exit_code
    expect verdict.stdout.words().get(1) == report.stdout.lines().last()?.words().first()
  })
}

test "a second range doesn't replace the first" with scenarios {
  with_tool(() => {
    expect_option_refused("--to 40ms --limit 100=20ms --to 10ms --limit 50=40ms paced", "--to")
    expect_option_refused("--from 10ms --from 10ms paced", "--from")
  })
}

test "an option that takes one value is refused if it's repeated, in any spelling" with scenarios {
  (name, spellings) = each(
    ("--from", ["--from 10ms", "--from=10ms", "--from=0.02s"]),
    ("--to", ["--to 10ms", "--to=10ms", "--to=0.02s"]),
    ("--every", ["--every 10ms", "--every=10ms", "--every=0.02s"]),
    ("-u", ["-u ms", "-uus", "--unit ms"]),
  )
  (first, second) = (each(spellings), each(spellings))
  between = each("", "--limit 50=1s")
  with_tool(() => expect_option_refused("{first} paced {between} {second}", name))
}
