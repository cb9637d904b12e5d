// The command: reads each trace that it's given, and prints one report.
import cli
import io
import system
import ./parser { Parser, Problem }
import ./percentiles { Percent }
import ./report { Report }
import ./trace { Trace }
import ./units { Unit }

const default_percents: List<Percent> = [50, 90, 99, 99.9, 100]

// Prints latency percentiles from load test traces, one for each worker. Traces that declare a
// schedule are corrected for coordinated omission.
data Options {
  traces: TraceFiles,
  percents: List<Percent>,  // a percentile to print, in place of 50, 90, 99, 99.9 and 100
  unit: Unit = :ms,         // the unit of the report
}

type TraceFiles = List<cli.File> where it.size > 0

Options is cli.Cli {
  traces as "TRACE", percents as "-p --percentile PERCENT", unit as "-u --unit"
}

// The ways that a run can fail. Each one holds the message for the user.
type Failure = invalid_trace(Text) | repeated_trace(Text) | read_failed(Text) | write_failed(Text)

fn read_trace(file: cli.File) -> Trace {
  var parser = Parser(), line_number = 0
  io.reader(file.path()).each_line(line => {
    line_number += 1
    parser.add_line(line)
  }) catch error {
    fail match error {
      Problem(problem) => Failure.invalid_trace("{file.text()}:{line_number}: {problem.message}")
      io.Error(reason) => Failure.read_failed(reason.unquoted())
    }
  }

  parser.finish() catch problem {
    fail Failure.invalid_trace("{file.text()}: {problem.message}")
  }
}

// A file that's named twice, as by overlapping wildcards, would count double in the pool.
fn refuse_repeats(files: [cli.File]) {
  var names = Map<(Int, Int), Text>()
  for file in files {
    found = io.stat(file.path()) catch error { fail Failure.read_failed(error.unquoted()) }
    stat = found else continue  // Reading it will report that it's missing.
    identity = (stat.device, stat.inode)
    if names.get(identity) is some(earlier) {
      fail Failure.repeated_trace("{file.text()}: this file was already given, as {earlier}")
    }

    names[identity] = file.text()
  }
}

fn run(options: Options) {
  refuse_repeats(options.traces)
  var report = Report(if options.percents.is_empty() { default_percents } else { options.percents })
  for file in options.traces { report.add(file.text(), read_trace(file)) }
  io.with_stdout(print => print(report.render(options.unit))) catch error {
    fail Failure.write_failed("the output is incomplete: {error.text()}")
  }
}

fn report_error(exit_code: u8, message: Str) -> u8 {
  io.report(exit_code, "latency-corrector: {system.unquoted_line(message)}")
}

fn main() -> u8 {
  options = cli.read<Options>("latency-corrector") catch error { return cli.report(error) }
  run(options) catch failure {
    return match failure {
      :invalid_trace(message) => report_error(1, message)
      :repeated_trace(message) | :read_failed(message) => report_error(2, message)
      :write_failed(message) => report_error(3, message)
    }
  }

  0
}
