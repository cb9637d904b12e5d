// The command: reads each trace that it's given, and prints one report, or a verdict on each limit.
import cli
import io
import system
import unix { Stderr }
import ./limit { Limit }
import ./percentiles { Percent }
import ./report { render_report }
import ./seen_files { RepeatedFile }
import ./selection { Selection, WindowLength, is_in_order }
import ./timeline { max_rows }
import ./trace_files { InvalidTrace, read_load_test }
import ./units { TypedTime, Unit }
import ./verdicts { judge, meets }

const default_percents: List<Percent> = [50, 90, 99, 99.9, 100]

// Prints latency percentiles from load test traces, one for each worker. Traces that declare a
// schedule are corrected for coordinated omission.
data Options {
  traces: TraceFiles,
  percents: List<Percent>,       // a percentile to print, in place of 50, 90, 99, 99.9 and 100
  unit: Unit = :ms,              // the unit of the report
  from: TypedTime?,              // report on the run from this time on, such as 10s or 2.5ms
  to: TypedTime?,                // report on the run up to, but not including, this time
  window_length: WindowLength?,  // add a timeline, with windows of this length
  limits: List<Limit>,           // print PASS or FAIL in place of the report, as for 99=250ms
}
  where is_in_order(from, to), "--to must be above --from, which defaults to 0",
    limits.is_empty() or (percents.is_empty() and window_length is none),
    "--limit can't be given with -p or --every"

type TraceFiles = List<cli.File> where it.size > 0

Options is cli.Cli {
  traces as "TRACE",
  percents as "-p --percentile PERCENT",
  unit as "-u --unit",
  from as "--from TIME",
  to as "--to TIME",
  window_length as "--every TIME",
  limits as "--limit PERCENT=TIME"
}

data TooManyRows {}
data OutputLost { reason: Text }

fn Options.chosen_percents(self) -> List<Percent> {
  if not @limits.is_empty() { return @limits.map(limit => limit.percent) }
  if @percents.is_empty() { default_percents } else { @percents }
}

fn Options.selection(self) -> Selection {
  Selection { from: @from, to: @to, window_length: @window_length }
}

// Returns whether the run met every limit, which it does if there are none.
fn run(options: Options) -> Bool {
  // Nothing is printed until every trace has been read.
  claim before io.with_stdout(_) { read_load_test returned _ }
  claim never uses Stdout except [io.with_stdout]
  claim read_load_test.calls.size <= 1

  // What's printed is the report or the verdicts on the files that were named, and nothing else.
  claim if succeeds {
    any read_load_test(files, percents, selection) returned load_test {
      identical(files, options.traces)
        and percents == options.chosen_percents()
        and selection == options.selection()
        and if options.limits.is_empty() {
          io.printed() == render_report(load_test, options.unit)
        } else {
          io.printed() == judge(load_test, options.limits).render(options.unit)
        }
    }
  }

  claim if succeeds {
    last read_load_test returned load_test
      and result == every limit in options.limits {
        meets(load_test.traces, options.selection().range(), limit)
      }
  }

  // Verdicts never go without their notes.
  claim if succeeds and not options.limits.is_empty() {
    last read_load_test returned load_test
      and every note in judge(load_test, options.limits).notes() { print_note(note) returned _ }
  }

  load_test = read_load_test(options.traces, options.chosen_percents(), options.selection())
  if load_test.has_too_many_rows() { fail TooManyRows {} }

  if options.limits.is_empty() {
    print_figures(render_report(load_test, options.unit))
    return true
  }

  judgment = judge(load_test, options.limits)
  print_figures(judgment.render(options.unit))
  for note in judgment.notes() { print_note(note) }
  judgment.passes()
}

fn print_figures(text: Str) {
  io.with_stdout(print => print(text)) catch error { fail OutputLost { reason: "{error.text()}" } }
}

// Notes go to standard error, so that a script can count on one line of output for each limit.
fn print_note(note: Str) {
  claim if succeeds {
    Stderr.write(bytes: "latency-corrector: {note}\n".bytes) returned :done
  }

  if Stderr.write("latency-corrector: {note}\n") is :failed(_) {
    fail OutputLost { reason: "a note couldn't be written" }
  }
}

fn report_error(exit_code: u8, message: Str) -> u8 {
  io.report(exit_code, "latency-corrector: {system.unquoted_line(message)}")
}

fn main() -> u8 {
  // Only `run` prints figures. It gets the command line's options, and is called at most once.
  claim before run(given) {
    last cli.read<Options> returned parsed and identical(given, parsed)
  }

  claim run.calls.size <= 1
  claim never uses Stdout except [run, cli.read, cli.report]
  claim never uses files except [files.read]

  // Exit code 0 means that the figures were printed and every limit was met, unless the command
  // line asked for help. An error comes before a limit that wasn't met.
  claim if run failed _ { result != 0 and result != 4 }
  claim if run returned true { result == 0 }
  claim if run returned false { result == 4 }
  claim result != 0
    or run returned true
    or any cli.read<Options> failed stop { stop.reason is :help }

  options = cli.read<Options>("latency-corrector", reject_repeats: true) catch error {
    return cli.report(error)
  }

  passes = run(options) catch failure {
    return match failure {
      InvalidTrace(invalid) => report_error(1, invalid.message())
      RepeatedFile(repeated) => report_error(2, repeated.message())
      io.Error(error) => report_error(2, error.unquoted())
      TooManyRows(_) => report_error(
        2,
        "--every is too short: the timeline would have more than {max_rows.with_commas()} rows",
      )
      OutputLost(lost) => report_error(3, "the output is incomplete: {lost.reason}")
    }
  }

  if passes { 0 } else { 4 }
}
