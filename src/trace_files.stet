// Reads the files that the command line names, and says where a trace is invalid.
import cli
import io
import ./load_test { LoadTest }
import ./parser { Parser }
import ./percentiles { Percent }
import ./seen_files { SeenFiles, identify, refuse_repeats }
import ./selection { Selection }
import ./trace { Trace }
import ./whole_lines { CutOff, for_each_line }

const cut_off_message = "the line has no line ending, so the trace may have been cut off"

// The line number is none if the fault is in the trace as a whole.
pub data InvalidTrace { name: Text, line_number: Size?, reason: Text }

pub fn InvalidTrace.message(self) -> Text {
  if @line_number is some(number) { "{@name}:{number}: {@reason}" } else { "{@name}: {@reason}" }
}

pub fn read_load_test(files: [cli.File], percents: [Percent], selection: Selection) -> LoadTest {
  // Each file is read once, in order, and the result has just the traces that were read.
  claim before read_trace(file, _) {
    read_trace.calls.size < files.size and identical(file, files[read_trace.calls.size])
  }

  claim if succeeds {
    read_trace.calls.size == files.size and has_traces_read(result)
  }

  // No file is counted twice.
  claim if succeeds {
    identify.calls.size == files.size and every index, call in identify.calls {
      every earlier in 0..index { identify.calls[earlier].result != call.result }
    }
  }

  claim if succeeds {
    result.percents == percents and result.selection == selection
  }

  refuse_repeats(files)
  var load_test = LoadTest(percents, selection), seen = SeenFiles()
  for index, file in files {
    invariant read_trace.calls.size == index and has_traces_read(load_test)
    invariant identify.calls.size == index and seen.names.size == index
    invariant every at, call in identify.calls { call.result == seen.names.keys()[at] }

    load_test.add(file.text(), read_trace(file, edit seen))
  }

  load_test
}

spec fn has_traces_read(load_test: LoadTest) -> Bool {
  load_test.traces.size == read_trace.calls.size and every index, call in read_trace.calls {
    call.result is some(trace) and identical(trace, load_test.traces[index])
  }
}

fn read_trace(file: cli.File, edit seen: SeenFiles) -> Trace {
  claim before for_each_line(opened, _) {
    opened.name == file.path().display() and last identify(opened) returned _
  }

  // It reads just one file, which is a new one, and remembers it.
  claim for_each_line.calls.size <= 1
  claim if succeeds {
    identify.calls.size == 1
      and identify.calls[0].result is some(identity)
      and not (old seen).names.has(identity)
      and seen.names.keys() == (old seen).names.keys() + [identity]
  }

  // It only gives a trace if the file was read to its end, and no line was refused.
  claim if succeeds {
    for_each_line returned _
      and Parser.add_line never failed
      and last Parser.finish returned trace
      and identical(trace, result)
  }

  var parser = Parser()
  seen.open_once(file, opened => parse_lines(edit parser, opened, name: file.text()))
  parser.finish() catch problem {
    fail InvalidTrace { name: file.text(), line_number: none, reason: problem.message }
  }
}

fn parse_lines(edit parser: Parser, file: io.File, name: Str) {
  for_each_line(file, (line_number, line) => {
    // Each line goes to the parser once, as it is.
    claim Parser.add_line.calls.size == 1 and Parser.add_line(bytes: line) called

    parser.add_line(line) catch problem {
      fail InvalidTrace { name, line_number, reason: problem.message }
    }
  }) catch CutOff(cut) {
    fail InvalidTrace { name, line_number: cut.line_number, reason: cut_off_message }
  }
}
