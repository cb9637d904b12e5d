// Reads a file by lines, and fails if there's a sign that they aren't the whole of it.
import io
import streams { LineReader }
import system

const byte_order_mark = "\u{feff}"

// The file ends partway through this line. What's left of a request can still look like one, but
// with too early a finish.
pub data CutOff { line_number: Size }

// Passes on each line's number, counting from 1, and the line without its LF or CR LF or the file's
// byte-order mark.
pub fn for_each_line<E>(file: io.File, handle: fn(Size, [u8]) fails E) {
  // The lines come from the file that it's given.
  claim before read_to_end(source, _) { identical(source, file) }
  claim if succeeds { read_to_end returned _ and read_to_end never failed }

  if file.stat().kind is :file {
    // A change could mix two versions' lines, or add some that the reader never reaches.
    file.fail_if_changed(() => read_to_end(file, handle))
  } else {
    read_to_end(file, handle)
  }
}

fn read_to_end<E>(file: io.File, handle: fn(Size, [u8]) fails E) {
  // It only succeeds if it read to the end of the file.
  claim if succeeds {
    last io.Reader.next returned none and io.Reader.next never failed
  }

  var input = file.reader(), lines = LineReader(system.no_limit)
  var unread = List<u8>(), ended = false
  while not ended {
    if input.next() is some(chunk) { unread.extend(chunk) } else { ended = true }
    while lines.next_from_buffer(edit unread, ended) catch _ { panic("lines have no limit") } {
      handle(lines.number, whole_line(lines))
    }
  }
}

fn whole_line(lines: LineReader) -> [u8] {
  if not lines.line_with_ending().ends_with("\n") { fail CutOff { line_number: lines.number } }
  line = lines.line()
  if lines.number == 1 { line.strip_prefix(byte_order_mark) else line } else { line }
}
