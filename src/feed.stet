// Readings as they come in, one `signal,time,value` on each line.
import io
import ./archive { Archive }
import ./lines { Original }
import ./numeral { Numeral }
import ./state { SignalId }
import ./units { parse_time }

const header = "signal,time,value"
const byte_order_mark: [u8] = [0xef, 0xbb, 0xbf]

// A file is read in pieces of this size. From a pipe, a piece is whatever has arrived.
const file_piece_bytes = 1 << 20

// Few lines are shorter than this, so a piece's list of rows seldom has to grow.
const short_line_bytes = 16

pub table Flaw   | message: LogLine {
  malformed      | "expected signal,time,value"
  unknown_signal | "no signal has that name"
  bad_time       | "the time must be RFC 3339 or seconds since 1970, in whole milliseconds, from 1970 to 9999"
  bad_value      | "the value must be a number within a trillion of 0"
  unfinished     | "the line has no newline, so it may have been cut short"
}

pub type Content = reading(SignalId, Original) | flawed(Flaw)
pub data Row { line_number: Int, content: Content }

pub type Feed { reader: io.Reader, pub readonly lines_read: Int = 0 }

// Reads standard input if there's no file.
pub fn Feed.open(file: Path?) -> Feed { Feed { reader: io.reader_or_stdin(file) } }

// Waits for at least one more line, and returns none at the end of the input. Blank lines and
// headers have no row.
pub fn Feed.next_rows(edit self, archive: Archive) -> List<Row>? {
  size = @wait_for_lines() else {
    rest = @reader.buffered().size
    if rest == 0 { return none }
    @reader.skip(rest)
    return [Row { line_number: @lines_read + 1, content: :flawed(:unfinished) }]
  }

  var rows = List<Row>()
  rows.reserve(min(size, file_piece_bytes) / short_line_bytes)
  for whole in @reader.buffered()[..size].split('\n') {
    @lines_read += 1
    line = (whole.strip_prefix(byte_order_mark) else whole).trim()
    if line.is_empty() or line == header { continue }
    rows.push(Row { line_number: @lines_read, content: parse(line, archive) })
  }

  @reader.skip(size + 1)
  rows
}

// Returns the position of the last newline that's buffered, or none if the input ends without one.
fn Feed.wait_for_lines(edit self) -> Size? {
  piece = if @reader.size() is none { 1 } else { file_piece_bytes }
  var searched = 0
  loop {
    buffered = @reader.fill(searched + piece)
    if buffered == searched { return none }
    if @reader.buffered()[searched..].find_last('\n') is some(at) { return searched + at }
    searched = buffered
  }
}

fn parse(line: [u8], archive: Archive) -> Content {
  text = line.utf8() else return :flawed(:malformed)
  (name, some(rest)) = text.cut(',') else return :flawed(:malformed)
  (time_field, some(value_field)) = rest.cut(',') else return :flawed(:malformed)
  signal = archive.find(name.trim()) else return :flawed(:unknown_signal)
  time = parse_time(time_field.trim()) else return :flawed(:bad_time)
  value = Numeral.parse(value_field.trim()) else return :flawed(:bad_value)
  :reading(signal, Original { time, value })
}
