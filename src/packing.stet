// Lines as bytes. A line usually starts where the last one ended, so only its end is written, as a
// change of time and of value. The lowest bit of its first number marks a gap before it, and then
// its start is written too.
import leb128
import ./lines { Line, Point }
import ./units { Time, Value }

const origin = Point { time: 0, value: 0 }

pub spec fn bytes_of(found: [Line]) -> List<u8> { bytes_after(found, origin) }

// The bytes for these lines, after one that ended at `end`.
pub spec fn bytes_after(found: [Line], end: Point) -> List<u8> {
  line = found.first() else return []
  line_bytes(line, end) + bytes_after(found[1..], line.to)
}

spec fn line_bytes(line: Line, end: Point) -> List<u8> {
  (length, rise) = (line.to.time - line.from.time, line.to.value - line.from.value)
  if line.from == end { return leb128.encoding(2 * length) + change_bytes(rise) }
  leb128.encoding(2 * length + 1)
    + change_bytes(line.from.time - end.time)
    + change_bytes(line.from.value - end.value)
    + change_bytes(rise)
}

spec fn change_bytes(change: Int) -> List<u8> {
  require Int.min_value() <= change <= Int.max_value()

  leb128.encoding(Int(leb128.zigzag(change)))
}

pub fn pack(found: [Line]) -> List<u8> {
  claim result == bytes_of(found)
  claim unpack(result) is some(unpacked) and unpacked == found

  var out = List<u8>(), end = origin
  for index, line in found {
    invariant out + bytes_after(found[index..], end) == bytes_of(found)

    has_gap = line.from != end
    leb128.put(edit out, u64(2 * line.period().length() + Int(has_gap)))
    if has_gap {
      leb128.put_zigzag(edit out, line.from.time - end.time)
      leb128.put_zigzag(edit out, line.from.value - end.value)
    }

    leb128.put_zigzag(edit out, line.to.value - line.from.value)
    end = line.to
  }

  out
}

// Returns none for bytes that aren't packed lines.
pub fn unpack(packed: [u8]) -> List<Line>? {
  claim never panics
  claim terminates
  claim every original: List<Line> {
    if packed == bytes_of(original) { result == original }
  }

  var cursor = Cursor {}
  cursor.unpack(packed, Size.largest())
}

// A position between two packed lines, and where the line before it ended.
pub data Cursor { at: Int = 0, end: Point = origin }

// Unpacks the next `count` lines, or as many as are left, and moves the cursor past them.
pub fn Cursor.unpack(edit self, packed: [u8], count: Size) -> List<Line>? {
  require 0 <= @at <= packed.size
  spec start = old self
  claim start.at <= @at <= packed.size
  claim every rest: List<Line> {
    if packed[start.at..] == bytes_after(rest, start.end) {
      result is some(found)
        and found == rest[..min(count, rest.size)]
        and packed[start.at..@at] == bytes_after(found, start.end)
        and packed[@at..] == bytes_after(rest[found.size..], @end)
    }
  }

  var found = List<Line>()
  while @at < packed.size and found.size < count {
    invariant @end == (found.last()?.to else start.end)
    invariant every rest: List<Line> {
      if packed[start.at..] == bytes_after(rest, start.end) {
        found.is_prefix_of(rest)
          and packed[start.at..@at] == bytes_after(found, start.end)
          and packed[@at..] == bytes_after(rest[found.size..], @end)
      }
    }

    line = try read_line(packed, edit @at, @end)
    proof one_more(found, line, start.end)
    found.push(line)
    @end = line.to
  }

  found
}

proof fn one_more(found: [Line], line: Line, end: Point) {
  claim bytes_after(found + [line], end)
    == bytes_after(found, end) + line_bytes(line, found.last()?.to else end)

  if found.first() is some(first) { one_more(found[1..], line, first.to) }
}

fn read_line(packed: [u8], edit at: Int, end: Point) -> Line? {
  require 0 <= at <= packed.size
  claim if result is not none { old at < at <= packed.size }
  claim every line: Line {
    if packed[old at..].starts_with(line_bytes(line, end)) {
      result == line and at == old at + line_bytes(line, end).size
    }
  }

  head = try read_number(packed, edit at)
  var from = end
  if head % 2 == 1 {
    wait = try read_change(packed, edit at)
    from = try moved(end, wait, try read_change(packed, edit at))
  }

  to = try moved(from, Int(head / 2), try read_change(packed, edit at))
  if from.time < to.time or from == to { Line { from, to } } else { none }
}

fn read_change(packed: [u8], edit at: Int) -> Int? {
  require 0 <= at <= packed.size
  claim old at <= at <= packed.size
  claim every change: Int {
    if packed[old at..].starts_with(change_bytes(change)) {
      result == change and at == old at + change_bytes(change).size
    }
  }

  leb128.from_zigzag(try read_number(packed, edit at))
}

fn read_number(packed: [u8], edit at: Int) -> u64? {
  require 0 <= at <= packed.size
  claim old at <= at <= packed.size and (result is none or old at < at)
  claim every n: u64 {
    if packed[old at..].starts_with(leb128.encoding(Int(n))) {
      result == n and at == old at + leb128.encoding(Int(n)).size
    }
  }

  leb128.read(packed, edit at)
}

fn moved(point: Point, wait: Int, rise: Int) -> Point? {
  Point {
    time: try Time.of(try point.time.checked_add(wait)),
    value: try Value.of(try point.value.checked_add(rise)),
  }
}
