// Lines as bytes. A line usually starts where the last one ended, so only its end is written, as a
// change of time and of value. The lowest bit of its first number marks a gap before it, and then
// its start is written too.
import leb128
import ./lines { Line, Point }
import ./units { Time, Value }

const origin = Point { time: 0, value: 0 }

pub fn pack(found: [Line]) -> List<u8> {
  tested claim unpack(result) is some(unpacked) and unpacked == found

  var out = List<u8>(), end = origin
  for line in found {
    has_gap = line.from != end
    leb128.put(edit out, u64(2 * line.period().length() + Int(has_gap)))
    if has_gap {
      leb128.put_zigzag(edit out, line.from.time - end.time)
      leb128.put_zigzag(edit out, line.from.value - end.value)
    }

    leb128.put_zigzag(edit out, line.to.value - line.from.value)
    end = line.to
  }

  out
}

// Returns none for bytes that aren't packed lines.
pub fn unpack(packed: [u8]) -> List<Line>? {
  claim never panics

  var found = List<Line>(), end = origin, at = 0
  while at < packed.size {
    head = try leb128.read(packed, edit at)
    var from = end
    if head % 2 == 1 {
      wait = try read_change(packed, edit at)
      from = try moved(end, wait, try read_change(packed, edit at))
    }

    end = try moved(from, Int(head / 2), try read_change(packed, edit at))
    if not (from.time < end.time or from == end) { return none }
    found.push(Line { from, to: end })
  }

  found
}

fn read_change(packed: [u8], edit at: Int) -> Int? {
  leb128.from_zigzag(try leb128.read(packed, edit at))
}

fn moved(point: Point, wait: Int, rise: Int) -> Point? {
  Point {
    time: try Time.of(try point.time.checked_add(wait)),
    value: try Value.of(try point.value.checked_add(rise)),
  }
}
