import ./model { Walk }
import ./runs { lines_through }

// Sealed files are kept for years, so these bytes mustn't change.
test "a gap is marked, and a line that joins the last one isn't" {
  (a, b) = (Point { time: 3, value: 1 }, Point { time: 5, value: -1 })
  (c, d) = (Point { time: 6, value: 0 }, Point { time: 70, value: 0 })
  found = [Line { from: a, to: b }, Line { from: b, to: c }, Line { from: d, to: d }]
  packed: List<u8> = [5, 6, 2, 3, 2, 2, 1, 0x80, 1, 0, 0]
  expect pack(found) == packed
  expect unpack(packed) is some(unpacked) and unpacked == found
  expect unpack(packed[..packed.size - 1]) is none
}

test "a signal's lines read back" (walk: Walk) {
  found = lines_through(walk.readings(), walk.settings())
  expect unpack(pack(found)) == found
}

test "a line can't be vertical" { expect unpack([0, 2]) is none }
