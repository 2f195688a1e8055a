import ./model { original_of }
import ./units { max_time, max_value }

const rising = Line { from: Point { time: 10, value: 0 }, to: Point { time: 13, value: 10 } }

test "a reading is judged by the exact height, and not the rounded one" {
  // The height at 11 is 3 1/3.
  expect rising.value_at(11) == 3 and rising.value_at(12) == 7
  expect not rising.is_near(original_of(Point { time: 11, value: 3 }), 0)
  expect not rising.is_near(original_of(Point { time: 11, value: 2 }), 1)
  expect rising.is_near(original_of(Point { time: 11, value: 4 }), 1)
}

test "a reading is judged by all of its digits" {
  // The height at 11 is 3 1/3, so these are just either side of a tolerance of 1.
  for (whole, last, is_near) in [(4, 3, true), (4, 4, false), (2, 3, false), (2, 4, true)] {
    value = Numeral.parse("{whole}.{"3".repeat(100)}{last}e-6") else panic("it's a number")
    expect rising.is_near(Original { time: 11, value }, 1) == is_near
  }
}

test "a line says nothing beyond its ends" {
  expect rising.is_near(original_of(rising.from), 0) and rising.is_near(original_of(rising.to), 0)
  expect not rising.is_near(original_of(Point { time: 14, value: 13 }), max_value)
}

test "a line of no length has its point's value" (point: Point) {
  expect Line { from: point, to: point }.value_at(point.time) == point.value
}

test "the longest and steepest line doesn't overflow" (time: Time) {
  line = Line {
    from: Point { time: 0, value: -max_value },
    to: Point { time: max_time, value: max_value },
  }

  expect line.is_near(original_of(Point { time, value: line.value_at(time) }), 1)
}
