import ./units { max_time, max_value }

const rising = Line { from: Point { time: 10, value: 0 }, to: Point { time: 13, value: 10 } }

test "a reading is judged by the exact height, and not the rounded one" {
  // The height at 11 is 3 1/3.
  expect rising.value_at(11) == 3 and rising.value_at(12) == 7
  expect not rising.is_near(Point { time: 11, value: 3 }, 0)
  expect not rising.is_near(Point { time: 11, value: 2 }, 1)
  expect rising.is_near(Point { time: 11, value: 4 }, 1)
}

test "a line says nothing beyond its ends" {
  expect rising.is_near(rising.from, 0) and rising.is_near(rising.to, 0)
  expect not rising.is_near(Point { time: 14, value: 13 }, max_value)
}

test "a line of no length has its point's value" (point: Point) {
  expect Line { from: point, to: point }.value_at(point.time) == point.value
}

test "the longest and steepest line doesn't overflow" (time: Time) {
  line = Line {
    from: Point { time: 0, value: -max_value },
    to: Point { time: max_time, value: max_value },
  }

  expect line.is_near(Point { time, value: line.value_at(time) }, 1)
}
