import ./units { max_time, max_value }

// The times of the points that are kept from one reading a millisecond, and then of the latest.
fn kept_times(values: [Int], tolerance: Tolerance) -> List<Int> {
  var door = Door.new(Point { time: 0, value: values[0] }), times: List<Int> = [0]
  for time in 1..values.size {
    finished = door.add(
      Rounded { point: Point { time, value: values[time] } },
      Settings { tolerance, max_gap: 1 },
    )
    if finished is some(line) { times.push(line.to.time) }
  }

  times + [door.line.to.time]
}

test kept_times {
  [0, 5, 10, 15, 20], 0   => [0, 4]
  [0, 5, 10, 5, 0], 1     => [0, 2, 4]
  [0, 1, -1, 1, -1, 0], 2 => [0, 5]
  [0, 10, 0], 10          => [0, 2]
  [0, 11, 0], 10          => [0, 1, 2]
}

test "a line ends early where the textbook door would miss a reading" {
  // A slope of 0 is within 10 of all three, so the door hasn't shut. But the line to the last
  // reading would pass 15 from the second.
  expect kept_times([0, -10, 10], 10) == [0, 1, 2]
}

test "a silence is an outage once it's longer than the limit" {
  settings = Settings { tolerance: 5, max_gap: 10 }
  (a, b, c) =
    (Point { time: 0, value: 1 }, Point { time: 10, value: 1 }, Point { time: 21, value: 1 })
  var door = Door.new(a)
  expect door.add(Rounded { point: b }, settings) is none
  expect door.add(Rounded { point: c }, settings) == Line { from: a, to: b }
  expect door.line == Line { from: c, to: c }
}

test "the largest times, values and tolerances don't overflow" {
  settings = Settings { tolerance: each(0, max_value), max_gap: max_time }
  var door = Door.new(Point { time: 0, value: -max_value })
  _ = door.add(Rounded { point: Point { time: max_time - 1, value: max_value } }, settings)
  expect door.add(Rounded { point: Point { time: max_time, value: -max_value } }, settings)
    is not none
}

test "a smooth day of a reading a second needs few points" {
  day = List.filled_by(43_200, second => 5_000_000 * second * (43_200 - second) / (21_600 * 21_600))

  // A chord of this parabola stays within the tolerance for 1,932 seconds, so it takes 23.
  expect kept_times(day, 10_000).size == 24
}
