import ./model { Walk, in_tenths, model_lines }
import ./runs { lines_through, lines_through_originals }

// The claims would also allow keeping every reading. This shows that no point is kept early.
test "a point is kept only when the line can't reach the next reading" (walk: Walk) {
  (readings, settings) = (walk.readings(), walk.settings())
  expect lines_through(readings, settings) == model_lines(readings, settings)
}

test "the same at any size of time and value" (points: List<Point>, settings: Settings) {
  var readings = points.sorted_by(point => point.time)
  readings.dedup_by(point => point.time)
  expect lines_through(readings, settings) == model_lines(readings, settings)
}

test "the same for values between millionths" (walk: Walk) {
  (readings, settings) = (walk.readings(), walk.settings())
  expect lines_through_originals(readings.map(in_tenths), settings)
    == model_lines(readings, settings, parts: 10)
}

test "a line that's only near a reading once that's rounded isn't drawn" {
  sign = each(1, -1)
  readings = [
    Point { time: 0, value: 0 },
    Point { time: 1, value: sign * 51 },
    Point { time: 2, value: 0 },
  ]
  expect lines_through_originals(readings.map(in_tenths), Settings {
    tolerance: 5,
    max_gap: 1,
  }).size == 2
}
