import ./model { Walk, model_lines }
import ./runs { lines_through }

// The claims would also allow keeping every reading. This shows that no point is kept early.
test "a point is kept only when the line can't reach the next reading" (walk: Walk) {
  (readings, settings) = (walk.readings(), walk.settings())
  expect lines_through(readings, settings) == model_lines(readings, settings)
}

test "the same at any size of time and value" (points: List<Point>, settings: Settings) {
  var readings = points.sorted_by(point => point.time)
  readings.dedup_by(point => point.time)
  expect lines_through(readings, settings) == model_lines(readings, settings)
}
