import ./lines { Point }
import ./model { Early, Small, Walk }
import ./runs { lines_through }
import ./units { all_time, max_time, max_value }

fn stretches_of(found: [Line], period: Period, limit: Value) -> List<(Int, Int)> {
  var stretches = Stretches.new(period, limit)
  for line in found { stretches.add(line) }
  stretches.found.map(stretch => (Int(stretch.from), Int(stretch.to)))
}

fn line(from: (Int, Int), to: (Int, Int)) -> Line {
  Line { from: Point { time: from.0, value: from.1 }, to: Point { time: to.0, value: to.1 } }
}

test "a stretch runs across kept points, and being at the limit isn't being above it" {
  peak = [line((0, 0), (10, 100)), line((10, 100), (20, 0))]
  expect stretches_of(peak, all_time, 50) == [(6, 14)]
  expect stretches_of(peak, all_time, 49) == [(5, 15)]
  expect stretches_of(peak, all_time, 99) == [(10, 10)]
  expect stretches_of(peak, all_time, 100).is_empty()
  expect stretches_of(peak, Period { from: 8, to: 30 }, 50) == [(8, 14)]
}

test "an outage ends a stretch" {
  expect stretches_of([line((0, 9), (4, 9)), line((6, 9), (6, 9))], all_time, 0) == [(0, 4), (6, 6)]
}

test "the longest and steepest line doesn't overflow" {
  steep = line((0, -max_value), (max_time, max_value))
  expect stretches_of([steep], all_time, 0) == [(max_time / 2 + 1, max_time)]
}

test "matches a look at every millisecond" (walk: Walk, limit: Small, a: Early, b: Early) {
  found = lines_through(walk.readings(), walk.settings())
  period = Period { from: min(a, b), to: max(a, b) }
  var expected = List<(Int, Int)>()
  for time in period.from..=period.to {
    over = found.filter(each => {
      (before, after) = (time - each.from.time, each.to.time - time)
      if before == 0 { return each.from.value > limit }
      before > 0
        and after >= 0
        and each.from.value * after + each.to.value * before > limit * (before + after)
    })

    if over.is_empty() { continue }
    if edit expected.last() is some(last) and last.1 == time - 1 and over[0].covers(time - 1) {
      last.1 = time
    } else {
      expected.push((time, time))
    }
  }

  expect stretches_of(found, period, limit) == expected
}
