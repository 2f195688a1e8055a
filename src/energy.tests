import ./door
import ./lines { Point }
import ./model { Walk }
import ./runs { lines_through }
import ./units { all_time, max_time, max_value }

const hour = 3_600_000

fn energy_of(found: [Line], period: Period, tolerance: Tolerance) -> Energy {
  var meter = Meter.new(period, tolerance)
  for line in found { meter.add(line) }
  meter.energy()
}

// It rises from 0 to 1,000 in an hour, is out for an hour, and then stays at 400 for an hour.
const morning = [
  Line { from: Point { time: 0, value: 0 }, to: Point { time: hour, value: 1000 } },
  Line { from: Point { time: 2 * hour, value: 400 }, to: Point { time: 3 * hour, value: 400 } },
]

test "an outage adds no energy, and is counted as missing" {
  expect energy_of(morning, Period { from: 0, to: 3 * hour }, 10)
    == Energy { estimate: 900, error_bound: 20, covered: 2 * hour, missing: hour }
}

test "a period may start and end partway along a line" {
  expect energy_of(morning, Period { from: hour / 2, to: 2 * hour + hour / 4 }, 0)
    == Energy { estimate: 475, error_bound: 0, covered: 3 * hour / 4, missing: hour }
}

test "a period of no length has no energy" {
  expect energy_of(morning, Period { from: 5, to: 5 }, 10) == Energy {}
}

test "the largest value for all of time doesn't overflow" {
  value = each(max_value, -max_value)
  line = Line { from: Point { time: 0, value }, to: Point { time: max_time, value } }
  energy = energy_of([line], all_time, max_value)
  expect (energy.estimate * hour - i128(value) * max_time).abs() <= hour
}

type Hour = Int where 0 <= it <= 60

test "the original readings' energy is within the bound" (walk: Walk, a: Hour, b: Hour) {
  // The walk's times become hours, and its values a multiple of 120, so that the readings' energy
  // in each hour is a whole number.
  readings = walk.readings().map(at => Point { time: at.time * hour, value: at.value * 120 })
  (tolerance, max_gap) = (walk.tolerance * 120, walk.max_gap * hour)
  period = Period { from: min(a, b) * hour, to: max(a, b) * hour }

  var truth = 0, hours = 0
  for i in 1..readings.size {
    (left, right) = (readings[i - 1], readings[i])
    if right.time - left.time > max_gap { continue }
    for start in left.time..right.time by hour {
      if not (period.from <= start < period.to) { continue }
      middle = start + hour / 2
      truth += left.value
        + (right.value - left.value) * (middle - left.time) / (right.time - left.time)
      hours += 1
    }
  }

  found = lines_through(readings, door.Settings { tolerance, max_gap })
  energy = energy_of(found, period, tolerance)
  expect (energy.estimate - truth).abs() <= energy.error_bound
  expect tolerance * hours <= energy.error_bound <= (tolerance + 1) * hours
  expect energy.covered == hours * hour and energy.missing == period.length() - hours * hour
}
