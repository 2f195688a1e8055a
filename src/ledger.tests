import ./lines { Point }
import ./model { Walk, model_lines }
import ./units { all_time, max_time, max_value }

fn rows_of(found: [Line], periods: [Period], tolerance: Tolerance) -> List<Row> {
  var ledger = Ledger.new(periods, tolerance)
  for line in found { ledger.add(line) }
  ledger.rows
}

// The periods between these times.
fn between(times: [Int]) -> List<Period> {
  List.filled_by(times.size - 1, at => Period { from: times[at], to: times[at + 1] })
}

test "a peak may be at either end of its period, or a reading with an outage on both sides" {
  lone = Point { time: 40, value: -7 }
  found = [
    Line { from: Point { time: 0, value: -20 }, to: Point { time: 20, value: -10 } },
    Line { from: lone, to: lone },
  ]
  expect rows_of(found, between([0, 10, 20, 30, 39, 40, 50, 60]), 1).map(row => row.peak)
    == [-15, -10, -10, none, -7, -7, none]
}

test "the steepest line for all of time doesn't overflow" {
  line = Line {
    from: Point { time: 0, value: max_value },
    to: Point { time: max_time, value: -max_value },
  }

  expect rows_of([line], [all_time], max_value)[0].peak == max_value
}

type Length = Int where 1 <= it <= 12

test "each row has its period's own energy, and the greatest value at any of its milliseconds" (
  walk: Walk,
  start: Length,
  lengths: List<Length>,
) {
  var times: List<Int> = [start - 1]
  for length in lengths { times.push(times[times.size - 1] + length) }
  periods = between(times)
  found = model_lines(walk.readings(), walk.settings())
  rows = rows_of(found, periods, walk.tolerance)

  expect rows.size == periods.size
  for at, period in periods {
    var meter = Meter.new(period, walk.tolerance), values = List<Value>()
    for line in found {
      meter.add(line)
      for time in period.from..=period.to {
        if line.covers(time) { values.push(line.value_at(time)) }
      }
    }

    expect rows[at].meter.energy() == meter.energy()
    expect rows[at].peak == values.max()
  }
}
