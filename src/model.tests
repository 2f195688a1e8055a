// A slow and obvious historian, and generated signals to compare the real one with it on.
import ./door { Settings }
import ./lines { Line, Original, Point }
import ./numeral { Digit, Numeral }

// The ranges are small, so that readings often fall exactly on a tolerance or on a gap's limit.
type Wait = Int where 1 <= it <= 5
type Change = Int where -6 <= it <= 6
type SmallTolerance = Int where 0 <= it <= 5
pub data Step { wait: Wait, change: Change }
pub data Walk { tolerance: SmallTolerance, max_gap: Wait, steps: List<Step> }
pub type ShortWalk = Walk where it.steps.size <= 40

// A time and a value that a walk is likely to reach, to ask questions about.
pub type Early = Int where 0 <= it <= 60
pub type Small = Int where -10 <= it <= 10

pub fn Walk.settings(self) -> Settings { Settings { tolerance: @tolerance, max_gap: @max_gap } }

pub fn Walk.readings(self) -> List<Point> {
  var readings = List<Point>(), time = 0, value = 0
  for step in @steps {
    time += step.wait
    value += step.change
    readings.push(Point { time, value })
  }

  readings
}

pub fn original_of(point: Point) -> Original {
  Original { time: point.time, value: Numeral { millionths: point.value } }
}

// The reading whose value is this many tenths of a millionth.
pub fn in_tenths(point: Point) -> Original {
  digit = Digit(point.value % 10)
  Original { time: point.time, value: Numeral { millionths: point.value / 10, digits: [digit] } }
}

// Has no door: it lengthens each line for as long as every reading beneath it is near. The
// readings' values have this many `parts` to a millionth.
pub fn model_lines(sent: [Point], settings: Settings, parts: Int = 1) -> List<Line> {
  readings = sent.filter(reading => {
    (nearest(reading, parts).value * parts - reading.value).abs() <= settings.tolerance * parts
  })

  var found = List<Line>(), start = 0
  for next in 1..=readings.size {
    is_break =
      next == readings.size or readings[next].time - readings[next - 1].time > settings.max_gap
    if is_break or not is_straight(readings[start..next + 1], settings.tolerance, parts) {
      found.push(Line {
        from: nearest(readings[start], parts),
        to: nearest(readings[next - 1], parts),
      })

      start = if is_break { next } else { next - 1 }
    }
  }

  found
}

fn nearest(reading: Point, parts: Int) -> Point {
  Point { ..reading, value: reading.value.sign() * ((reading.value.abs() + parts / 2) / parts) }
}

// The line has to be near the millionths on both sides of each reading.
fn is_straight(readings: [Point], tolerance: Int, parts: Int) -> Bool {
  (first, last) = (nearest(readings[0], parts), nearest(readings[readings.size - 1], parts))
  readings.all(reading => {
    (before, after) = (i128(reading.time - first.time), i128(last.time - reading.time))
    [reading.value.floor_div(parts), reading.value.ceil_div(parts)].all(value => {
      miss = first.value * after + last.value * before - value * (before + after)
      miss.abs() <= tolerance * (before + after)
    })
  })
}
