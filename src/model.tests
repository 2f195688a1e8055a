// A slow and obvious historian, and generated signals to compare the real one with it on.
import ./door { Settings }
import ./lines { Line, Point }

// The ranges are small, so that readings often fall exactly on a tolerance or on a gap's limit.
type Wait = Int where 1 <= it <= 5
type Change = Int where -6 <= it <= 6
type SmallTolerance = Int where 0 <= it <= 5
pub data Step { wait: Wait, change: Change }
pub data Walk { tolerance: SmallTolerance, max_gap: Wait, steps: List<Step> }

pub fn Walk.settings(self) -> Settings { Settings { tolerance: @tolerance, max_gap: @max_gap } }

pub fn Walk.readings(self) -> List<Point> {
  var readings = List<Point>(), time = 0, value = 0
  for step in @steps {
    time += step.wait
    value += step.change
    readings.push(Point { time, value })
  }

  readings
}

// Has no door: it lengthens each line for as long as every reading beneath it is near.
pub fn model_lines(readings: [Point], settings: Settings) -> List<Line> {
  var found = List<Line>(), start = 0
  for next in 1..=readings.size {
    is_break =
      next == readings.size or readings[next].time - readings[next - 1].time > settings.max_gap
    if is_break or not is_straight(readings[start..next + 1], settings.tolerance) {
      found.push(Line { from: readings[start], to: readings[next - 1] })
      start = if is_break { next } else { next - 1 }
    }
  }

  found
}

fn is_straight(readings: [Point], tolerance: Int) -> Bool {
  (first, last) = (readings[0], readings[readings.size - 1])
  readings.all(reading => {
    (before, after) = (i128(reading.time - first.time), i128(last.time - reading.time))
    miss = first.value * after + last.value * before - reading.value * (before + after)
    miss.abs() <= tolerance * (before + after)
  })
}
