// The swinging door, which decides when a point has to be kept.
//
// The open line runs from the last kept point, the hinge, to the latest reading. Each reading since
// the hinge allows a range of slopes, those that pass within its tolerance, and the door is the
// range that they all allow. The line moves on to a new reading only if its slope would then be
// inside the door. Slopes are fractions, compared by cross-multiplying, so nothing is rounded.
import bytes { Bytes }
import ./lines { Line, Point }
import ./units { Millis, Tolerance, max_value }

pub data Settings {
  tolerance: Tolerance,
  max_gap: Millis,  // A longer silence between two readings is an outage.
}

type Rise = Int where -3 * max_value <= it <= 3 * max_value
type Run = Millis where it > 0
data Slope { rise: Rise, run: Run }
data Slopes { low: Slope, high: Slope }

pub type Door {
  pub readonly line: Line,
  slopes: Slopes?,  // None while the hinge is the only reading.
}
  claim if @slopes is some(slopes) { is_inside(@line, slopes) } else { @line.from == @line.to }

pub Door is Bytes

pub fn Door.new(first: Point) -> Door {
  Door { line: Line { from: first, to: first }, slopes: none }
}

// Moves on to the next reading, and returns the line that this finishes, if any.
pub fn Door.add(edit self, reading: Point, settings: Settings) -> Line? {
  require reading.time > @line.to.time

  // The new reading is held, and an earlier one stays held until a line near it is finished.
  claim @holds(reading, settings.tolerance)
  claim every earlier: Point {
    if (old self).holds(earlier, settings.tolerance) {
      @holds(earlier, settings.tolerance)
        or (result is some(line) and line.passes_near(earlier, settings.tolerance))
    }
  }

  // The lines break at an outage, and nowhere else.
  claim @line.to == reading
  claim if result is some(line) { line == old @line }
  claim if reading.time - old @line.to.time > settings.max_gap {
    result is not none and @line.from == reading
  } else {
    @line.from == if result is none { old @line.from } else { old @line.to }
  }

  open = @line
  if reading.time - open.to.time > settings.max_gap {
    self = Door.new(reading)
    return open
  }

  longer = Line { from: open.from, to: reading }
  allowed = slopes_near(open.from, reading, settings.tolerance)
  slopes = @slopes else {
    self = Door { line: longer, slopes: allowed }
    return none
  }

  if is_inside(longer, slopes) {
    self = Door { line: longer, slopes: slopes.narrowed(allowed) }
    return none
  }

  self = Door {
    line: Line { from: open.to, to: reading },
    slopes: slopes_near(open.to, reading, settings.tolerance),
  }

  open
}

// The door after `add`, and what that returns, for claims to call.
pub fn Door.after(self, reading: Point, settings: Settings) -> (Door, Line?) {
  require reading.time > @line.to.time
  claim never panics
  claim terminates

  var next = copy self
  ended = next.add(reading, settings)
  (next, ended)
}

// Whether the open line is near this reading, and will be however far the door swings.
pub fn Door.holds(self, reading: Point, tolerance: Tolerance) -> Bool {
  claim if result { @line.passes_near(reading, tolerance) }

  hinge = @line.from
  if reading.time == hinge.time { return (reading.value - hinge.value).abs() <= tolerance }
  if not @line.covers(reading.time) { return false }
  slopes = @slopes else panic("a line with a length has slopes")
  allowed = slopes_near(hinge, reading, tolerance)
  allowed.low.is_at_most(slopes.low) and slopes.high.is_at_most(allowed.high)
}

// The slopes of the lines from the hinge that pass within the tolerance of the reading.
fn slopes_near(hinge: Point, reading: Point, tolerance: Tolerance) -> Slopes {
  require hinge.time < reading.time

  rise = reading.value - hinge.value
  run = reading.time - hinge.time
  Slopes { low: Slope { rise: rise - tolerance, run }, high: Slope { rise: rise + tolerance, run } }
}

fn is_inside(line: Line, slopes: Slopes) -> Bool {
  if line.from.time == line.to.time { return false }
  slope = Slope { rise: line.to.value - line.from.value, run: line.to.time - line.from.time }
  slopes.low.is_at_most(slope) and slope.is_at_most(slopes.high)
}

fn Slopes.narrowed(self, other: Slopes) -> Slopes {
  Slopes {
    low: if @low.is_at_most(other.low) { other.low } else { @low },
    high: if @high.is_at_most(other.high) { @high } else { other.high },
  }
}

fn Slope.is_at_most(self, other: Slope) -> Bool {
  i128(@rise) * other.run <= i128(other.rise) * @run
}
