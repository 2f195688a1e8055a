// The swinging door, which decides when a point has to be kept.
//
// The open line runs from the last kept point, the hinge, to the latest reading. Each reading since
// the hinge allows a range of slopes, those that pass within its tolerance, and the door is the
// range that they all allow. The line moves on to a new reading only if its slope would then be
// inside the door. Slopes are fractions, compared by cross-multiplying, so nothing is rounded.
//
// A reading that's between two millionths allows only the slopes that are near both, so the line is
// near it whatever its other digits were.
part door_lemmas

import bytes { Bytes }
import ./fractions { Fraction, scaled }
import ./lines { Line, Original, Point, Rounded }
import ./units { Millis, Tolerance, max_value }

pub data Settings {
  tolerance: Tolerance,
  max_gap: Millis,  // A longer silence between two readings is an outage.
}

type Rise = Int where -3 * max_value <= it <= 3 * max_value
type Run = Millis where it > 0
data Slope { rise: Rise, run: Run }
data Slopes { low: Slope, high: Slope }

pub type Door {
  pub readonly line: Line,
  slopes: Slopes?,  // None while the hinge is the only reading.
}
  claim if @slopes is some(slopes) { is_inside(@line, slopes) } else { @line.from == @line.to }

pub Door is Bytes

pub fn Door.new(first: Point) -> Door {
  Door { line: Line { from: first, to: first }, slopes: none }
}

// Moves on to the next reading, and returns the line that this finishes, if any.
pub fn Door.add(edit self, reading: Rounded, settings: Settings) -> Line? {
  require reading.point.time > @line.to.time, reading.fits(settings.tolerance)

  // The new reading is held, and an earlier one stays held until a line near it is finished.
  claim every original: Original {
    if reading.spans(original) { @holds(original, settings.tolerance) }
  } by {
    if reading.spans(original) { latest_is_held(self, reading, original, settings.tolerance) }
  }

  claim every earlier: Original {
    if (old self).holds(earlier, settings.tolerance) {
      if result is some(line) {
        line.passes_near(earlier, settings.tolerance)
      } else {
        @holds(earlier, settings.tolerance)
      }
    }
  } by {
    if result is none {
      narrower_holds_more(old self, self, earlier, settings.tolerance)
    }
  }

  // The lines break at an outage, and nowhere else.
  claim @line.to == reading.point
  claim if result is some(line) { line == old @line }
  claim if reading.point.time - old @line.to.time > settings.max_gap {
    result is not none and @line.from == reading.point
  } else {
    @line.from == if result is none { old @line.from } else { old @line.to }
  }

  open = @line
  if reading.point.time - open.to.time > settings.max_gap {
    self = Door.new(reading.point)
    return open
  }

  longer = Line { from: open.from, to: reading.point }
  allowed = slopes_near(open.from, reading, settings.tolerance)
  slopes = @slopes else {
    self = Door { line: longer, slopes: allowed }
    return none
  }

  if is_inside(longer, slopes) {
    self = Door { line: longer, slopes: slopes.narrowed(allowed) }
    return none
  }

  self = Door {
    line: Line { from: open.to, to: reading.point },
    slopes: slopes_near(open.to, reading, settings.tolerance),
  }

  open
}

// The door after `add`, and what that returns, for claims to call.
pub fn Door.after(self, reading: Rounded, settings: Settings) -> (Door, Line?) {
  require reading.point.time > @line.to.time, reading.fits(settings.tolerance)
  claim never panics
  claim terminates

  var next = copy self
  ended = next.add(reading, settings)
  (next, ended)
}

// Whether the open line is near this reading, and will be however far the door swings.
pub fn Door.holds(self, reading: Original, tolerance: Tolerance) -> Bool {
  claim if result { @line.passes_near(reading, tolerance) }

  if not @line.covers(reading.time) { return false }
  Slopes { low, high } = @slopes else return @line.is_near(reading, tolerance)
  hinge = @line.from
  spec own = slope_of(@line)
  proof steeper_is_higher(low, own, hinge, reading, tolerance)
  proof steeper_is_higher(own, high, hinge, reading, tolerance)
  proof near_by_its_slope(@line, reading, tolerance)
  low.is_high_enough(hinge, reading, tolerance) and high.is_low_enough(hinge, reading, tolerance)
}

// A line from the hinge with this slope is at most the tolerance below the reading.
fn Slope.is_high_enough(self, hinge: Point, reading: Original, tolerance: Tolerance) -> Bool {
  require hinge.time <= reading.time
  claim result == reading.value.exact().is_at_most(@height(hinge, reading.time, tolerance))

  reading.value.times(@run).1 <= @scaled_height(hinge.value + tolerance, reading.time - hinge.time)
}

// It's at most the tolerance above the reading.
fn Slope.is_low_enough(self, hinge: Point, reading: Original, tolerance: Tolerance) -> Bool {
  require hinge.time <= reading.time
  claim result == @height(hinge, reading.time, -tolerance).is_at_most(reading.value.exact())

  @scaled_height(hinge.value - tolerance, reading.time - hinge.time) <= reading.value.times(@run).0
}

// The height that it reaches this long after the start, multiplied by its run.
fn Slope.scaled_height(self, start: Int, wait: Millis) -> i128 {
  i128(start) * @run + i128(@rise) * wait
}

// The slopes of the lines from the hinge that are sure to pass within the tolerance of the reading.
fn slopes_near(hinge: Point, reading: Rounded, tolerance: Tolerance) -> Slopes {
  require hinge.time < reading.point.time

  run = reading.point.time - hinge.time
  Slopes {
    low: Slope { rise: reading.ceiling() - tolerance - hinge.value, run },
    high: Slope { rise: reading.floor() + tolerance - hinge.value, run },
  }
}

fn is_inside(line: Line, slopes: Slopes) -> Bool {
  if line.from.time == line.to.time { return false }
  slope = Slope { rise: line.to.value - line.from.value, run: line.to.time - line.from.time }
  slopes.low.is_at_most(slope) and slope.is_at_most(slopes.high)
}

fn Slopes.narrowed(self, other: Slopes) -> Slopes {
  Slopes {
    low: if @low.is_at_most(other.low) { other.low } else { @low },
    high: if @high.is_at_most(other.high) { @high } else { other.high },
  }
}

fn Slope.is_at_most(self, other: Slope) -> Bool {
  i128(@rise) * other.run <= i128(other.rise) * @run
}
