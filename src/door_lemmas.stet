// Why a door that only knows the millionths around a reading holds it as it was written.
part of door

// The height at this time of a line from the hinge, once that's raised.
spec fn Slope.height(self, hinge: Point, time: Int, raised_by: Int) -> Fraction {
  Fraction { top: (hinge.value + raised_by) * @run + @rise * (time - hinge.time), bottom: @run }
}

spec fn slope_of(line: Line) -> Slope {
  require line.from.time < line.to.time

  Slope { rise: line.to.value - line.from.value, run: line.to.time - line.from.time }
}

spec fn Slopes.is_within(self, other: Slopes) -> Bool {
  other.low.is_at_most(@low) and @high.is_at_most(other.high)
}

proof fn steeper_is_higher(
  low: Slope,
  high: Slope,
  hinge: Point,
  reading: Original,
  tolerance: Tolerance,
) {
  require low.is_at_most(high), hinge.time <= reading.time
  claim if low.is_high_enough(hinge, reading, tolerance) {
    high.is_high_enough(hinge, reading, tolerance)
  }

  claim if high.is_low_enough(hinge, reading, tolerance) {
    low.is_low_enough(hinge, reading, tolerance)
  }
}

proof fn near_by_its_slope(line: Line, reading: Original, tolerance: Tolerance) {
  require line.from.time < line.to.time, line.covers(reading.time)
  claim line.passes_near(reading, tolerance)
    == (slope_of(line).is_high_enough(line.from, reading, tolerance)
      and slope_of(line).is_low_enough(line.from, reading, tolerance))
}

proof fn allowed_are_near(
  hinge: Point,
  reading: Rounded,
  original: Original,
  tolerance: Tolerance,
) {
  require hinge.time < reading.point.time, reading.spans(original)

  spec allowed = slopes_near(hinge, reading, tolerance)
  claim allowed.low.is_high_enough(hinge, original, tolerance)
  claim allowed.high.is_low_enough(hinge, original, tolerance)
}

proof fn latest_is_held(door: Door, reading: Rounded, original: Original, tolerance: Tolerance) {
  require door.line.to == reading.point, reading.spans(original), reading.fits(tolerance)
  require if door.slopes is some(slopes) {
    slopes.is_within(slopes_near(door.line.from, reading, tolerance))
  }

  claim door.holds(original, tolerance)

  if door.slopes is some(slopes) {
    hinge = door.line.from
    allowed = slopes_near(hinge, reading, tolerance)
    allowed_are_near(hinge, reading, original, tolerance)
    steeper_is_higher(allowed.low, slopes.low, hinge, original, tolerance)
    steeper_is_higher(slopes.high, allowed.high, hinge, original, tolerance)
  }
}

proof fn narrower_holds_more(before: Door, after: Door, reading: Original, tolerance: Tolerance) {
  require after.line.from == before.line.from, before.line.to.time < after.line.to.time
  require if before.slopes is some(wide) { after.slopes is some(narrow) and narrow.is_within(wide) }
  claim if before.holds(reading, tolerance) { after.holds(reading, tolerance) }

  if before.line.covers(reading.time)
      and before.slopes is some(wide)
      and after.slopes is some(narrow) {
    steeper_is_higher(wide.low, narrow.low, before.line.from, reading, tolerance)
    steeper_is_higher(narrow.high, wide.high, before.line.from, reading, tolerance)
  }
}

// A line's first point is a rounded reading too, and no swing moves that.
pub proof fn hinge_is_held(door: Door, reading: Original, tolerance: Tolerance) {
  require door.line.from == reading.rounded().point, reading.rounded().fits(tolerance)
  claim door.holds(reading, tolerance)

  (hinge, value) = (door.line.from, reading.value.exact())
  prove value.is_between(hinge.value - tolerance, hinge.value + tolerance, 1)
  if door.slopes is some(slopes) {
    scaled(value, hinge.value - tolerance, hinge.value + tolerance, slopes.low.run)
    scaled(value, hinge.value - tolerance, hinge.value + tolerance, slopes.high.run)
    prove slopes.low.is_high_enough(hinge, reading, tolerance)
    prove slopes.high.is_low_enough(hinge, reading, tolerance)
  }
}
