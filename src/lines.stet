// The straight lines that a signal is stored as.
import ./numeral { Numeral, Side }
import ./units { Period, Time, Tolerance, Value }

// A reading, to the nearest millionth. Those that lines start and end at are the kept points.
pub data Point { time: Time, value: Value }

// A reading as it was written, which is what the tolerance is a promise about.
pub data Original { time: Time, value: Numeral }

// All that the door and the log need of a reading.
pub data Rounded { point: Point, side: Side = 0 }

pub fn Original.rounded(self) -> Rounded {
  claim result.spans(self)

  (value, side) = @value.rounded()
  Rounded { point: Point { time: @time, value }, side }
}

// The original value, rounded down and rounded up.
pub fn Rounded.floor(self) -> Int { @point.value + min(@side, 0) }
pub fn Rounded.ceiling(self) -> Int { @point.value + max(@side, 0) }

// The original has this time, and a value from the floor to the ceiling.
pub spec fn Rounded.spans(self, original: Original) -> Bool {
  original.time == @point.time and original.value.exact().is_between(@floor(), @ceiling(), 1)
}

// Whether a line may end at its point. Rounding moves a value by at most half a millionth, which is
// too far only for a tolerance of 0.
pub fn Rounded.fits(self, tolerance: Tolerance) -> Bool { @side == 0 or tolerance > 0 }

// A reading with an outage on both sides is a line of no length.
pub data Line { from: Point, to: Point } where from.time < to.time or from == to

pub fn Line.period(self) -> Period { Period { from: @from.time, to: @to.time } }

pub fn Line.covers(self, time: Int) -> Bool { @from.time <= time <= @to.time }

// The line's exact height at a time is the fraction `scaled_height(time) / scale()`.
pub spec fn Line.scale(self) -> Int { max(@to.time - @from.time, 1) }

pub spec fn Line.scaled_height(self, time: Int) -> Int {
  @from.value * @scale() + (@to.value - @from.value) * (time - @from.time)
}

// The line covers the reading's time, and its exact height there is within the tolerance.
pub spec fn Line.passes_near(self, reading: Original, tolerance: Int) -> Bool {
  (height, room) = (@scaled_height(reading.time), tolerance * @scale())
  @from.time <= reading.time <= @to.time
    and reading.value.exact().is_between(height - room, height + room, @scale())
}

pub fn Line.is_near(self, reading: Original, tolerance: Tolerance) -> Bool {
  claim result == @passes_near(reading, tolerance)

  if not @covers(reading.time) { return false }
  (height, scale) = @height_at(reading.time)
  (low, high) = reading.value.times(scale)
  room = i128(tolerance) * scale
  high - room <= height <= low + room
}

// The exact height, as a numerator and a denominator.
pub fn Line.height_at(self, time: Time) -> (i128, Int) {
  claim result.0 == @scaled_height(time) and result.1 == @scale()

  scale = max(@to.time - @from.time, 1)
  (i128(@from.value) * scale + i128(@to.value - @from.value) * (time - @from.time), scale)
}

// The height, rounded to the nearest millionth.
pub spec fn Line.rounded_height(self, time: Int) -> Int {
  opaque
  (2 * @scaled_height(time) + @scale()).floor_div(2 * @scale())
}

pub proof fn ends_are_exact(line: Line) {
  claim line.rounded_height(line.from.time) == line.from.value
  claim line.rounded_height(line.to.time) == line.to.value
}

pub proof fn rounding_keeps_order(line: Line, earlier: Int, later: Int) {
  require earlier <= later
  claim if line.from.value < line.to.value {
    line.rounded_height(earlier) <= line.rounded_height(later)
  } else {
    line.rounded_height(earlier) >= line.rounded_height(later)
  }
}

pub fn Line.value_at(self, time: Time) -> Value {
  require @covers(time)
  claim result == @rounded_height(time)
  claim -@scale() <= 2 * (result * @scale() - @scaled_height(time)) <= @scale()

  // Rounding never takes the answer outside a reading's tolerance.
  claim every value: Value, tolerance: Tolerance {
    if @passes_near(Original { time, value: Numeral { millionths: value } }, tolerance) {
      value - tolerance <= result <= value + tolerance
    }
  }

  (height, scale) = @height_at(time)
  Value((2 * height + scale).floor_div(2 * scale))
}
