// The straight lines that a signal is stored as.
import ./units { Period, Time, Tolerance, Value }

// A reading. Those that lines start and end at are the kept points.
pub data Point { time: Time, value: Value }

// A reading with an outage on both sides is a line of no length.
pub data Line { from: Point, to: Point } where from.time < to.time or from == to

pub fn Line.period(self) -> Period { Period { from: @from.time, to: @to.time } }

pub fn Line.covers(self, time: Int) -> Bool { @from.time <= time <= @to.time }

// The line's exact height at a time is the fraction `scaled_height(time) / scale()`.
pub spec fn Line.scale(self) -> Int { max(@to.time - @from.time, 1) }

pub spec fn Line.scaled_height(self, time: Int) -> Int {
  @from.value * @scale() + (@to.value - @from.value) * (time - @from.time)
}

// The line covers the reading's time, and its exact height there is within the tolerance.
pub spec fn Line.passes_near(self, reading: Point, tolerance: Int) -> Bool {
  @from.time <= reading.time <= @to.time
    and (reading.value - tolerance) * @scale() <= @scaled_height(reading.time)
    and @scaled_height(reading.time) <= (reading.value + tolerance) * @scale()
}

pub fn Line.is_near(self, reading: Point, tolerance: Tolerance) -> Bool {
  claim result == @passes_near(reading, tolerance)

  if not @covers(reading.time) { return false }
  (height, scale) = @height_at(reading.time)
  i128(reading.value - tolerance) * scale <= height <= i128(reading.value + tolerance) * scale
}

// The exact height, as a numerator and a denominator.
pub fn Line.height_at(self, time: Time) -> (i128, Int) {
  claim result.0 == @scaled_height(time) and result.1 == @scale()

  scale = max(@to.time - @from.time, 1)
  (i128(@from.value) * scale + i128(@to.value - @from.value) * (time - @from.time), scale)
}

// The height, rounded to the nearest millionth.
pub spec fn Line.rounded_height(self, time: Int) -> Int {
  opaque
  (2 * @scaled_height(time) + @scale()).floor_div(2 * @scale())
}

pub proof fn ends_are_exact(line: Line) {
  claim line.rounded_height(line.from.time) == line.from.value
  claim line.rounded_height(line.to.time) == line.to.value
}

pub proof fn rounding_keeps_order(line: Line, earlier: Int, later: Int) {
  require earlier <= later
  claim if line.from.value < line.to.value {
    line.rounded_height(earlier) <= line.rounded_height(later)
  } else {
    line.rounded_height(earlier) >= line.rounded_height(later)
  }
}

pub fn Line.value_at(self, time: Time) -> Value {
  require @covers(time)
  claim result == @rounded_height(time)
  claim -@scale() <= 2 * (result * @scale() - @scaled_height(time)) <= @scale()

  // Rounding never takes the answer outside a reading's tolerance.
  claim every value: Value, tolerance: Tolerance {
    if @passes_near(Point { time, value }, tolerance) {
      value - tolerance <= result <= value + tolerance
    }
  }

  (height, scale) = @height_at(time)
  Value((2 * height + scale).floor_div(2 * scale))
}
