// What holds of a whole run of readings, where the program's own claims are about one step.
import ./door { Settings }
import ./drawing { Chart, Drawing }
import ./lines { Line, Original, Point, Rounded }
import ./numeral { Numeral }
import ./state { Reading }
import ./units { Tolerance }

pub spec data Sent { signal: Size, original: Original }

// However the signals' readings are mixed, and whichever come late, each signal is drawn from just
// those of its own that were the newest when they came, and could be rounded within its tolerance.
pub proof fn signals_are_apart(chart: Chart, sent: [Sent], id: Size, settings: Settings) {
  require chart.drawings.get(id) == Drawing.blank(settings)

  spec own = accepted(sent, id, settings.tolerance)
  claim chart.after_all(sent.map(each => Reading.of(each.signal, each.original))).drawings[id]
    == drawn(own, settings)
  claim are_storable(own, settings.tolerance)

  if sent.size > 0 {
    signals_are_apart(chart, sent[..sent.size - 1], id, settings)
  }
}

spec fn accepted(sent: [Sent], id: Size, tolerance: Tolerance) -> List<Original> {
  Sent { signal, original } = sent.last() else return []
  earlier = accepted(sent[..sent.size - 1], id, tolerance)
  is_late = earlier.last() is some(latest) and original.time <= latest.time
  is_refused = is_late or not original.rounded().fits(tolerance)
  if signal != id or is_refused { earlier } else { earlier + [original] }
}

// They're in order of time, and each can be rounded within the tolerance.
pub spec fn are_storable(readings: [Original], tolerance: Tolerance) -> Bool {
  (every i in 1..readings.size { readings[i - 1].time < readings[i].time })
    and every reading in readings { reading.rounded().fits(tolerance) }
}

pub spec fn drawn(readings: [Original], settings: Settings) -> Drawing {
  claim result.settings == settings

  last = readings.last() else return Drawing.blank(settings)
  drawn(readings[..readings.size - 1], settings).after(last.rounded())
}

pub proof fn lines_keep_the_rules(readings: [Original], settings: Settings) {
  require are_storable(readings, settings.tolerance)

  spec found = drawn(readings, settings).lines()

  // Every reading lies within the tolerance of a line.
  claim every reading in readings {
    any line in found { line.passes_near(reading, settings.tolerance) }
  }

  // No line crosses an outage or reaches into one, and there's no gap where there was no outage.
  claim every i in 1..readings.size {
    if readings[i].time - readings[i - 1].time > settings.max_gap {
      every line in found { avoids(line, readings[i - 1], readings[i]) }
    } else {
      any line in found { spans(line, readings[i - 1], readings[i]) }
    }
  }

  // Each line starts where the last one ended or after an outage, so a time has only one value.
  claim every i in 1..found.size { follows(found[i - 1], found[i], settings.max_gap) }

  // Every kept point is one of the readings, rounded.
  claim every line in found {
    has_point(readings, line.from) and has_point(readings, line.to)
  }

  lines_are_in_order(readings, settings)
  readings_are_held(readings, settings)
  breaks_are_outages(readings, settings)
}

// The value that's given for a stored reading's time is within its tolerance, though it's rounded.
pub proof fn values_are_near(readings: [Original], settings: Settings, index: Size) {
  require are_storable(readings, settings.tolerance), index < readings.size

  spec reading = readings[index]
  claim any line in drawn(readings, settings).lines() {
    line.covers(reading.time)
      and is_within(reading, line.rounded_height(reading.time), settings.tolerance)
  }

  // One line is near the millionths on both sides, and rounding can't take it away from either.
  (time, rounded, tolerance) = (reading.time, reading.rounded(), settings.tolerance)
  floor = Original { time, value: Numeral { millionths: rounded.floor() } }
  ceiling = Original { time, value: Numeral { millionths: rounded.ceiling() } }
  held_together(readings, settings, index, floor, ceiling)
  prove every line: Line {
    if line.passes_near(floor, tolerance) and line.passes_near(ceiling, tolerance) {
      is_within(reading, line.rounded_height(time), tolerance)
    }
  } by {
    prove rounded.ceiling() - tolerance <= line.value_at(time) <= rounded.floor() + tolerance
  }
}

// A reading is only refused for its places if its own point would be outside the tolerance.
pub proof fn only_a_miss_is_refused(reading: Original, tolerance: Tolerance) {
  claim reading.rounded().fits(tolerance)
    == is_within(reading, reading.rounded().point.value, tolerance)
  claim reading.rounded().fits(tolerance) or tolerance == 0
}

spec fn is_within(reading: Original, value: Int, tolerance: Int) -> Bool {
  reading.value.exact().is_between(value - tolerance, value + tolerance, 1)
}

// A reading that was stored, or counted as already held, stays within the tolerance whatever
// follows.
pub proof fn held_for_good(drawing: Drawing, reading: Original, later: [Rounded]) {
  require drawing.holds(reading)
  claim drawing.after_all(later).holds(reading)
  claim any line in drawing.after_all(later).lines() {
    line.passes_near(reading, drawing.settings.tolerance)
  }

  if later.size > 0 { held_for_good(drawing, reading, later[..later.size - 1]) }
}

// Whatever follows, the finished lines stay, and the others start at the last kept point or later.
pub proof fn kept_for_good(drawing: Drawing, kept: Point, later: [Rounded]) {
  require drawing.door is some(door) and door.line.from == kept

  spec found = drawing.after_all(later).lines()
  spec count = drawing.finished.size
  claim drawing.after_all(later).is_final_at(kept.time)
  claim count < found.size and found[..count] == drawing.finished and found[count].from == kept
  claim every i in count..found.size { found[i].from == kept or kept.time < found[i].from.time }

  if later.size > 0 { kept_for_good(drawing, kept, later[..later.size - 1]) }
}

// A run is killed with some of its readings in the log, and the sender starts again from there or
// from anywhere earlier. That ends just as an uninterrupted run does.
pub proof fn restart_changes_nothing(
  chart: Chart,
  readings: [Reading],
  logged: Size,
  resent_from: Size,
) {
  require resent_from <= logged <= readings.size
  claim chart.after_all(readings[..logged]).after_all(readings[resent_from..])
    == chart.after_all(readings)

  // The readings that are sent again are all refused, and the rest then go as they would have.
  restarted = chart.after_all(readings[..logged])
  none_is_accepted_twice(chart, readings[..logged])
  refusals_change_nothing(restarted, readings[resent_from..logged])
}

// A restart may seal at other times, and that makes no difference to the lines.
pub proof fn sealing_changes_nothing(drawing: Drawing, later: [Rounded]) {
  spec sealed = drawing.after_seal().after_all(later)
  claim drawing.after_all(later)
    == Drawing { ..sealed, finished: drawing.finished + sealed.finished }

  if later.size > 0 { sealing_changes_nothing(drawing, later[..later.size - 1]) }
}

proof fn none_is_accepted_twice(chart: Chart, readings: [Reading]) {
  claim every reading in readings { not chart.after_all(readings).accepts(reading) }

  if readings.size > 0 { none_is_accepted_twice(chart, readings[..readings.size - 1]) }
}

proof fn refusals_change_nothing(chart: Chart, readings: [Reading]) {
  require every reading in readings { not chart.accepts(reading) }
  claim chart.after_all(readings) == chart

  if readings.size > 0 {
    refusals_change_nothing(chart, readings[..readings.size - 1])
  }
}

proof fn lines_are_in_order(readings: [Original], settings: Settings) {
  require are_storable(readings, settings.tolerance)

  spec drawing = drawn(readings, settings)
  claim if drawing.door is some(door) {
    readings.last()?.rounded().point == door.line.to
      and has_point(readings, door.line.from)
      and if drawing.finished.last() is some(last) { follows(last, door.line, settings.max_gap) }
  } else {
    readings.size == 0 and drawing.finished.size == 0
  }

  claim every reading in readings { reading.time <= readings[readings.size - 1].time }
  claim every line in drawing.finished {
    drawing.door is some(door)
      and line.to.time <= door.line.from.time
      and has_point(readings, line.from)
      and has_point(readings, line.to)
  }

  claim every i in 1..drawing.finished.size {
    follows(drawing.finished[i - 1], drawing.finished[i], settings.max_gap)
  }

  if readings.size > 0 { lines_are_in_order(readings[..readings.size - 1], settings) }
}

proof fn readings_are_held(readings: [Original], settings: Settings) {
  require are_storable(readings, settings.tolerance)
  claim every reading in readings { drawn(readings, settings).holds(reading) }

  if readings.size > 0 {
    earlier = readings[..readings.size - 1]
    readings_are_held(earlier, settings)
    lines_are_in_order(earlier, settings)
  }
}

proof fn held_together(
  readings: [Original],
  settings: Settings,
  index: Size,
  a: Original,
  b: Original,
) {
  require are_storable(readings, settings.tolerance), index < readings.size
  require readings[index].rounded().spans(a), readings[index].rounded().spans(b)

  spec drawing = drawn(readings, settings)
  spec tolerance = settings.tolerance
  claim (drawing.door is some(door) and door.holds(a, tolerance) and door.holds(b, tolerance))
    or any line in drawing.finished {
      line.passes_near(a, tolerance) and line.passes_near(b, tolerance)
    }

  earlier = readings[..readings.size - 1]
  lines_are_in_order(earlier, settings)
  if index < earlier.size { held_together(earlier, settings, index, a, b) }
}

proof fn breaks_are_outages(readings: [Original], settings: Settings) {
  require are_storable(readings, settings.tolerance)

  spec drawing = drawn(readings, settings)
  claim every i in 1..readings.size {
    if readings[i].time - readings[i - 1].time > settings.max_gap {
      (drawing.door is some(door) and door.line.from.time >= readings[i].time)
        and every line in drawing.finished { avoids(line, readings[i - 1], readings[i]) }
    } else {
      (drawing.door is some(door) and door.line.from.time <= readings[i - 1].time)
        or any line in drawing.finished { spans(line, readings[i - 1], readings[i]) }
    }
  }

  if readings.size > 0 {
    earlier = readings[..readings.size - 1]
    breaks_are_outages(earlier, settings)
    lines_are_in_order(earlier, settings)
  }
}

spec fn has_point(readings: [Original], point: Point) -> Bool {
  any reading in readings { reading.rounded().point == point }
}

spec fn avoids(line: Line, earlier: Original, later: Original) -> Bool {
  line.to.time <= earlier.time or later.time <= line.from.time
}

spec fn spans(line: Line, earlier: Original, later: Original) -> Bool {
  line.from.time <= earlier.time and later.time <= line.to.time
}

pub spec fn follows(earlier: Line, later: Line, max_gap: Int) -> Bool {
  earlier.to == later.from or later.from.time - earlier.to.time > max_gap
}
