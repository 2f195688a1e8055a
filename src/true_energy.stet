// The energy of the original readings, and the proof that a Meter's range has it.
part of energy

// The straight line between two readings, as they were written.
pub spec data Join { from: Original, to: Original } where from.time < to.time

spec fn Join.period(self) -> Period { Period { from: @from.time, to: @to.time } }

spec fn Join.height(self, time: Int) -> Fraction {
  @from.value.exact()
    .times(@to.time - time)
    .plus(@to.value.exact().times(time - @from.time))
    .over(@to.time - @from.time)
}

spec fn Join.doubled_area(self, part: Period) -> Fraction {
  @height(part.from).plus(@height(part.to)).times(part.to - part.from)
}

// The exact area, doubled, under straight lines through the readings, with outages left out.
pub spec fn true_area(readings: [Original], max_gap: Int, period: Period) -> Fraction {
  if readings.size < 2 { return Fraction { top: 0, bottom: 1 } }
  earlier = true_area(readings[..readings.size - 1], max_gap, period)
  joining = last_join(readings, max_gap) else return earlier
  earlier.plus(joining.doubled_area(clipped(joining.period(), period)))
}

// How much of the period those lines cover.
pub spec fn true_time(readings: [Original], max_gap: Int, period: Period) -> Int {
  if readings.size < 2 { return 0 }
  earlier = true_time(readings[..readings.size - 1], max_gap, period)
  joining = last_join(readings, max_gap) else return earlier
  earlier + clipped(joining.period(), period).length()
}

// The line between the last two readings, unless that's an outage.
spec fn last_join(readings: [Original], max_gap: Int) -> Join? {
  [.., from, to] = readings else return none
  if 0 < to.time - from.time <= max_gap { Join { from, to } } else { none }
}

// The part of a span that's in the period. It has no length if they don't overlap.
spec fn clipped(span: Period, period: Period) -> Period {
  Period {
    from: span.from.clamp(period.from, period.to),
    to: span.to.clamp(period.from, period.to),
  }
}

spec data Totals { least: Int, most: Int, covered: Int }

spec fn Totals.plus(self, own: Totals) -> Totals {
  Totals { least: @least + own.least, most: @most + own.most, covered: @covered + own.covered }
}

// What a line adds to a Meter, for this part of it.
spec fn share(line: Line, part: Period, tolerance: Tolerance) -> Totals {
  opaque

  claim result.least * line.scale() <= scaled_area(line, part, -tolerance)
  claim scaled_area(line, part, tolerance) <= result.most * line.scale()
  claim result.most - result.least <= 4 * (tolerance + 1) * result.covered
  claim result.covered == part.to - part.from
  claim if part.from == part.to { result.least == 0 and result.most == 0 }

  heights = line.scaled_height(part.from) + line.scaled_height(part.to)
  length = part.to - part.from
  low = heights.floor_div(line.scale()) - 2 * tolerance
  high = -(-heights).floor_div(line.scale()) + 2 * tolerance
  proof mul_monotonic(low * line.scale(), heights - 2 * tolerance * line.scale(), length)
  proof mul_monotonic(heights + 2 * tolerance * line.scale(), high * line.scale(), length)
  proof mul_monotonic(high - low, 4 * (tolerance + 1), length)
  Totals { least: low * length, most: high * length, covered: length }
}

// The sum of these lines' shares.
spec fn totals(found: [Line], period: Period, tolerance: Tolerance) -> Totals {
  last = found.last() else return Totals { least: 0, most: 0, covered: 0 }
  totals(found[..found.size - 1], period, tolerance)
    .plus(share(last, clipped(last.period(), period), tolerance))
}

// The range has the readings' area, and the time is theirs.
spec fn Totals.accounts_for(self, readings: [Original], max_gap: Int, period: Period) -> Bool {
  opaque
  true_area(readings, max_gap, period).is_between(@least, @most, 1)
    and @covered == true_time(readings, max_gap, period)
}

// The index of the reading that the open line starts at.
spec fn hinge(readings: [Original], settings: Settings) -> Int {
  claim 0 <= result and (result < readings.size or readings.size == 0)

  if readings.size < 2 { return 0 }
  earlier = readings[..readings.size - 1]
  if last_join(readings, settings.max_gap) is none { return readings.size - 1 }
  has_ended = drawn(readings, settings).finished != drawn(earlier, settings).finished
  if has_ended { readings.size - 2 } else { hinge(earlier, settings) }
}

// The open line holds every reading since the hinge, and there's no outage among them.
proof fn open_line_is_near(readings: [Original], settings: Settings) {
  require are_storable(readings, settings.tolerance), readings.size > 0

  spec start = hinge(readings, settings)
  claim drawn(readings, settings).door is some(door)
    and door.line.from == readings[start].rounded().point
    and door.line.to == readings[readings.size - 1].rounded().point
    and every i in start..readings.size { door.holds(readings[i], settings.tolerance) }
  claim every i in start + 1..readings.size {
    readings[i].time - readings[i - 1].time <= settings.max_gap
  }

  if readings.size > 1 {
    open_line_is_near(readings[..readings.size - 1], settings)
    if drawn(readings, settings).door is some(door) {
      hinge_is_held(door, readings[start], settings.tolerance)
    }
  }
}

proof fn lines_account_for_readings(readings: [Original], settings: Settings, period: Period) {
  require are_storable(readings, settings.tolerance)

  spec drawing = drawn(readings, settings)
  spec start = hinge(readings, settings)
  spec finished = totals(drawing.finished, period, settings.tolerance)
  claim totals(drawing.lines(), period, settings.tolerance)
    .accounts_for(readings, settings.max_gap, period)
  claim readings.size == 0 or finished.accounts_for(readings[..start + 1], settings.max_gap, period)

  if readings.size > 0 {
    earlier = readings[..readings.size - 1]
    lines_account_for_readings(earlier, settings, period)
    open_line_is_near(readings, settings)
    if drawing.door is some(door) {
      one_more_line(finished, door.line, readings, start, settings, period)
    }
  }
}

// The readings from `start` on are all near the line, with no outage among them.
spec fn runs_along(line: Line, readings: [Original], start: Int, settings: Settings) -> Bool {
  0 <= start < readings.size
    and line.from == readings[start].rounded().point
    and (every i in start..readings.size { line.passes_near(readings[i], settings.tolerance) })
    and every i in start + 1..readings.size {
      0 < readings[i].time - readings[i - 1].time <= settings.max_gap
    }
}

proof fn one_more_line(
  before: Totals,
  line: Line,
  readings: [Original],
  start: Int,
  settings: Settings,
  period: Period,
) {
  require runs_along(line, readings, start, settings)
  require line.to == readings[readings.size - 1].rounded().point
  require before.accounts_for(readings[..start + 1], settings.max_gap, period)
  claim before.plus(share(line, clipped(line.period(), period), settings.tolerance))
    .accounts_for(readings, settings.max_gap, period)

  own = share(line, clipped(line.period(), period), settings.tolerance)
  along_one_line(line, readings, start, settings, period, before.least, before.most)
  part = clipped(line.period(), period)
  unscaled(
    true_area(readings, settings.max_gap, period),
    before.least * line.scale() + scaled_area(line, part, -settings.tolerance),
    before.most * line.scale() + scaled_area(line, part, settings.tolerance),
    line.scale(),
    before.least + own.least,
    before.most + own.most,
  )
}

// The readings along a line add its area so far, give or take the tolerance.
proof fn along_one_line(
  line: Line,
  readings: [Original],
  start: Int,
  settings: Settings,
  period: Period,
  least: Int,
  most: Int,
) {
  require runs_along(line, readings, start, settings)
  require true_area(readings[..start + 1], settings.max_gap, period).is_between(least, most, 1)

  spec part = clipped(Period { from: line.from.time, to: readings[readings.size - 1].time }, period)
  claim true_area(readings, settings.max_gap, period).is_between(
    least * line.scale() + scaled_area(line, part, -settings.tolerance),
    most * line.scale() + scaled_area(line, part, settings.tolerance),
    line.scale(),
  )
  claim true_time(readings, settings.max_gap, period)
    == true_time(readings[..start + 1], settings.max_gap, period) + part.length()

  tolerance = settings.tolerance
  if readings.size > start + 1 {
    earlier = readings[..readings.size - 1]
    along_one_line(line, earlier, start, settings, period, least, most)
    joining = Join { from: readings[readings.size - 2], to: readings[readings.size - 1] }
    step = clipped(joining.period(), period)
    before = Period { from: part.from, to: step.from }
    areas_are_near(line, joining, step, tolerance)

    // The raised line's area grows by this step, and so does the lowered one's.
    areas_add_up(line, before, step, tolerance)
    areas_add_up(line, before, step, -tolerance)
    bounds_add_up(
      true_area(earlier, settings.max_gap, period),
      least * line.scale() + scaled_area(line, before, -tolerance),
      most * line.scale() + scaled_area(line, before, tolerance),
      joining.doubled_area(step),
      scaled_area(line, step, -tolerance),
      scaled_area(line, step, tolerance),
      line.scale(),
    )
  } else {
    scaled(true_area(readings, settings.max_gap, period), least, most, line.scale())
  }
}

proof fn areas_are_near(line: Line, joining: Join, part: Period, tolerance: Tolerance) {
  require line.passes_near(joining.from, tolerance), line.passes_near(joining.to, tolerance)
  require part.from == part.to
    or (joining.period().has(part.from) and joining.period().has(part.to))
  claim joining.doubled_area(part).is_between(
    scaled_area(line, part, -tolerance),
    scaled_area(line, part, tolerance),
    line.scale(),
  )

  if part.from < part.to {
    // The heights are near at both ends of the part.
    near_between_readings(line, joining, part.from, tolerance)
    near_between_readings(line, joining, part.to, tolerance)
    (first, last) = (joining.height(part.from), joining.height(part.to))
    (at_first, at_last) = (line.scaled_height(part.from), line.scaled_height(part.to))
    room = tolerance * line.scale()
    bounds_add_up(
      first,
      at_first - room,
      at_first + room,
      last,
      at_last - room,
      at_last + room,
      line.scale(),
    )

    // Both bounds still hold when they're multiplied by its length.
    heights = at_first + at_last
    bounds_multiply(
      first.plus(last),
      heights - 2 * room,
      heights + 2 * room,
      line.scale(),
      part.to - part.from,
    )
  }
}

proof fn areas_add_up(line: Line, first: Period, second: Period, raised_by: Int) {
  require first.to == second.from
  claim scaled_area(line, first, raised_by) + scaled_area(line, second, raised_by)
    == scaled_area(line, Period { from: first.from, to: second.to }, raised_by)
}

proof fn others_have_no_share(found: [Line], period: Period, tolerance: Tolerance) {
  spec overlapping = found.filter(line => line.period().overlaps(period))
  claim totals(overlapping, period, tolerance) == totals(found, period, tolerance)

  if found.size > 0 {
    others_have_no_share(found[..found.size - 1], period, tolerance)
  }
}

// Once a point is kept at or after a period's end, no reading changes that period's energy.
pub proof fn final_energy_stays(drawing: Drawing, later: [Rounded], before: Meter, after: Meter) {
  spec period = before.period
  spec found = drawing.after_all(later).lines()

  require drawing.is_final_at(period.to)
  require after.period == period, after.tolerance == before.tolerance
  require before.added == drawing.lines().filter(line => line.period().overlaps(period))
  require after.added == found.filter(line => line.period().overlaps(period))

  claim after.energy() == before.energy()

  if drawing.door is some(door) { kept_for_good(drawing, door.line.from, later) }
  others_have_no_share(drawing.lines(), period, before.tolerance)
  others_have_no_share(found, period, before.tolerance)

  // Both meters have just the shares of the lines that were already finished.
  later_ones_have_no_share(drawing.lines(), drawing.finished.size, period, before.tolerance)
  later_ones_have_no_share(found, drawing.finished.size, period, before.tolerance)
}

proof fn later_ones_have_no_share(found: [Line], count: Int, period: Period, tolerance: Tolerance) {
  require 0 <= count <= found.size
  require every i in count..found.size { period.to <= found[i].from.time }
  claim totals(found, period, tolerance) == totals(found[..count], period, tolerance)

  if found.size > count {
    later_ones_have_no_share(found[..found.size - 1], count, period, tolerance)
  }
}
