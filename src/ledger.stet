// One signal's energy and peak in each of a report's periods, from one pass over its lines.
import ./door { Settings }
import ./drawing { Drawing }
import ./energy { Energy, Meter, final_energy_stays, true_area, true_time }
import ./guarantees { are_storable, drawn, kept_for_good }
import ./lines { Line, Original, Rounded, ends_are_exact, rounding_keeps_order }
import ./units { Millis, Period, Tolerance, Value }

pub type Row {
  pub readonly meter: Meter,
  pub readonly peak: Value? = none,  // None if the whole period is a gap.
}
  // No line is above the peak at any millisecond of the period, and one of them reaches it.
  claim every line in @meter.added {
    every time: Int {
      if is_during(line, @meter.period, time) {
        @peak is some(peak) and line.rounded_height(time) <= peak
      }
    }
  }

  claim if @peak is some(peak) {
    any line in @meter.added { reaches(line, @meter.period, peak) }
  }

spec fn is_during(line: Line, period: Period, time: Int) -> Bool {
  line.from.time <= time <= line.to.time and period.from <= time <= period.to
}

spec fn reaches(line: Line, period: Period, value: Int) -> Bool {
  any time: Int {
    is_during(line, period, time) and line.rounded_height(time) == value
  }
}

pub spec fn overlapping(found: [Line], period: Period) -> List<Line> {
  found.filter(line => line.period().overlaps(period))
}

fn Row.add(edit self, line: Line) {
  claim @meter.added == old @meter.added + [line]
  claim @meter.period == old @meter.period and @meter.tolerance == old @meter.tolerance

  @meter.add(line)
  part = line.period().within(@meter.period) else return
  highest = highest_value(line, part)
  @peak = max(@peak else highest, highest)
}

// Most lines are wholly inside a period, and need no division.
fn highest_value(line: Line, part: Period) -> Value {
  require line.covers(part.from), line.covers(part.to)
  claim result == line.rounded_height(part.from) or result == line.rounded_height(part.to)
  claim every time in part.from..=part.to { line.rounded_height(time) <= result }

  proof ends_are_exact(line)
  prove every time in part.from..=part.to {
    line.rounded_height(time)
      <= line.rounded_height(if line.from.value < line.to.value { part.to } else { part.from })
  } by {
    rounding_keeps_order(line, part.from, time)
    rounding_keeps_order(line, time, part.to)
  }

  if part == line.period() { return max(line.from.value, line.to.value) }
  line.value_at(if line.from.value < line.to.value { part.to } else { part.from })
}

pub type Ledger {
  pub readonly rows: List<Row>,
  first: Size = 0,  // The first row that the last line could overlap. The next line starts near it.
  added: ProofOnly<List<Line>> = proof_only([]),
}
  claim @first <= @rows.size
  claim every j in 0..@rows.size {
    every i in 0..j { @rows[i].meter.period.to <= @rows[j].meter.period.from }
  }

  // Each row has just the lines that `energy` would add up for its period.
  claim every row in @rows { row.meter.added == overlapping(@added, row.meter.period) }

pub fn Ledger.new(periods: [Period], tolerance: Tolerance) -> Ledger {
  proved require every j in 0..periods.size {
    every i in 0..j { periods[i].to <= periods[j].from }
  }

  claim result.added.is_empty() and result.rows.size == periods.size
  claim every i, row in result.rows {
    row.meter.period == periods[i] and row.meter.tolerance == tolerance
  }

  Ledger { rows: periods.map(period => Row { meter: Meter.new(period, tolerance) }) }
}

// Adds the line to each row that it overlaps, even if that's only at one end.
pub fn Ledger.add(edit self, line: Line) {
  claim @added == old @added + [line] and @rows.size == old @rows.size
  claim every i, row in @rows {
    row.meter.period == (old @rows)[i].meter.period
      and row.meter.tolerance == (old @rows)[i].meter.tolerance
  }

  spec before = @rows
  var at = @first
  while at > 0 and @rows[at - 1].meter.period.to >= line.from.time { at -= 1 }
  while at < @rows.size and @rows[at].meter.period.to < line.from.time {
    invariant at == 0 or @rows[at - 1].meter.period.to < line.from.time

    at += 1
  }

  @first = at
  while at < @rows.size and @rows[at].meter.period.from <= line.to.time {
    invariant every i in @first..at { before[i].meter.period.from <= line.to.time }
    invariant every i, row in @rows {
      row.meter.period == before[i].meter.period
        and row.meter.tolerance == before[i].meter.tolerance
        and row.meter.added
          == if @first <= i < at { before[i].meter.added + [line] } else { before[i].meter.added }
    }

    @rows[at].add(line)
    at += 1
  }

  @added = proof_only(@added + [line])
}

pub fn Ledger.energy(self, at: Size) -> Energy {
  require at < @rows.size

  // Given a signal's lines that overlap the whole report, the original readings' energy is within
  // the row's bound, and the times are theirs.
  spec period = @rows[at].meter.period
  spec tolerance = @rows[at].meter.tolerance
  claim every readings: List<Original>, max_gap: Millis, whole: Period {
    found = drawn(readings, Settings { tolerance, max_gap }).lines()
    if are_storable(readings, tolerance)
        and is_part_of(period, whole)
        and @added == overlapping(found, whole) {
      result.has(true_area(readings, max_gap, period))
        and result.covered == true_time(readings, max_gap, period)
        and result.covered + result.missing == period.length()
    }
  } by {
    if is_part_of(period, whole) {
      none_is_left_out(drawn(readings, Settings { tolerance, max_gap }).lines(), whole, period)
    }
  }

  @rows[at].meter.energy()
}

spec fn is_part_of(part: Period, whole: Period) -> Bool {
  whole.from <= part.from and part.to <= whole.to
}

proof fn none_is_left_out(found: [Line], whole: Period, part: Period) {
  require is_part_of(part, whole)
  claim overlapping(overlapping(found, whole), part) == overlapping(found, part)

  if found.size > 0 { none_is_left_out(found[..found.size - 1], whole, part) }
}

// A final row stays final, and has the same figures, whatever readings follow. Sealing makes no
// difference to the lines or the door, by `sealing_changes_nothing`.
pub proof fn final_rows_never_change(drawing: Drawing, later: [Rounded], before: Row, after: Row) {
  spec period = before.meter.period
  spec found = drawing.after_all(later).lines()

  require drawing.is_final_at(period.to)
  require after.meter.period == period, after.meter.tolerance == before.meter.tolerance
  require before.meter.added == overlapping(drawing.lines(), period)
  require after.meter.added == overlapping(found, period)

  claim drawing.after_all(later).is_final_at(period.to)
  claim after.meter.energy() == before.meter.energy()
  claim after.peak == before.peak

  final_energy_stays(drawing, later, before.meter, after.meter)
  if drawing.door is some(door) {
    kept_for_good(drawing, door.line.from, later)
    peak_is_no_lower(before, drawing.lines(), after, found, drawing.finished.size)
    peak_is_no_lower(after, found, before, drawing.lines(), drawing.finished.size)
  }
}

// The lines are the same up to a kept point that's at or after the period's end.
proof fn peak_is_no_lower(row: Row, found: [Line], other: Row, others: [Line], count: Int) {
  spec period = row.meter.period

  require other.meter.period == period
  require row.meter.added == overlapping(found, period)
  require other.meter.added == overlapping(others, period)
  require 0 <= count < found.size, count < others.size, found[..count] == others[..count]

  spec kept = others[count].from

  require period.to <= kept.time
  require every i in count..found.size { found[i].from == kept or kept.time < found[i].from.time }

  claim if row.peak is some(peak) { other.peak is some(higher) and peak <= higher }

  ends_are_exact(others[count])
  prove every i in 0..found.size {
    every time: Int {
      if is_during(found[i], period, time) {
        other.peak is some(higher) and found[i].rounded_height(time) <= higher
      }
    }
  } by {
    ends_are_exact(found[i])
  }
}
