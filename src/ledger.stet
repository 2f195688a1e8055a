// One signal's energy and peak in each of a report's periods, from one pass over its lines.
import ./energy { Meter }
import ./lines { Line }
import ./units { Period, Tolerance, Value }

pub type Row {
  pub readonly meter: Meter,
  pub readonly peak: Value? = none,  // None if the whole period is a gap.
}

fn Row.add(edit self, line: Line) {
  @meter.add(line)
  part = line.period().within(@meter.period) else return
  highest = highest_value(line, part)
  @peak = max(@peak else highest, highest)
}

// Most lines are wholly inside a period, and need no division.
fn highest_value(line: Line, part: Period) -> Value {
  if part == line.period() { return max(line.from.value, line.to.value) }
  line.value_at(if line.from.value < line.to.value { part.to } else { part.from })
}

pub type Ledger {
  pub readonly rows: List<Row>,
  first: Size = 0,  // The first row that the last line could overlap. The next line starts near it.
}

// Each period has to start where the one before it ends.
pub fn Ledger.new(periods: [Period], tolerance: Tolerance) -> Ledger {
  Ledger { rows: periods.map(period => Row { meter: Meter.new(period, tolerance) }) }
}

// Adds the line to each row that it overlaps, even if that's only at one end.
pub fn Ledger.add(edit self, line: Line) {
  var at = @first
  while at > 0 and @rows[at - 1].meter.period.to >= line.from.time { at -= 1 }
  while at < @rows.size and @rows[at].meter.period.to < line.from.time { at += 1 }
  @first = at
  while at < @rows.size and @rows[at].meter.period.from <= line.to.time {
    @rows[at].add(line)
    at += 1
  }
}
