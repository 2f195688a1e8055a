// Local time, and the hours, days and months that it cuts a period into.
import time { Date }
import tzdata
import zone { Offset, Zone }
import ./units { Period, Time }

const minute = 60_000

// A day or a month has no fixed length.
pub table Step    | word: Str | length: Int? {
  five_minutes    | "5m"      | 5 * minute
  ten_minutes     | "10m"     | 10 * minute
  fifteen_minutes | "15m"     | 15 * minute
  thirty_minutes  | "30m"     | 30 * minute
  hour            | "hour"    | 60 * minute
  day             | "day"     | none
  month           | "month"   | none
}

// The clocks and the calendar of one time zone.
pub type Calendar { zone: Zone }

pub fn Calendar.utc() -> Calendar { Calendar { zone: Zone.new_utc() } }

// Takes an IANA name, or a fixed offset such as +05:30.
pub fn Calendar.named(name: Str) -> Calendar? {
  seconds = offset_seconds(name) else return Calendar { zone: try tzdata.load(name) }
  Calendar { zone: Zone.from_changes(Offset { seconds, name }, []) }
}

fn offset_seconds(text: Str) -> Int? {
  ['+' | '-', _, _, ':', _, _] = text.bytes else return none
  seconds = (try time.TimeOfDay.parse(text.bytes[1..])).ms_since_midnight() / 1000
  if text.starts_with("-") { -seconds } else { seconds }
}

// RFC 3339 has no seconds in an offset. They go into the time of day, so the instant stays exact.
pub fn Calendar.time_text(self, at: Time) -> Text {
  time.Timestamp.of(Moment.from_ms(at)).format_with_offset(@offset_at(at) / minute)
}

// The first instant at which the calendar has reached the date. That may not be a Time.
pub fn Calendar.start_of(self, date: Date) -> Int { @zone.start_of_day(date).ms() }

pub fn Calendar.end_of(self, date: Date) -> Int {
  // The last day of 9999 has no next one, and no zone changes its clocks on it.
  if date.plus_days(1) is some(next) { @start_of(next) } else { @start_of(date) + 24 * 60 * minute }
}

// The parts run from one end of the whole to the other, each starting where the last one ended.
pub spec fn fills(parts: [Period], whole: Period) -> Bool {
  (parts.first()?.from else whole.to) == whole.from
    and (parts.last()?.to else whole.from) == whole.to
    and (every part in parts { whole.from <= part.from < part.to <= whole.to })
    and every i in 1..parts.size { parts[i - 1].to == parts[i].from }
}

// Cuts the period wherever a step starts. Returns none if that makes more than `limit` parts.
pub fn Calendar.split(self, whole: Period, step: Step, limit: Size) -> List<Period>? {
  claim if result is some(parts) { fills(parts, whole) and parts.size <= limit }

  // There's no hole: each millisecond is in a part.
  claim if result is some(parts) {
    every at in whole.from..whole.to {
      any part in parts { part.from <= at < part.to }
    }
  }

  // There's no overlap, even between parts that aren't neighbors.
  claim if result is some(parts) {
    every j in 0..parts.size {
      every i in 0..j { parts[i].to <= parts[j].from }
    }
  }

  var parts = List<Period>(), from = whole.from
  while from < whole.to {
    if parts.size == limit { return none }
    to = min(@next_start(step, from), whole.to)
    parts.push(Period { from, to })
    from = to
  }

  parts
}

fn Calendar.next_start(self, step: Step, after: Time) -> Int {
  claim result > after

  if step.length is some(length) { return @next_multiple(length, after) }

  // If the clocks have gone back across midnight, the date that they show has already ended.
  var date = @zone.to_local(Moment.from_ms(after)).date
  loop {
    if step == :month { date = date.year_month().last_day() }
    end = @end_of(date)
    if end > after { return end }
    date = date.plus_days(1) else return Int.max_value()
  }
}

// The next instant at which the clocks show a whole number of these lengths since midnight.
fn Calendar.next_multiple(self, length: Int, after: Time) -> Int {
  require length > 0
  claim result > after

  var from = after + 1
  loop {
    invariant from > after

    found = from + (-from - @offset_at(from)).floor_mod(length)
    change = @zone.next_change(Moment.from_ms(from))?.ms() else return found
    if found < change { return found }
    from = change
  }
}

fn Calendar.offset_at(self, at: Int) -> Int { @zone.offset_at(Moment.from_ms(at)).seconds * 1000 }
