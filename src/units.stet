// Times and values. Both are whole numbers of a small unit, so all arithmetic on them is exact.
import time

// The last millisecond of the year 9999, where RFC 3339 ends.
pub const max_time = 253_402_300_799_999

// Milliseconds since the start of 1970, UTC.
pub type Time = Int where 0 <= it <= max_time

// A length of time, in milliseconds.
pub type Millis = Int where 0 <= it <= max_time

// A trillion. A difference of two values plus a tolerance then fits in an Int, and its product
// with a length of time fits in an i128.
pub const max_value = 1_000_000_000_000_000_000

// Millionths of the signal's own unit, such as the watt.
pub type Value = Int where -max_value <= it <= max_value
pub type Tolerance = Value where it >= 0

// A period of time that includes both of its ends.
pub data Period { from: Time, to: Time } where from <= to

pub const all_time = Period { from: 0, to: max_time }

pub fn Period.length(self) -> Millis { @to - @from }

pub fn Period.has(self, at: Time) -> Bool { @from <= at <= @to }

pub fn Period.overlaps(self, other: Period) -> Bool { @from <= other.to and other.from <= @to }

pub fn Period.within(self, other: Period) -> Period? {
  if not @overlaps(other) { return none }
  Period { from: max(@from, other.from), to: min(@to, other.to) }
}

type Millionths = Decimal(6)
type Thousandths = Decimal(3)

const digit = ascii_set_where(c => c.is_digit())

// Never rounds. A reading's value may have more places, and is a Numeral.
pub fn parse_value(text: Str) -> Value? { Value.of((try Millionths.read(text)).units) }

// Reads an RFC 3339 timestamp, or a number of seconds since 1970. Never rounds.
pub fn parse_time(text: Str) -> Time? {
  if text.get(4) != '-' or text.get(7) != '-' {
    return Time.of(try (plain_millis(text.bytes) else Thousandths.read(text)?.units))
  }

  (seconds, nanoseconds) = (try time.Timestamp.read(text)).to_parts()

  // The text is what counts, since a Timestamp drops any digits after the ninth.
  fraction = text["1970-01-01T00:00:00".size..].strip_prefix(".") else ""
  if fraction[..fraction.skip(0, digit)].trim_end_chars("0").size > 3 { return none }
  Time.of(seconds * 1000 + nanoseconds / 1_000_000)
}

// A fast path for seconds that are up to 12 digits, and perhaps a point and up to 3 more.
fn plain_millis(text: [u8]) -> Int? {
  var units = 0, point = 0
  while point < min(text.size, 12) and text[point].is_digit() {
    units = units * 10 + (text[point] - '0')
    point += 1
  }

  if point == 0 or text.size > point + 4 { return none }
  if point == text.size { return units * 1000 }
  if text[point] != '.' { return none }
  for place in 1..=3 {
    byte = text.get(point + place) else '0'
    if not byte.is_digit() { return none }
    units = units * 10 + (byte - '0')
  }

  units
}

pub fn time_text(at: Time) -> Text { time.Timestamp.of(Moment.from_ms(at)).text() }

pub fn value_text(millionths: i128) -> Text { decimal_text(millionths, 6) }

pub fn seconds_text(millis: i128) -> Text { decimal_text(millis, 3) }

// A Decimal would do, but a total of energy needs more than its 64 bits.
fn decimal_text(units: i128, places: Size) -> Text {
  digits = units.abs().text().pad_start(places + 1, '0')
  point = digits.size - places
  whole = if units < 0 { "-{digits[..point]}" } else { "{digits[..point]}" }
  fraction = digits[point..].trim_end_chars("0")
  if fraction.is_empty() { whole } else { "{whole}.{fraction}" }
}
