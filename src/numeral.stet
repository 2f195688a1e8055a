// A reading's value as it was written, which may have any number of places.
import ./fractions { Fraction }
import ./units { Millis, Value, max_time, max_value, parse_value }

// A digit has the sign of its number.
pub type Digit = i8 where -9 <= it <= 9

pub data Numeral {
  millionths: Value,         // The value, cut off after its sixth place.
  digits: List<Digit> = [],  // The places after that.
} where digits.is_empty() or -max_value < millionths < max_value

// The exact value, in millionths.
pub spec fn Numeral.exact(self) -> Fraction { after_point(@digits).plus_whole(@millionths) }

// What these digits are worth after a decimal point.
spec fn after_point(digits: [Digit]) -> Fraction {
  claim -result.bottom < result.top < result.bottom

  first = digits.first() else return Fraction { top: 0, bottom: 1 }
  after_point(digits[1..]).plus_whole(first).over(10)
}

// Whether a value is below (-1), at (0) or above (1) the millionth that it's rounded to. It's a
// number, and not a variant, so that it takes only one byte in the log.
pub type Side = Int where -1 <= it <= 1

// Returns the nearest millionth. An exact half goes away from zero.
pub fn Numeral.rounded(self) -> (Value, Side) {
  claim never panics
  claim terminates

  spec value = @exact()
  claim 2 * (value.top - result.0 * value.bottom).abs() <= value.bottom
  claim 2 * (value.top.abs() - result.0.abs() * value.bottom) < value.bottom
  claim result.1 == (value.top - result.0 * value.bottom).sign()

  if @digits.is_empty() { return (@millionths, 0) }
  (low, high) = @times(2)
  nearest = Value(if low >= 0 { (low + 1) / 2 } else { (high - 1) / 2 })
  (nearest, if low < 2 * nearest { -1 } else if high > 2 * nearest { 1 } else { 0 })
}

// The exact product in millionths, rounded down and rounded up. That's enough to compare the value
// with any fraction that has this denominator.
pub fn Numeral.times(self, scale: Millis) -> (i128, i128) {
  claim never panics
  claim terminates
  claim @exact().times(scale).has_floor(result.0) and @exact().times(scale).has_ceiling(result.1)

  var low = 0, high = 0
  for at, digit in reverse @digits {
    invariant -scale <= low <= high <= scale
    invariant after_point(@digits[at..]).times(scale).has_floor(low)
    invariant after_point(@digits[at..]).times(scale).has_ceiling(high)

    low = (digit * scale + low).floor_div(10)
    high = (digit * scale + high).ceil_div(10)
  }

  whole = i128(@millionths) * scale
  (whole + low, whole + high)
}

const digit_set = ascii_set_where(c => c.is_digit())

// A line's height is 0, or at least `1 / max_time` of a millionth from it. So once a value starts
// with this many zeros after its sixth place, more of them make no difference to any comparison.
const telling_zeros = max_time.text().size

// Reads what `parse_value` does, but with any number of places and any exponent.
pub fn Numeral.parse(text: Str) -> Numeral? {
  if parse_value(text) is some(millionths) { return Numeral { millionths } }

  (sign, unsigned) = cut_sign(text.bytes)
  (whole, after_whole) = cut_digits(unsigned)
  (fraction, rest) = cut_digits(after_whole.strip_prefix(".") else after_whole)
  if whole.is_empty() and fraction.is_empty() { return none }

  // Any exponent beyond this gives a value that's out of range, or has all the telling zeros.
  exponent = try parse_exponent(rest, limit: text.size + 6 + telling_zeros)

  // This counts the digits that are still to come, up to the sixth place.
  var wanted = whole.size + exponent + 6, millionths: Value = 0, digits = List<Digit>()
  if wanted < 0 { digits.grow_by(min(-wanted, telling_zeros), 0) }
  for part in [whole, fraction] {
    for byte in part {
      digit = Digit(sign * (byte - '0'))
      if wanted > 0 { millionths = try with_digit(millionths, digit) } else { digits.push(digit) }
      wanted -= 1
    }
  }

  for _ in 0..wanted { millionths = try with_digit(millionths, 0) }
  while digits.last() == 0 { _ = digits.pop() }
  if millionths.abs() == max_value and not digits.is_empty() { return none }
  Numeral { millionths, digits }
}

fn with_digit(value: Value, digit: Digit) -> Value? { Value.of(i128(value) * 10 + digit) }

// An empty text is the exponent 0. One that's further from 0 than the limit is read as the limit.
fn parse_exponent(text: [u8], limit: Size) -> Int? {
  if text.is_empty() { return 0 }
  if text[0] is not 'e' | 'E' { return none }
  (sign, unsigned) = cut_sign(text[1..])
  (written, rest) = cut_digits(unsigned)
  if written.is_empty() or not rest.is_empty() { return none }
  var exponent = 0
  for byte in written { exponent = min(exponent * 10 + (byte - '0'), limit) }
  sign * exponent
}

fn cut_sign(text: [u8]) -> (Int, [u8]) {
  if text.strip_prefix("-") is some(rest) { return (-1, rest) }
  (1, text.strip_prefix("+") else text)
}

fn cut_digits(text: [u8]) -> ([u8], [u8]) {
  end = text.skip(0, digit_set)
  (text[..end], text[end..])
}
