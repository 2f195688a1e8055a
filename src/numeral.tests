import ./units { value_text }

fn rounded(text: Str) -> (Int, Side)? { (try Numeral.parse(text)).rounded() }

test rounded {
  "-12.5"                         => (-12_500_000, 0)
  "1003.3000000000001"            => (1_003_300_000, 1)
  "1999.9999999999998"            => (2_000_000_000, -1)
  "1234.5678905"                  => (1_234_567_891, -1)
  "-1.23456785E+1"                => (-12_345_679, 1)
  "500.00000049999999999999999999999999999999999999" => (500_000_000, 1)
  "-0.0000004"                    => (0, -1)
  "-.0000005"                     => (-1, 1)
  "4.547473508864641e-13"         => (0, 1)
  "5e-324"                        => (0, 1)
  "-1e-99999999999999999999999"   => (0, -1)
  "0e99999999999999999999999"     => (0, 0)
  "0e-99999999999999999999999"    => (0, 0)
  "+1.50000000e+0002"             => (150_000_000, 0)
  "-999999999999.9999996"         => (-1_000_000_000_000_000_000, 1)
  "1.0000000000000000000000e0012" => (max_value, 0)
  "1000000000000.0000001"         => none
  "-1000000000000.00000000000000000000000000000000001" => none
  "1e400"                         => none
  "1e99999999999999999999999"     => none
}

test "what isn't a number is refused" {
  expect Numeral.parse(each("", ".", "-", "e5", ".e5", "NaN", "inf", "-Infinity", "0x1p3")) is none
  expect Numeral.parse("0.12345678{each("e", "e-", "e+-1", "e1.5", ".9", " 9", ",9", "W")}") is none
}

type Symbol = Int where 0 <= it < 7
type Spelling = List<Symbol> where it.size <= 5

test "a short text with at most 6 places is read just as a tolerance is" (spelling: Spelling) {
  text = spelling.map(symbol => "{Char("01.e-+E"[symbol])}").join("")
  value = Numeral.parse(text)
  expect parse_value(text) == if value?.digits.size == 0 { value?.millionths } else { none }
}

type Places = Int where 0 <= it <= 1200

test "a value is the same wherever its point is, if the exponent makes up for it" (
  value: Value,
  zeros: Places,
  point: Places,
) {
  (sign, written) = (if value < 0 { "-" } else { "" }, "{"0".repeat(zeros)}{value.abs()}")
  for last in [0, 7] {
    all = "{written}00{last}000"
    at = point % (all.size + 1)
    parsed = Numeral.parse("{sign}{all[..at]}.{all[at..]}e{written.size - at - 6}")
    if last == 0 {
      expect parsed == Numeral.parse(value_text(value))
    } else if value.abs() == max_value {
      expect parsed is none
    } else {
      expect parsed == Numeral { millionths: value, digits: [0, 0, if value < 0 { -7 } else { 7 }] }
    }
  }
}

fn times(text: Str, scale: Millis) -> (i128, i128)? { (try Numeral.parse(text)).times(scale) }

test "the last of a thousand digits can decide a product" {
  third = "0.000000{"3".repeat(1000)}"
  expect times(third, 3) == (0, 1) and times("{third}4", 3) == (1, 2)
  expect times("-{third}", 3) == (-1, 0) and times("-{third}4", 3) == (-2, -1)
  expect times("0.00000025", 4) == (1, 1)
}

test "a tiny value is told from the least height that a line can have" {
  expect times("4e-21", max_time) == (1, 2)
  expect times(each("3.9e-21", "9.9e-22", "9.9e-23", "9.9e-999999"), max_time) == (0, 1)
}
