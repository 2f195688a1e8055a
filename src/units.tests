test parse_value {
  "0"                    => 0
  "-12.5"                => -12_500_000
  "0.000001"             => 1
  "1.5e3"                => 1_500_000_000
  "1000000000000"        => max_value
  "1000000000000.000001" => none
  "0.0000001"            => none
  "NaN"                  => none
  ""                     => none
}

test parse_time {
  "0"                               => 0
  "1750507200.25"                   => 1_750_507_200_250
  "2025-06-21T12:00:00Z"            => 1_750_507_200_000
  "2025-06-21T14:00:00.25+02:00"    => 1_750_507_200_250
  "9999-12-31T23:59:59.999Z"        => max_time
  "1969-12-31T23:59:59Z"            => none
  "2025-06-21T12:00:00.0001Z"       => none
  "2025-06-21T12:00:00.000000001Z"  => none
  "2025-06-21T12:00:00.0000000001Z" => none
  "2025-06-21T12:00:00"             => none
  "1750507200000"                   => none
  "-1"                              => none
}

expect value_text(-500_000) == "-0.5"
expect value_text(120_000_000) == "120"
expect seconds_text(1) == "0.001"
expect time_text(1_750_507_200_000) == "2025-06-21T12:00:00Z"

test "what is printed reads back" (at: Time, value: Value) {
  expect parse_time(time_text(at)) == at
  expect parse_time(seconds_text(at)) == at
  expect parse_value(value_text(value)) == value
}

test "however a time is written, it may have zeros past its milliseconds, and no other digit" (
  at: Time,
  zeros: u8,
) {
  (whole, end) = each(
    ("{at / 1000}", ""),
    (time_text(at / 1000 * 1000).replace("Z", ""), "Z"),
    (time_text(at / 1000 * 1000).replace("Z", ""), "+00:00"),
  )

  exact = "{whole}.{(at % 1000).zero_pad(3)}{"0".repeat(Int(zeros) % 20)}"
  expect parse_time("{exact}{end}") == at
  expect parse_time("{exact}{each(1, 9)}{end}") is none
}

// `parse_time` without its shortcuts.
fn plainly_parsed_time(text: Str) -> Time? {
  if Thousandths.read(text) is some(seconds) { return Time.of(seconds.units) }
  (seconds, nanoseconds) = (try time.Timestamp.read(text)).to_parts()
  fraction = text.cut('.').1 else ""
  if fraction[..fraction.skip(0, digit)].trim_end_chars("0").size > 3 { return none }
  Time.of(seconds * 1000 + nanoseconds / 1_000_000)
}

test "the shortcuts change no time, however it's misspelled" (at: Time, is_stamp: Bool, cut: u8) {
  text = if is_stamp { time_text(at) } else { seconds_text(at) }
  from = Int(cut) % (text.size + 1)
  for to in from..=text.size {
    for typo in ["", "0", "7", ".", ",", "-", "+", "+00", " ", "e", "e-1"] {
      misspelled = "{text[..from]}{typo}{text[to..]}"
      expect parse_time(misspelled) == plainly_parsed_time(misspelled)
    }
  }
}
