import ./units { max_time, parse_time }

fn calendar(name: Str) -> Calendar { Calendar.named(name) else panic("it's a zone") }

fn instant(text: Str) -> Time { parse_time(text) else panic("it's a time") }

// The local times at which the period is cut.
fn cuts(name: Str, step: Step, from: Str, to: Str) -> List<Text> {
  local = calendar(name)
  parts = local.split(Period { from: instant(from), to: instant(to) }, step, 100)
    else panic("there are few")
  parts[1..].map(part => local.time_text(part.from))
}

fn epoch_in(name: Str) -> Text? { Calendar.named(name)?.time_text(0) }

test epoch_in {
  "UTC"             => "1970-01-01T00:00:00Z"
  "Europe/Madrid"   => "1970-01-01T01:00:00+01:00"
  "Africa/Monrovia" => "1969-12-31T23:16:00-00:44"
  "+05:45"          => "1970-01-01T05:45:00+05:45"
  "-00:30"          => "1969-12-31T23:30:00-00:30"
  "-00:00"          => "1970-01-01T00:00:00Z"
  "+23:59"          => "1970-01-01T23:59:00+23:59"
  "+24:00"          => none
  "+05:60"          => none
  "+5:30"           => none
  "+0530"           => none
  "05:30"           => none
  "+05:30:00"       => none
  "Europe/Madird"   => none
  "Europe"          => none
  "CET-1CEST"       => none
  ""                => none
}

test "a repeated hour gives two periods, and a skipped one none" {
  expect cuts("Europe/Madrid", :hour, "2026-10-24T23:30:00Z", "2026-10-25T02:30:00Z")
    == ["2026-10-25T02:00:00+02:00", "2026-10-25T02:00:00+01:00", "2026-10-25T03:00:00+01:00"]
  expect cuts("Europe/Madrid", :hour, "2026-03-28T23:30:00Z", "2026-03-29T01:30:00Z")
    == ["2026-03-29T01:00:00+01:00", "2026-03-29T03:00:00+02:00"]
}

test "where the clocks move by half an hour, an hour still starts only on the hour" {
  expect cuts("Australia/Lord_Howe", :hour, "2026-10-03T14:00:00Z", "2026-10-03T16:30:00Z")
    == ["2026-10-04T01:00:00+10:30", "2026-10-04T03:00:00+11:00"]
  expect cuts("Australia/Lord_Howe", :hour, "2026-04-04T13:30:00Z", "2026-04-04T16:00:00Z")
    == ["2026-04-05T01:00:00+11:00", "2026-04-05T02:00:00+10:30"]
}

test "a day starts once, even if its midnight is skipped or repeated" {
  expect cuts("America/Santiago", :day, "2026-09-05T12:00:00Z", "2026-09-07T00:00:00Z")
    == ["2026-09-06T01:00:00-03:00"]
  expect cuts("America/Havana", :day, "2026-10-31T12:00:00Z", "2026-11-02T00:00:00Z")
    == ["2026-11-01T00:00:00-04:00"]
}

test "if the clocks go back across midnight, the day or month doesn't start again" {
  // At 00:01 on 1 November, which was 02:31 in UTC, they went back to 23:01 on 31 October.
  step = each(Step.day, Step.month)
  expect cuts("America/St_Johns", step, "2009-10-31T12:00:00Z", "2009-11-01T12:00:00Z")
    == ["2009-11-01T00:00:00-02:30"]
  expect cuts("America/St_Johns", step, "2009-11-01T03:00:00Z", "2009-11-01T12:00:00Z").is_empty()
}

test "a date that was skipped has no period" {
  expect cuts("Pacific/Apia", :day, "2011-12-29T12:00:00Z", "2011-12-31T12:00:00Z")
    == ["2011-12-31T00:00:00+14:00", "2012-01-01T00:00:00+14:00"]
}

test "months have their own lengths" {
  expect cuts("Europe/Madrid", :month, "2028-01-31T00:00:00Z", "2028-04-30T22:00:00Z")
    == ["2028-02-01T00:00:00+01:00", "2028-03-01T00:00:00+01:00", "2028-04-01T00:00:00+02:00"]
}

test "periods reach both ends of time" {
  step = each(Step.day, Step.month)
  expect cuts("-08:00", step, "0", "1970-01-01T12:00:00Z") == ["1970-01-01T00:00:00-08:00"]
  expect cuts("+05:00", step, "9999-12-31T00:00:00Z", "9999-12-31T23:59:59.999Z")
    == ["9999-12-31T19:00:00Z"]
  last = Period { from: max_time - 1, to: max_time }
  expect calendar(each("UTC", "Pacific/Auckland")).split(last, each(Step.all), 1) == [last]
}

test "there may be as many periods as the limit, and no more" {
  expect Calendar.utc().split(Period { from: 0, to: 15 * minute }, :five_minutes, 3)?.size == 3
  expect Calendar.utc().split(Period { from: 0, to: 15 * minute + 1 }, :five_minutes, 3) is none
  expect Calendar.utc().split(Period { from: 7, to: 7 }, each(Step.all), 0)?.size == 0
}

// Watches the clock, a minute at a time, from a day before the period. Both of the period's ends,
// and the zone's offsets and changes, have to be whole minutes.
fn model_cuts(local: Zone, step: Step, whole: Period) -> List<Int> {
  var found = List<Int>(), reached = 0
  for at in whole.from - 24 * 60 * minute..whole.to by minute {
    wall = local.to_local(Moment.from_ms(at))
    count = if step == :month {
      wall.date.year * 12 + wall.date.month
    } else {
      wall.date.day_number()
    }

    starts = match step {
      :five_minutes => wall.time.minute % 5 == 0
      :ten_minutes => wall.time.minute % 10 == 0
      :fifteen_minutes => wall.time.minute % 15 == 0
      :thirty_minutes => wall.time.minute % 30 == 0
      :hour => wall.time.minute == 0
      :day | :month => count > reached
    }

    reached = max(reached, count)
    if starts and at > whole.from { found.push(at) }
  }

  found
}

const awkward_zones: List<Text> = [
  "Europe/Madrid", "America/Santiago", "America/Havana", "America/St_Johns", "America/Goose_Bay",
  "America/Asuncion", "Australia/Lord_Howe", "Pacific/Chatham", "Pacific/Apia", "Pacific/Kwajalein",
  "Asia/Kathmandu", "Africa/Casablanca", "Antarctica/Troll", "Antarctica/Casey",
]

type Year = Int where 1973 <= it <= 2100
type Minutes = Int where 1 <= it <= 2000

test "around any change of the clocks, the periods are those that watching the clock gives" (
  year: Year,
  before: Minutes,
  after: Minutes,
) {
  local = calendar(awkward_zones[each(0..awkward_zones.size)])
  new_year = Moment.from_ms(instant("{year}-01-01T00:00:00Z"))
  change = (local.zone.next_change(new_year) else new_year).ms()
  whole = Period { from: change - before * minute, to: change + after * minute }
  for step in Step.all {
    parts = local.split(whole, step, 1000) else panic("there are few")
    expected = model_cuts(local.zone, step, whole)
    expect parts.map(part => Int(part.from)) == [Int(whole.from)] + expected
    expect parts.map(part => Int(part.to)) == expected + [Int(whole.to)]
  }
}
