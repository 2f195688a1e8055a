// The command line. The comments on these types are its --help.
import cli
import time { Date }
import ./calendar { Calendar, Step }
import ./door { Settings }
import ./yields { Request }
import ./state { Name }
import ./units { Period, Time, Value, max_time, parse_time, parse_value, time_text, value_text }
import ./writer { Limits }

// Stores sensor signals as straight lines within a tolerance, and answers questions from them.
pub data Arguments { archive: cli.File, command: Command }
pub Arguments is cli.Cli { archive as "ARCHIVE", command as "COMMAND" }

pub type Command =
  | define(signals: Names, Define)  // add signals, and create the archive if it's new
  | ingest(file: cli.File?, Ingest)  // store signal,time,value lines from a file or standard input
  | seal  // move every finished line into a sealed file now
  | recover  // carry on from a damaged log, giving up the readings from the damage on
  | points(signal: Text, During)  // list the kept points and the gaps
  | value(signal: Text, times: Instants)  // give the value at each time
  | energy(signals: List<Text>, During)  // give the energy and its error bound; by default, of all
  | report(signals: List<Text>, Report)  // give the yield by local period; NAME* is a prefix
  | above(signal: Text, limit: Amount, During)  // list the stretches spent above a limit
  | verify(file: cli.File?)  // check readings against the stored lines
  | signals  // list the signals, with the latest reading of each

pub type Names = List<Name> where it.size > 0
pub type Instants = List<Instant> where it.size > 0

pub data Define {
  tolerance: Amount,     // how far a reading may be from the stored line
  max_gap: MaxGap = 5s,  // a longer silence is an outage
} where tolerance.value >= 0, "--tolerance can't be negative"

pub Define is cli.Cli { tolerance as "--tolerance VALUE" }

pub fn Define.settings(self) -> Settings {
  Settings { tolerance: @tolerance.value, max_gap: @max_gap.ms() }
}

pub type MaxGap = Duration
  where 1 <= it.ms() <= max_time and it.micros() % 1000 == 0,
    "must be a positive whole number of milliseconds, and under 8,000 years"

pub data Ingest {
  ack: Bool,                                // say which lines are refused, and how many are saved
  max_ahead: Duration = 5m,                 // refuse a reading that's further ahead of the clock
  log_bytes: Size = Limits {}.log_bytes,    // drop the raw readings once they take this much
  seal_lines: Size = Limits {}.seal_lines,  // then seal a file, if this many lines are finished
}

pub fn Ingest.limits(self) -> Limits { Limits { log_bytes: @log_bytes, seal_lines: @seal_lines } }

pub data During {
  from: Instant?,  // RFC 3339 or seconds since 1970; by default, the archive's first
  to: Instant?,    // by default, the archive's latest
} where (from?.time else 0) <= (to?.time else max_time), "--from is after --to"

pub During is cli.Cli { from as "--from TIME", to as "--to TIME" }

pub fn During.period(self) -> Period {
  Period { from: @from?.time else 0, to: @to?.time else max_time }
}

pub data Report {
  step: StepName,   // 5m, 10m, 15m, 30m, hour, day or month
  zone: ZoneName?,  // an IANA name, or an offset such as +05:30; by default, UTC
  from: Bound?,     // a time, or the start of a local date; by default, the archive's first
  to: Bound?,       // a time, or the end of a local date; by default, the archive's latest
  totals: Bool,     // print only the (total) rows
}
  where is_time(start(from, zone)), "--from must be from 1970 to 9999, in UTC",
    is_time(end(to, zone)), "--to must be from 1970 to 9999, in UTC",
    (start(from, zone) else 0) <= (end(to, zone) else max_time), "--from is after --to"

pub Report is cli.Cli {
  step as "--by STEP", zone as "--zone ZONE", from as "--from TIME", to as "--to TIME"
}

pub fn Report.request(self) -> Request {
  Request {
    calendar: calendar_of(@zone),
    step: @step.step,
    from: start(@from, @zone).map(at => Time(at)),
    to: end(@to, @zone).map(at => Time(at)),
    only_totals: @totals,
  }
}

fn calendar_of(zone: ZoneName?) -> Calendar { zone?.calendar else Calendar.utc() }

fn start(from: Bound?, zone: ZoneName?) -> Int? {
  match try from {
    :instant(at) => at
    :date(date) => calendar_of(zone).start_of(date)
  }
}

fn end(to: Bound?, zone: ZoneName?) -> Int? {
  match try to {
    :instant(at) => at
    :date(date) => calendar_of(zone).end_of(date)
  }
}

fn is_time(given: Int?) -> Bool {
  if given is some(at) { 0 <= at <= max_time } else { true }
}

pub data StepName { step: Step }

pub StepName is Shown, FromText {
  misfit = "must be a step of 5m, 10m, 15m, 30m, hour, day or month"
  fn text(self) -> Text { @step.word }
  fn read(text: Str) -> StepName? {
    StepName { step: try Step.all.first_where(step => step.word == text) }
  }
}

pub data ZoneName { name: Text, calendar: Calendar }

pub ZoneName is Shown, FromText {
  misfit = "must be a known time zone such as Europe/Madrid, or an offset such as +05:30"
  fn text(self) -> Text { @name }
  fn read(text: Str) -> ZoneName? { ZoneName { name: text, calendar: try Calendar.named(text) } }
}

pub type Bound = instant(Time) | date(Date)

pub Bound is Shown, FromText {
  misfit = "must be a date that exists, or RFC 3339 or seconds since 1970, in whole milliseconds, from 1970 to 9999"

  fn text(self) -> Text {
    match self {
      :instant(at) => time_text(at)
      :date(date) => "{date}"
    }
  }

  fn read(text: Str) -> Bound? {
    if Date.parse(text) is some(date) { :date(date) } else { :instant(try parse_time(text)) }
  }
}

pub data Instant { time: Time }

pub Instant is Shown, FromText {
  misfit = "must be RFC 3339 or seconds since 1970, in whole milliseconds, from 1970 to 9999"
  fn text(self) -> Text { time_text(@time) }
  fn read(text: Str) -> Instant? { Instant { time: try parse_time(text) } }
}

pub data Amount { value: Value }

pub Amount is Shown, FromText {
  misfit = "must be a number of at most 6 places, within a trillion of 0"
  fn text(self) -> Text { value_text(@value) }
  fn read(text: Str) -> Amount? { Amount { value: try parse_value(text) } }
}
