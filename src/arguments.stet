// The command line. The comments on these types are its --help.
import cli
import ./door { Settings }
import ./state { Name }
import ./units { Period, Time, Value, max_time, parse_time, parse_value, time_text, value_text }
import ./writer { Limits }

// Stores sensor signals as straight lines within a tolerance, and answers questions from them.
pub data Arguments { archive: cli.File, command: Command }
pub Arguments is cli.Cli { archive as "ARCHIVE", command as "COMMAND" }

pub type Command =
  | define(signals: Names, Define)  // add signals, and create the archive if it's new
  | ingest(file: cli.File?, Ingest)  // store signal,time,value lines from a file or standard input
  | seal  // move every finished line into a sealed file now
  | recover  // carry on from a damaged log, giving up the readings from the damage on
  | points(signal: Text, During)  // list the kept points and the gaps
  | value(signal: Text, times: Instants)  // give the value at each time
  | energy(signals: List<Text>, During)  // give the energy and its error bound; by default, of all
  | above(signal: Text, limit: Amount, During)  // list the stretches spent above a limit
  | verify(file: cli.File?)  // check readings against the stored lines
  | signals  // list the signals, with the latest reading of each

pub type Names = List<Name> where it.size > 0
pub type Instants = List<Instant> where it.size > 0

pub data Define {
  tolerance: Amount,     // how far a reading may be from the stored line
  max_gap: MaxGap = 5s,  // a longer silence is an outage
} where tolerance.value >= 0, "--tolerance can't be negative"

pub Define is cli.Cli { tolerance as "--tolerance VALUE" }

pub fn Define.settings(self) -> Settings {
  Settings { tolerance: @tolerance.value, max_gap: @max_gap.ms() }
}

pub type MaxGap = Duration
  where 1 <= it.ms() <= max_time and it.micros() % 1000 == 0,
    "must be a positive whole number of milliseconds, and under 8,000 years"

pub data Ingest {
  ack: Bool,                                // say which lines are refused, and how many are saved
  max_ahead: Duration = 5m,                 // refuse a reading that's further ahead of the clock
  log_bytes: Size = Limits {}.log_bytes,    // drop the raw readings once they take this much
  seal_lines: Size = Limits {}.seal_lines,  // then seal a file, if this many lines are finished
}

pub fn Ingest.limits(self) -> Limits { Limits { log_bytes: @log_bytes, seal_lines: @seal_lines } }

pub data During {
  from: Instant?,  // RFC 3339 or seconds since 1970; by default, the archive's first
  to: Instant?,    // by default, the archive's latest
} where (from?.time else 0) <= (to?.time else max_time), "--from is after --to"

pub During is cli.Cli { from as "--from TIME", to as "--to TIME" }

pub fn During.period(self) -> Period {
  Period { from: @from?.time else 0, to: @to?.time else max_time }
}

pub data Instant { time: Time }

pub Instant is Shown, FromText {
  misfit = "must be RFC 3339 or seconds since 1970, in whole milliseconds, from 1970 to 9999"
  fn text(self) -> Text { time_text(@time) }
  fn read(text: Str) -> Instant? { Instant { time: try parse_time(text) } }
}

pub data Amount { value: Value }

pub Amount is Shown, FromText {
  misfit = "must be a number of at most 6 places, within a trillion of 0"
  fn text(self) -> Text { value_text(@value) }
  fn read(text: Str) -> Amount? { Amount { value: try parse_value(text) } }
}
