// All that an archive knows, apart from the lines in its sealed files.
import bytes { Bytes }
import ./drawing { Chart }
import ./lines { Original, Point, Rounded }
import ./numeral { Side }
import ./track { Track }
import ./units { Period, Time, max_time }

const name_characters =
  ascii_set_where(c => c.is_letter() or c.is_digit() or c is '.' | '_' | '-' | '/' | ':')

// A name never needs quoting in CSV.
pub type Name = Text
  where it.size > 0 and it.skip(0, name_characters) == it.size,
    "may only have letters, digits and . _ - / :"

// A signal's position in `State.signals`, which never changes.
pub type SignalId = Size

pub data Signal { name: Name, track: Track }

// The log keeps the side, or a replay would open the door wider than the run that wrote it did.
pub data Reading { signal: SignalId, point: Point, side: Side = 0 }
pub Reading is Bytes

pub fn Reading.of(signal: SignalId, original: Original) -> Reading {
  Rounded { point, side } = original.rounded()
  Reading { signal, point, side }
}

pub fn Reading.rounded(self) -> Rounded { Rounded { point: @point, side: @side } }

pub data SealedFile {
  period: Period,  // All of its lines are within this.
  signals: Size,   // How many signals there were when it was sealed.
  // A checksum of its lines. Files that the first version sealed have none.
  fingerprint: Int? = none,
}

pub data State {
  generation: Size = 0,  // One more for each log that's written.
  signals: List<Signal> = [],
  sealed: List<SealedFile> = [],  // File number n is at n - 1.
}

pub State is Bytes { is_saved = true }

pub spec fn State.chart(self) -> Chart {
  Chart {
    generation: @generation,
    sealed: @sealed,
    names: @signals.map(signal => signal.name),
    drawings: @signals.map(signal => signal.track.drawing()),
  }
}

// Returns false, and changes nothing, unless the reading is its signal's newest, and its point is
// within the tolerance.
pub fn State.add(edit self, reading: Reading) -> Bool {
  claim result or identical(self, old self)
  claim result == (old self).chart().accepts(reading)
  claim @chart() == (old self).chart().after(reading)

  edit signal = @signals.get(reading.signal) else return false
  if not signal.track.accepts(reading.rounded()) { return false }
  signal.track.add(reading.rounded())
  true
}

// Stops at the first reading that isn't accepted, and returns false.
pub fn State.add_all(edit self, readings: [Reading]) -> Bool {
  claim result == (old self).chart().accepts_all(readings)
  claim if result { @chart() == (old self).chart().after_all(readings) }

  for index, reading in readings {
    invariant @chart() == (old self).chart().after_all(readings[..index])

    if not @add(reading) { return false }
  }

  true
}

// The period with these ends, which default to the first and the latest reading of any signal.
pub fn State.period_between(self, from: Time?, to: Time?) -> Period {
  var periods = @sealed.map(file => file.period)
  for signal in @signals {
    if signal.track.finished.first() is some(line) { periods.push(line.period()) }
    if signal.track.door is some(door) { periods.push(door.line.period()) }
  }

  first = periods.map(period => period.from).min() else max_time
  latest = periods.map(period => period.to).max() else 0
  start = from else min(first, to else max_time)
  Period { from: start, to: to else max(latest, start) }
}

pub fn State.unsealed_count(self) -> Int { @signals.sum(signal => signal.track.finished.size) }

// Records that every finished line is now in the next sealed file.
pub fn State.mark_sealed(edit self, fingerprint: Int) {
  require @unsealed_count() > 0
  claim @sealed.last() is some(file)
    and @chart() == (old self).chart().after_seal(file)
    and file.fingerprint == fingerprint
    and file.signals == @signals.size

  // A question that skips the file, by its period, misses no line.
  claim @sealed.last() is some(file) and every signal in old @signals {
    every line in signal.track.finished {
      file.period.from <= line.from.time and line.to.time <= file.period.to
    }
  }

  var from = max_time, to = 0
  for signal in @signals {
    for line in signal.track.finished {
      from = min(from, line.from.time)
      to = max(to, line.to.time)
    }
  }

  for edit signal in @signals { signal.track.drop_finished() }

  @sealed.push(SealedFile { period: Period { from, to }, signals: @signals.size, fingerprint })
}
