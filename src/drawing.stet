// What readings do to a signal and to a whole archive, for proofs. The functions that take readings
// claim to do exactly this, and guarantees.stet proves the rules of it.
import ./door { Door, Settings }
import ./lines { Line, Original, Rounded }
import ./state { Reading, SealedFile }

// All that's in a Track.
pub spec data Drawing { settings: Settings, finished: List<Line>, door: Door? }

pub spec fn Drawing.blank(settings: Settings) -> Drawing {
  Drawing { settings, finished: [], door: none }
}

pub spec fn Drawing.lines(self) -> List<Line> {
  if @door is some(door) { @finished + [door.line] } else { @finished }
}

pub spec fn Drawing.accepts(self, reading: Rounded) -> Bool {
  reading.fits(@settings.tolerance)
    and if @door is some(door) { reading.point.time > door.line.to.time } else { true }
}

pub spec fn Drawing.is_final_at(self, time: Int) -> Bool {
  @door is some(door) and time <= door.line.from.time
}

// A line is near this reading: a finished one, or the open one however far the door swings.
pub spec fn Drawing.holds(self, reading: Original) -> Bool {
  (@door is some(door) and door.holds(reading, @settings.tolerance))
    or any line in @finished { line.passes_near(reading, @settings.tolerance) }
}

pub spec fn Drawing.after(self, reading: Rounded) -> Drawing {
  claim every original: Original {
    if @accepts(reading) and reading.spans(original) { result.holds(original) }
  }

  claim every earlier: Original {
    if @holds(earlier) { result.holds(earlier) }
  }

  if not @accepts(reading) { return self }
  door = @door else return Drawing { ..self, door: Door.new(reading.point) }
  (next, ended) = door.after(reading, @settings)
  finished = if ended is some(line) { @finished + [line] } else { @finished }
  Drawing { ..self, finished, door: next }
}

pub spec fn Drawing.after_all(self, readings: [Rounded]) -> Drawing {
  claim result.settings == @settings

  last = readings.last() else return self
  @after_all(readings[..readings.size - 1]).after(last)
}

pub spec fn Drawing.after_seal(self) -> Drawing { Drawing { ..self, finished: [] } }

// All that's in a State.
pub spec data Chart {
  generation: Int,
  sealed: List<SealedFile>,
  names: List<Text>,
  drawings: List<Drawing>,
}

pub spec fn Chart.accepts(self, reading: Reading) -> Bool {
  @drawings.get(reading.signal) is some(drawing) and drawing.accepts(reading.rounded())
}

// A reading goes to its own signal, and nothing else changes.
pub spec fn Chart.after(self, reading: Reading) -> Chart {
  drawing = @drawings.get(reading.signal) else return self
  Chart {
    ..self,
    drawings: @drawings.with_item_at(reading.signal, drawing.after(reading.rounded())),
  }
}

pub spec fn Chart.after_all(self, readings: [Reading]) -> Chart {
  claim result.drawings.size == @drawings.size and result.generation == @generation

  last = readings.last() else return self
  @after_all(readings[..readings.size - 1]).after(last)
}

pub spec fn Chart.accepts_all(self, readings: [Reading]) -> Bool {
  every i in 0..readings.size { @after_all(readings[..i]).accepts(readings[i]) }
}

// Sealing moves the finished lines out, and leaves every door as it was.
pub spec fn Chart.after_seal(self, file: SealedFile) -> Chart {
  Chart {
    ..self,
    sealed: @sealed + [file],
    drawings: @drawings.map(drawing => drawing.after_seal()),
  }
}

// All that saving may do: begin another log, and seal.
pub spec fn Chart.is_saved_from(self, earlier: Chart) -> Bool {
  renumbered = Chart { ..earlier, generation: @generation }
  self == renumbered or (@sealed.last() is some(file) and self == renumbered.after_seal(file))
}
