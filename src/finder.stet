// Finds the line at a time. Readings are looked up in order of time, or in reverse, with their
// signals mixed, so this remembers each signal's lines from the sealed file that it last needed.
import ./archive { Archive }
import ./lines { Line }
import ./state { SignalId }
import ./units { Period, Time, max_time }

// Every sealed line of a signal that a time in the period needs.
data Window { period: Period, lines: List<Line> }

pub type Finder { windows: Map<SignalId, Window>, sealed_files: Size }

pub fn Finder.new() -> Finder { Finder { windows: Map(), sealed_files: 0 } }

// The signal's lines that it remembers.
pub spec fn Finder.sealed_lines(self, id: SignalId) -> List<Line> {
  if @windows.get(id) is some(window) { window.lines } else { [] }
}

// Returns none during an outage, and before the first reading or after the latest.
pub fn Finder.line_at(edit self, archive: Archive, id: SignalId, time: Time) -> Line? {
  door = try archive.state.signals[id].track.door
  if door.line.covers(time) { door.line } else { @finished_line_at(archive, id, time) }
}

// The same, leaving out the open line, which may still move.
pub fn Finder.finished_line_at(edit self, archive: Archive, id: SignalId, time: Time) -> Line? {
  claim if succeeds and result is some(line) {
    line.covers(time)
      and (archive.state.signals[id].track.finished.has(line) or @sealed_lines(id).has(line))
  }

  // It only remembers lines that were read from a sealed file, and under their own signal.
  claim every signal: SignalId {
    @sealed_lines(signal).is_empty()
      or @sealed_lines(signal) == (old self).sealed_lines(signal)
      or any Archive.sealed_lines(_, _, asked) returned found {
        asked == signal and found == @sealed_lines(signal)
      }
  }

  unsealed = archive.state.signals[id].track.finished
  if unsealed.first() is some(first) and first.from.time <= time { return search(unsealed, time) }

  if @sealed_files != archive.state.sealed.size {
    self = Finder { windows: Map(), sealed_files: archive.state.sealed.size }
  }

  if not (@windows.get(id) is some(window) and window.period.from <= time <= window.period.to) {
    @windows[id] = read_window(archive, id, time)
  }

  search(@windows[id].lines, time)
}

// Reads the first of the signal's sealed blocks that doesn't end before the time. The window starts
// just after the earlier blocks, so that it serves for the whole of a gap.
fn read_window(archive: Archive, id: SignalId, time: Time) -> Window {
  var from: Time = 0
  for index, file in archive.state.sealed {
    if file.period.to < time {
      from = max(from, file.period.to + 1)
      continue
    }

    found = archive.sealed_lines(index, id)
    end = found.last()?.to.time else continue
    if time <= end {
      return Window { period: Period { from, to: end }, lines: found }
    }

    from = max(from, end + 1)
  }

  Window { period: Period { from, to: max_time }, lines: [] }
}

fn search(in_order: [Line], time: Time) -> Line? {
  line = try in_order.get(in_order.partition_point(each => each.to.time < time))
  if line.covers(time) { line } else { none }
}
