// Finds the line at a time. Readings are looked up in order of time, or in reverse, with their
// signals mixed, so this remembers the page of sealed lines that each signal last needed.
import ./archive { Archive }
import ./lines { Line }
import ./state { SignalId }
import ./units { Time }
import ./windows { BlindSpot, Bookmark, Window, read_past_unreadable_files, read_window }

pub type Finder {
  windows: Map<SignalId, Window> = Map(),
  blind_spots: Map<SignalId, List<BlindSpot>> = Map(),
  sealed_files: Size = 0,
}
  // It only remembers lines that were read from a sealed file, and under their own signal.
  claim every method {
    every signal, window in @windows { window.was_read(signal, (old @windows).get(signal)) }
  }

pub fn Finder.new() -> Finder { Finder {} }

// The one page of the signal's sealed lines that it remembers.
pub spec fn Finder.remembered_page(self, id: SignalId) -> List<Line> {
  if @windows.get(id) is some(window) { window.lines } else { [] }
}

// Returns none during an outage, and before the first reading or after the latest. It fails at the
// first sealed file that it can't read.
pub fn Finder.line_at(edit self, archive: Archive, id: SignalId, time: Time) -> Line? {
  door = try archive.state.signals[id].track.door
  if door.line.covers(time) { return door.line }

  @drop_if_outdated(archive)
  finished_line_at(edit @windows, archive, id, time, bookmark => {
    read_window(archive, id, time, bookmark)
  })
}

// The same, leaving out the open line, which may still move. It only fails if the files that it can
// read don't settle it, and then remembers that, so as not to read them again.
pub fn Finder.surviving_line_at(edit self, archive: Archive, id: SignalId, time: Time) -> Line? {
  @drop_if_outdated(archive)
  finished_line_at(edit @windows, archive, id, time, bookmark => {
    if @blind_spots.get(id)?.last_where(each => each.period.has(time)) is some(spot) { fail spot }

    read_window(archive, id, time, bookmark) catch _ {
      read_past_unreadable_files(archive, id, time) catch spot {
        @blind_spots.get_or_insert(id, []).push(spot)
        fail spot
      }
    }
  })
}

// For when the files may have been restored.
pub fn Finder.forget_blind_spots(edit self) { @blind_spots.clear() }

fn Finder.drop_if_outdated(edit self, archive: Archive) {
  if @sealed_files != archive.state.sealed.size {
    self = Finder { sealed_files: archive.state.sealed.size }
  }
}

// Looks among the signal's unsealed lines, or else in its window, which `next_window` replaces if
// it doesn't have the time. It's inline because every resent reading comes this way.
inline fn finished_line_at<E>(
  edit remembered: Map<SignalId, Window>,
  archive: Archive,
  id: SignalId,
  time: Time,
  next_window: fn(Bookmark) -> Window fails E,
) -> Line? {
  claim if succeeds and result is some(line) {
    line.covers(time)
      and (archive.state.signals[id].track.finished.has(line)
        or (remembered.get(id) is some(window) and window.lines.has(line)))
  }

  unsealed = archive.state.signals[id].track.finished
  if unsealed.first() is some(first) and first.from.time <= time { return search(unsealed, time) }
  if remembered.get(id) is some(window) and window.period.has(time) {
    return search(window.lines, time)
  }

  remembered[id] = next_window(remembered.get(id)?.bookmark else Bookmark {})
  search(remembered[id].lines, time)
}

fn search(in_order: [Line], time: Time) -> Line? {
  line = try in_order.get(in_order.partition_point(each => each.to.time < time))
  if line.covers(time) { line } else { none }
}
