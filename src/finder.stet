// Finds the line at a time. Readings are looked up in order of time, or in reverse, with their
// signals mixed, so this remembers the page of sealed lines that each signal last needed.
import ./archive { Archive }
import ./lines { Line }
import ./state { SignalId }
import ./units { Time }
import ./windows { BlindSpot, Bookmark, Window, read_past_unreadable_files, read_window }

pub type Finder {
  windows: Map<SignalId, Window> = Map(),
  blind_spots: Map<SignalId, List<BlindSpot>> = Map(),
  sealed_files: Size = 0,
}

pub fn Finder.new() -> Finder { Finder {} }

// The signal's lines that it remembers.
pub spec fn Finder.sealed_lines(self, id: SignalId) -> List<Line> {
  if @windows.get(id) is some(window) { window.lines } else { [] }
}

// Returns none during an outage, and before the first reading or after the latest.
pub fn Finder.line_at(edit self, archive: Archive, id: SignalId, time: Time) -> Line? {
  door = try archive.state.signals[id].track.door
  if door.line.covers(time) { door.line } else { @finished_line_at(archive, id, time) }
}

// The same, leaving out the open line, which may still move.
pub fn Finder.finished_line_at(edit self, archive: Archive, id: SignalId, time: Time) -> Line? {
  claim if succeeds and result is some(line) {
    line.covers(time)
      and (archive.state.signals[id].track.finished.has(line) or @sealed_lines(id).has(line))
  }

  // It only remembers lines that were read from a sealed file, and under their own signal.
  claim every signal, window in @windows { window.was_read(signal, (old @windows).get(signal)) }

  @drop_if_outdated(archive)
  if @lines_at_hand(archive, id, time) is some(lines) { return search(lines, time) }
  @windows[id] = read_window(archive, id, time, @windows.get(id)?.bookmark else Bookmark {})
  search(@windows[id].lines, time)
}

// Like `finished_line_at`, which fails at the first sealed file that it can't read. This only fails
// if the other files don't settle it, and then remembers that, so as not to read them again.
pub fn Finder.surviving_line_at(edit self, archive: Archive, id: SignalId, time: Time) -> Line? {
  claim if succeeds and result is some(line) {
    line.covers(time)
      and (archive.state.signals[id].track.finished.has(line) or @sealed_lines(id).has(line))
  }

  claim every signal, window in @windows { window.was_read(signal, (old @windows).get(signal)) }

  @drop_if_outdated(archive)
  if @lines_at_hand(archive, id, time) is some(lines) { return search(lines, time) }
  if @blind_spots.get(id)?.last_where(each => each.period.has(time)) is some(spot) { fail spot }

  @windows[id] = read_window(
    archive,
    id,
    time,
    @windows.get(id)?.bookmark else Bookmark {},
  ) catch _ {
    read_past_unreadable_files(archive, id, time) catch spot {
      @blind_spots.get_or_insert(id, []).push(spot)
      fail spot
    }
  }

  search(@windows[id].lines, time)
}

// For when the files may have been restored.
pub fn Finder.forget_blind_spots(edit self) { @blind_spots.clear() }

fn Finder.drop_if_outdated(edit self, archive: Archive) {
  if @sealed_files != archive.state.sealed.size {
    self = Finder { sealed_files: archive.state.sealed.size }
  }
}

// The finished lines to search for this time, or none if they'd have to be read. It's inline
// because every resent reading comes this way.
inline fn Finder.lines_at_hand(self, archive: Archive, id: SignalId, time: Time) -> [Line]? {
  unsealed = archive.state.signals[id].track.finished
  if unsealed.first() is some(first) and first.from.time <= time { return unsealed[..] }
  window = try @windows.get(id)
  if window.period.has(time) { window.lines[..] } else { none }
}

fn search(in_order: [Line], time: Time) -> Line? {
  line = try in_order.get(in_order.partition_point(each => each.to.time < time))
  if line.covers(time) { line } else { none }
}
