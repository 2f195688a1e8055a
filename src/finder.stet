// Finds the line at a time. Readings are looked up in order of time, or in reverse, with their
// signals mixed, so this remembers the page of sealed lines that each signal last needed.
import io
import ./archive { Archive, Problem }
import ./lines { Line }
import ./pages { PagedBlock, Page }
import ./sealed
import ./state { SignalId }
import ./units { Period, Time, all_time, max_time }

// Every sealed line of a signal that a time in the period needs.
data Window { period: Period, lines: List<Line> = [], block: KnownBlock? = none }

// A signal's pages in the file at this index. Past its last sealed line, there's a block with no
// pages, whose index is the number of files.
data KnownBlock {
  period: Period,  // A time in this needs no other sealed lines.
  index: Size,
  pages: Frozen<List<Page>>,

  // Each earlier file that reaches the end of this has been read, and the signal's lines in those
  // all end before its start.
  searched: Period? = none,
}

// A period in which a signal's lines could only be in a sealed file that can't be read.
pub data BlindSpot { period: Period, reason: LogLine }

pub type Finder {
  windows: Map<SignalId, Window> = Map(),
  blind_spots: Map<SignalId, List<BlindSpot>> = Map(),
  sealed_files: Size = 0,
}

pub fn Finder.new() -> Finder { Finder {} }

// The signal's lines that it remembers.
pub spec fn Finder.sealed_lines(self, id: SignalId) -> List<Line> {
  if @windows.get(id) is some(window) { window.lines } else { [] }
}

spec fn Window.pages(self) -> List<Page> {
  if @block is some(block) { block.pages.value } else { [] }
}

// It's empty or unchanged, was read for this signal, or has turned to another of the same pages.
spec fn Window.was_read(self, signal: SignalId, earlier: Window?) -> Bool {
  is_new = any Archive.paged_block(_, _, asked, _) returned found {
    asked == signal and found.pages == @pages() and found.lines == @lines
  }

  is_turned = any Archive.page_lines(_, _, page) returned found {
    @pages().has(page) and found == @lines
  }

  is_new
    or (@pages().is_empty() and @lines.is_empty())
    or (earlier is some(window)
      and window.pages() == @pages()
      and (@lines.is_empty() or @lines == window.lines or is_turned))
}

// Returns none during an outage, and before the first reading or after the latest.
pub fn Finder.line_at(edit self, archive: Archive, id: SignalId, time: Time) -> Line? {
  door = try archive.state.signals[id].track.door
  if door.line.covers(time) { door.line } else { @finished_line_at(archive, id, time) }
}

// The same, leaving out the open line, which may still move.
pub fn Finder.finished_line_at(edit self, archive: Archive, id: SignalId, time: Time) -> Line? {
  claim if succeeds and result is some(line) {
    line.covers(time)
      and (archive.state.signals[id].track.finished.has(line) or @sealed_lines(id).has(line))
  }

  // It only remembers lines that were read from a sealed file, and under their own signal.
  claim every signal, window in @windows { window.was_read(signal, (old @windows).get(signal)) }

  @drop_if_outdated(archive)
  if @lines_at_hand(archive, id, time) is some(lines) { return search(lines, time) }
  @windows[id] = read_window(archive, id, time, @windows.get(id)?.block)
  search(@windows[id].lines, time)
}

// Like `finished_line_at`, which fails at the first sealed file that it can't read. This only fails
// if the other files don't settle it, and then remembers that, so as not to read them again.
pub fn Finder.surviving_line_at(edit self, archive: Archive, id: SignalId, time: Time) -> Line? {
  claim if succeeds and result is some(line) {
    line.covers(time)
      and (archive.state.signals[id].track.finished.has(line) or @sealed_lines(id).has(line))
  }

  claim every signal, window in @windows { window.was_read(signal, (old @windows).get(signal)) }

  @drop_if_outdated(archive)
  if @lines_at_hand(archive, id, time) is some(lines) { return search(lines, time) }
  if @blind_spots.get(id)?.last_where(each => each.period.has(time)) is some(spot) { fail spot }

  @windows[id] = read_window(archive, id, time, @windows.get(id)?.block) catch _ {
    read_narrow_window(archive, id, time) catch spot {
      @blind_spots.get_or_insert(id, []).push(spot)
      fail spot
    }
  }

  search(@windows[id].lines, time)
}

// For when the files may have been restored.
pub fn Finder.forget_blind_spots(edit self) { @blind_spots.clear() }

fn Finder.drop_if_outdated(edit self, archive: Archive) {
  if @sealed_files != archive.state.sealed.size {
    self = Finder { sealed_files: archive.state.sealed.size }
  }
}

// The finished lines to search for this time, or none if they'd have to be read. It's inline
// because every resent reading comes this way.
inline fn Finder.lines_at_hand(self, archive: Archive, id: SignalId, time: Time) -> [Line]? {
  unsealed = archive.state.signals[id].track.finished
  if unsealed.first() is some(first) and first.from.time <= time { return unsealed[..] }
  window = try @windows.get(id)
  if window.period.has(time) { window.lines[..] } else { none }
}

// Reads the first of the signal's sealed blocks that doesn't end before the time. Its period starts
// just after the earlier blocks, so that it serves for the whole of a gap.
fn read_window(archive: Archive, id: SignalId, time: Time, known: KnownBlock?) -> Window {
  if known is some(block) and block.period.has(time) {
    page = block.pages.get(block.page_at(time)) else return block.gap_before()
    return block.window(time, archive.page_lines(block.index, page))
  }

  // Going back through a gap takes up the last search, and reads only the files that it skipped.
  var next = KnownBlock { period: all_time, index: archive.state.sealed.size, pages: Frozen.of([]) }
  var after_lines: Time = 0, read_from: Int = max_time + 1
  if known is some(block) and block.searched is some(searched) and searched.has(time) {
    (next, after_lines, read_from) = (block, searched.from, searched.to)
  }

  var after_skipped: Time = 0, lines = List<Line>()
  for index, file in archive.state.sealed[..next.index] {
    if file.period.to < time { after_skipped = max(after_skipped, file.period.to + 1) }
    if not (time <= file.period.to < read_from) { continue }

    paged = archive.paged_block(index, id, time)
    end = paged.pages.last()?.period.to else continue
    if time <= end {
      (next, lines) = (KnownBlock.of(index, paged.pages), paged.lines)
      break
    }

    after_lines = max(after_lines, end + 1)
  }

  from = min(max(after_lines, after_skipped), next.pages.first()?.period.from else max_time)
  next.period = Period { from, to: next.period.to }
  next.searched = Period { from: after_lines, to: time }
  if lines.is_empty() { next.gap_before() } else { next.window(time, lines) }
}

// Reads only the files whose periods have the time, and goes on past one that it can't read. A
// signal's lines are in order, so those that it can read may show that the time isn't in that one.
fn read_narrow_window(archive: Archive, id: SignalId, time: Time) -> Window fails BlindSpot {
  var from: Time = 0, to: Time = max_time, fault: LogLine? = none
  if archive.state.signals[id].track.start() is some(start) {
    if start <= time { return Window { period: Period { from: start, to } } }

    to = start - 1
  }

  for index, file in archive.state.sealed {
    if file.period.to < time { from = max(from, file.period.to + 1) }
    if time < file.period.from { to = min(to, file.period.from - 1) }
    if not file.period.has(time) { continue }

    PagedBlock { pages, lines } = archive.paged_block(index, id, time) catch e {
      (from, to) = (max(from, file.period.from), min(to, file.period.to))
      fault = match e {
        Problem(_) => "the file {sealed.file_name(index + 1)} is damaged"
        io.Error(failure) => "{failure}"
      }

      continue
    }

    if pages.is_empty() { continue }
    block = KnownBlock.of(index, pages)
    period = block.period
    if period.has(time) { return block.window(time, lines) }
    if time < period.from {
      to = min(to, period.from - 1)
      break
    }

    // The earlier files' lines all end before these do.
    (from, fault) = (max(from, period.to + 1), none)
  }

  if fault is some(reason) { fail BlindSpot { period: Period { from, to }, reason } }
  Window { period: Period { from, to } }
}

fn KnownBlock.of(index: Size, take pages: List<Page>) -> KnownBlock {
  period = Period { from: pages[0].period.from, to: pages[pages.size - 1].period.to }
  KnownBlock { period, index, pages: Frozen.of(pages) }
}

fn KnownBlock.page_at(self, time: Time) -> Size {
  @pages.partition_point(page => page.period.to < time)
}

// The window for these lines, which are those of the page at the time. It has any gap before them.
fn KnownBlock.window(self, time: Time, take lines: List<Line>) -> Window {
  at = @page_at(time)
  from = if at == 0 { @period.from } else { @pages[at - 1].period.to + 1 }
  Window { period: Period { from, to: @pages[at].period.to }, lines, block: self }
}

fn KnownBlock.gap_before(self) -> Window {
  to = if @pages.first() is some(first) { first.period.from - 1 } else { max_time }
  Window { period: Period { from: @period.from, to }, block: self }
}

fn search(in_order: [Line], time: Time) -> Line? {
  line = try in_order.get(in_order.partition_point(each => each.to.time < time))
  if line.covers(time) { line } else { none }
}
