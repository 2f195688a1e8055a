// Reads the few sealed lines of a signal that are around a time, opening as few files as it can.
import io
import ./archive { Archive, Problem }
import ./lines { Line }
import ./pages { Page, PagedBlock }
import ./sealed
import ./state { SealedFile, SignalId }
import ./units { Period, Time, max_time }

// Every sealed line of a signal that a time in the period needs. That's one page, or none in a gap.
pub data Window { period: Period, lines: List<Line> = [], bookmark: Bookmark = Bookmark {} }

// Where a search of the files ended, so that the next one needn't start again.
pub data Bookmark {
  // The first of the signal's blocks that doesn't end before the time, if there's one.
  block: KnownBlock? = none,

  // This ends at that time. Each file before the block that reaches the time has been read, and the
  // signal's lines in those all end before this starts.
  searched: Period? = none,
}

// What's remembered of a block that has been read.
pub data KnownBlock {
  file_index: Size,
  pages: Frozen<List<Page>>,
  period: Period,  // A time in this needs no other block.
}

// A period in which a signal's lines could only be in a sealed file that can't be read.
pub data BlindSpot { period: Period, reason: LogLine }

spec fn Window.pages(self) -> List<Page> {
  if @bookmark.block is some(block) { block.pages.value } else { [] }
}

// It's empty or unchanged, was read for this signal, or has turned to another of the same pages.
pub spec fn Window.was_read(self, signal: SignalId, earlier: Window?) -> Bool {
  is_new = any Archive.paged_block(_, _, asked, _) returned found {
    asked == signal and found.pages == @pages() and found.lines == @lines
  }

  is_turned = any Archive.page_lines(_, _, page) returned found {
    @pages().has(page) and found == @lines
  }

  is_new
    or (@pages().is_empty() and @lines.is_empty())
    or (earlier is some(window)
      and window.pages() == @pages()
      and (@lines.is_empty() or @lines == window.lines or is_turned))
}

// Fails at the first sealed file that it can't read. The bookmark is from the signal's last window.
pub fn read_window(archive: Archive, id: SignalId, time: Time, bookmark: Bookmark) -> Window {
  if bookmark.block is some(block) and block.period.has(time) {
    lines = archive.page_lines(block.file_index, block.pages[block.page_at(time)])
    return block.window(time, lines, bookmark.searched)
  }

  // Going back through a gap resumes the last search.
  can_resume = bookmark.searched is some(searched) and searched.has(time)
  search_files(archive, id, time, if can_resume { bookmark } else { Bookmark {} })
}

// Looks for the first of the signal's blocks that doesn't end before the time, in the files that
// the search so far has left unread. The window reaches back to the earlier blocks, so that it
// serves for the whole of a gap.
fn search_files(archive: Archive, id: SignalId, time: Time, so_far: Bookmark) -> Window {
  files = archive.state.sealed
  var searched = Period { from: so_far.searched?.from else 0, to: time }
  var gap_start = searched.from
  for index, file in files[..(so_far.block?.file_index else files.size)] {
    if file.period.to < time {
      // It isn't read, so the signal may have lines right up to its end.
      gap_start = max(gap_start, file.period.to + 1)
      continue
    }

    if so_far.has_read(file) { continue }
    PagedBlock { pages, lines } = archive.paged_block(index, id, time)
    end = pages.last()?.period.to else continue
    if time <= end {
      return KnownBlock.of(index, pages).after_gap(gap_start).window(time, lines, searched)
    }

    searched.from = max(searched.from, end + 1)
    gap_start = max(gap_start, end + 1)
  }

  gap_window(gap_start, Bookmark { block: so_far.block?.after_gap(gap_start), searched })
}

// For when `read_window` has failed. This reads only the files whose periods have the time, and
// goes on past one that it can't read. A signal's lines are in order, so those that it can read may
// show that the time isn't in that one.
pub fn read_past_unreadable_files(archive: Archive, id: SignalId, time: Time) -> Window
    fails BlindSpot {
  var from: Time = 0, to: Time = max_time, fault: LogLine? = none
  if archive.state.signals[id].track.start() is some(start) {
    if start <= time { return Window { period: Period { from: start, to } } }

    to = start - 1
  }

  for index, file in archive.state.sealed {
    if file.period.to < time { from = max(from, file.period.to + 1) }
    if time < file.period.from { to = min(to, file.period.from - 1) }
    if not file.period.has(time) { continue }

    PagedBlock { pages, lines } = archive.paged_block(index, id, time) catch e {
      (from, to) = (max(from, file.period.from), min(to, file.period.to))
      fault = match e {
        Problem(_) => "the file {sealed.file_name(index + 1)} is damaged"
        io.Error(failure) => "{failure}"
      }

      continue
    }

    if pages.is_empty() { continue }
    block = KnownBlock.of(index, pages)
    period = block.period
    if period.has(time) { return block.window(time, lines) }
    if time < period.from {
      to = min(to, period.from - 1)
      break
    }

    // The earlier files' lines all end before these do.
    (from, fault) = (max(from, period.to + 1), none)
  }

  if fault is some(reason) { fail BlindSpot { period: Period { from, to }, reason } }
  Window { period: Period { from, to } }
}

fn Bookmark.has_read(self, file: SealedFile) -> Bool {
  @searched is some(searched) and searched.to <= file.period.to
}

// The window for a gap that lasts until the bookmark's block, or past all of the sealed lines.
fn gap_window(start: Time, take bookmark: Bookmark) -> Window {
  to = if bookmark.block is some(next) { next.start() - 1 } else { max_time }
  Window { period: Period { from: start, to }, bookmark }
}

fn KnownBlock.of(file_index: Size, take pages: List<Page>) -> KnownBlock {
  period = Period { from: pages[0].period.from, to: pages[pages.size - 1].period.to }
  KnownBlock { file_index, pages: Frozen.of(pages), period }
}

// When its first line starts.
fn KnownBlock.start(self) -> Time { @pages[0].period.from }

// The same block, now that the earlier ones are known to end before this time.
fn KnownBlock.after_gap(self, gap_start: Time) -> KnownBlock {
  KnownBlock { ..self, period: Period { from: min(gap_start, @start()), to: @period.to } }
}

fn KnownBlock.page_at(self, time: Time) -> Size {
  @pages.partition_point(page => page.period.to < time)
}

// The window for these lines, which are those of the page at the time. It has any gap before them.
fn KnownBlock.window(self, time: Time, take lines: List<Line>, searched: Period? = none) -> Window {
  at = @page_at(time)
  from = if at == 0 { @period.from } else { @pages[at - 1].period.to + 1 }
  period = Period { from, to: @pages[at].period.to }
  Window { period, lines, bookmark: Bookmark { block: self, searched } }
}
