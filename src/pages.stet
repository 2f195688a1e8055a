// One block of a sealed file can have a year of its signal's lines, which is too many to keep in
// memory for every signal. So a block that has been read and checked is split into pages, and each
// can then be read and checked by itself. Pages aren't stored anywhere.
import crc
import io
import ./lines { Line, Point }
import ./packing { Cursor }
import ./units { Period, Time }

const lines_per_page = 512

pub type Page {
  pub readonly period: Period,  // From the start of its first line to the end of its last.
  position: Size,
  size: Size,
  checksum: u32,
  after: Point,  // What its first line is packed against.
}

// All of a block's pages, and the lines of one.
pub data PagedBlock { pages: List<Page> = [], lines: List<Line> = [] }

// A file with these contents has these lines on the page.
pub spec fn Page.has_lines(self, contents: [u8], found: [Line]) -> Bool {
  packed = packing.bytes_after(found, @after)
  0 < found.size <= lines_per_page
    and @period.from == found[0].from.time
    and @period.to == found[found.size - 1].to.time
    and @position + @size <= contents.size
    and contents[@position..@position + @size] == packed
    and @checksum == crc.crc32c_of(0, packed)
}

spec fn nth_page(found: [Line], index: Int) -> [Line] {
  (start, end) = (index * lines_per_page, (index + 1) * lines_per_page)
  found[start.clamp(0, found.size)..end.clamp(0, found.size)]
}

// Its pages have all of these lines, in order, in a file with these contents.
pub spec fn PagedBlock.is_of(self, contents: [u8], found: [Line]) -> Bool {
  found.size <= @pages.size * lines_per_page
    and (every i, page in @pages { page.has_lines(contents, nth_page(found, i)) })
    and (@lines.is_empty() or any i in 0..@pages.size { @lines == nth_page(found, i) })
}

pub spec fn is_packed_at(contents: [u8], position: Int, packed: [u8], found: [Line]) -> Bool {
  packed == packing.bytes_of(found)
    and 0 <= position <= contents.size - packed.size
    and contents[position..position + packed.size] == packed
}

// Splits the packed lines that are at this position of a file. It keeps the lines of the first page
// that doesn't end before the time.
pub fn split(packed: [u8], position: Size, time: Time) -> PagedBlock? {
  claim every contents: List<u8>, all: List<Line> {
    if is_packed_at(contents, position, packed, all) {
      result is some(paged) and paged.is_of(contents, all)
    }
  }

  var pages = List<Page>(), kept = List<Line>(), cursor = Cursor {}
  while cursor.at < packed.size {
    invariant every all: List<Line> {
      if packed == packing.bytes_of(all) {
        packed[cursor.at..]
            == packing.bytes_after(all[min(pages.size * lines_per_page, all.size)..], cursor.end)
          and (kept.is_empty() or any i in 0..pages.size { kept == nth_page(all, i) })
      }
    }

    invariant every contents: List<u8>, all: List<Line> {
      if is_packed_at(contents, position, packed, all) {
        every i, page in pages { page.has_lines(contents, nth_page(all, i)) }
      }
    }

    start = cursor
    found = try cursor.unpack(packed, lines_per_page)
    page = Page {
      period: Period { from: found[0].from.time, to: found[found.size - 1].to.time },
      position: position + start.at,
      size: cursor.at - start.at,
      checksum: crc.crc32c(0, packed[start.at..cursor.at]),
      after: start.end,
    }

    pages.push(page)
    if kept.is_empty() and time <= page.period.to { kept = found }
  }

  PagedBlock { pages, lines: kept }
}

// Returns none if the file no longer has what it had there.
pub fn Page.read(self, file: io.File) -> List<Line>? {
  claim never uses files except [files.read]
  claim every contents: List<u8>, found: List<Line> {
    if succeeds and io.holds(file.name, contents) and @has_lines(contents, found) {
      result == found
    }
  }

  packed = try file.read_exact(@position, @size)
  if crc.crc32c(0, packed) != @checksum { return none }
  var cursor = Cursor { end: @after }
  cursor.unpack(packed, lines_per_page)
}
