// A sealed file holds the finished lines of every signal, and never changes. One signal's part of
// it is a block, which is stored in a frame. After the file's signature comes a table of where each
// block starts and where the last one ends, and then the blocks, so a question about one signal
// reads nothing of the others.
//
// The log has the file's fingerprint, and its frames are only valid with that. So any other file in
// its place is noticed, even one from a copy of this archive that has since gone its own way.
import crc
import io
import ./frames { Place }
import ./lines { Line }
import ./packing
import ./pages { PagedBlock }
import ./state { Signal, SignalId }
import ./units { Time }

const signature = "solar historian lines 1\n"
const offset_size = 8

const extension = ".lines"

// Files are numbered from 1.
pub fn file_name(number: Int) -> Text { "{number.zero_pad(6)}{extension}" }

// The highest number of a sealed file among these names, or 0 if there's none.
pub fn last_number(names: [Text]) -> Int { names.filter_map(number_of).max() else 0 }

fn number_of(name: Str) -> Int? {
  number = try (try name.strip_suffix(extension)).parse_digits(10)
  if file_name(number) == name { number } else { none }
}

pub data Encoded { contents: List<u8>, fingerprint: Int }

// The file's table leads to a block that has these lines of the signal.
pub spec fn has_lines(contents: [u8], fingerprint: Int, id: SignalId, found: [Line]) -> Bool {
  entry = signature.size + id * offset_size
  if entry + 2 * offset_size > contents.size { return false }
  (start, end) = (Int(contents.load_le64(entry)), Int(contents.load_le64(entry + offset_size)))
  start <= end <= contents.size
    and contents[start..end]
      == frames.wrapped(packing.bytes_of(found), Place { file: fingerprint, position: id })
}

pub fn encode(signals: [Signal]) -> Encoded {
  claim every id, signal in signals {
    has_lines(result.contents, result.fingerprint, id, signal.track.finished)
  }

  payloads = signals.map(signal => packing.pack(signal.track.finished))
  fingerprint = fingerprint_of(payloads)
  var body = List<u8>(), starts: List<Size> = [0]
  for id, payload in payloads {
    invariant starts.size == id + 1 and starts[id] == body.size
    invariant every i in 0..id {
      starts[i] <= starts[i + 1] <= body.size
        and body[starts[i]..starts[i + 1]]
          == frames.wrapped(payloads[i], Place { file: fingerprint, position: i })
    }

    body.extend(frames.wrap(payload, Place { file: fingerprint, position: id }))
    starts.push(body.size)
  }

  Encoded { contents: head(starts) + body, fingerprint }
}

// The signature and the table, for blocks that start this far into what follows them.
fn head(starts: [Size]) -> List<u8> {
  claim result.size == signature.size + starts.size * offset_size
  claim every i, start in starts {
    result.load_le64(signature.size + i * offset_size) == result.size + start
  }

  size = signature.size + starts.size * offset_size
  var out = copy signature.bytes
  for index, start in starts {
    invariant out.size == signature.size + index * offset_size
    invariant every i in 0..index {
      out.load_le64(signature.size + i * offset_size) == size + starts[i]
    }

    out.put_le64(u64(size + start))
  }

  out
}

fn fingerprint_of(payloads: [List<u8>]) -> Int {
  var sum: u64 = 0
  for payload in payloads {
    sum = crc.crc64(crc.crc64(sum, u64(payload.size).le_bytes()), payload)
  }

  Int.wrap(sum)
}

// One signal's part of a sealed file, which has been read and has passed its checksums.
pub type Block { position: Size, frame: List<u8>, packed_size: Size }
  where frames.header_size + packed_size <= frame.size

fn Block.packed(self) -> [u8] {
  @frame[frames.header_size..frames.header_size + @packed_size]
}

// It's from a file with these contents, and has these lines.
pub spec fn Block.is_of(self, contents: [u8], found: [Line]) -> Bool {
  pages.is_packed_at(contents, @position + frames.header_size, @packed(), found)
}

// Returns none if the file is damaged, or is another one. The table needs no checksum of its own,
// since a wrong offset doesn't lead to a frame that has this place.
pub fn Block.read(file: io.File, fingerprint: Int, id: SignalId) -> Block? {
  claim never uses files except [files.read]
  claim every contents: List<u8>, found: List<Line> {
    if succeeds and io.holds(file.name, contents) and has_lines(contents, fingerprint, id, found) {
      result is some(block) and block.is_of(contents, found)
    }
  }

  offsets = try file.read_exact(signature.size + id * offset_size, 2 * offset_size)
  (start, end) = (offsets.load_le64(0), offsets.load_le64(offset_size))
  if not (start <= end <= u64(file.size())) { return none }
  frame = try file.read_exact(Int(start), Int(end - start))
  packed_size = (try frames.unwrap(frame, Place { file: fingerprint, position: id })).size
  Block { position: Size(start), frame, packed_size }
}

// Returns none if what it holds isn't packed lines.
pub fn Block.lines(self) -> List<Line>? {
  claim every contents: List<u8>, found: List<Line> {
    if @is_of(contents, found) { result == found }
  }

  packing.unpack(@packed())
}

// Checks as much as `lines` does, but keeps only the lines of the first page that doesn't end
// before the time.
pub fn Block.paged(self, time: Time) -> PagedBlock? {
  claim every contents: List<u8>, found: List<Line> {
    if @is_of(contents, found) { result is some(paged) and paged.is_of(contents, found) }
  }

  pages.split(@packed(), @position + frames.header_size, time)
}
