// A sealed file holds the finished lines of every signal, and never changes. After its signature
// comes a table of where each signal's frame starts and where the last one ends, and then those
// frames, so a question about one signal reads nothing of the others.
//
// The log has the file's fingerprint, and its frames are only valid with that. So any other file in
// its place is noticed, even one from a copy of this archive that has since gone its own way.
import crc
import io
import ./frames { Place }
import ./lines { Line }
import ./packing
import ./pages { Excerpt }
import ./state { Signal, SignalId }
import ./units { Time }

const signature = "solar historian lines 1\n"
const offset_size = 8

const extension = ".lines"

// Files are numbered from 1.
pub fn file_name(number: Int) -> Text { "{number.zero_pad(6)}{extension}" }

// The highest number of a sealed file among these names, or 0 if there's none.
pub fn last_number(names: [Text]) -> Int { names.filter_map(number_of).max() else 0 }

fn number_of(name: Str) -> Int? {
  number = try (try name.strip_suffix(extension)).parse_digits(10)
  if file_name(number) == name { number } else { none }
}

pub data Encoded { contents: List<u8>, fingerprint: Int }

// The file's table leads to a frame that has these lines of the signal.
pub spec fn has_lines(contents: [u8], fingerprint: Int, id: SignalId, found: [Line]) -> Bool {
  entry = signature.size + id * offset_size
  if entry + 2 * offset_size > contents.size { return false }
  (start, end) = (Int(contents.load_le64(entry)), Int(contents.load_le64(entry + offset_size)))
  start <= end <= contents.size
    and contents[start..end]
      == frames.wrapped(packing.bytes_of(found), Place { file: fingerprint, position: id })
}

pub fn encode(signals: [Signal]) -> Encoded {
  claim every id, signal in signals {
    has_lines(result.contents, result.fingerprint, id, signal.track.finished)
  }

  payloads = signals.map(signal => packing.pack(signal.track.finished))
  fingerprint = fingerprint_of(payloads)
  var body = List<u8>(), starts: List<Size> = [0]
  for id, payload in payloads {
    invariant starts.size == id + 1 and starts[id] == body.size
    invariant every i in 0..id {
      starts[i] <= starts[i + 1] <= body.size
        and body[starts[i]..starts[i + 1]]
          == frames.wrapped(payloads[i], Place { file: fingerprint, position: i })
    }

    body.extend(frames.wrap(payload, Place { file: fingerprint, position: id }))
    starts.push(body.size)
  }

  Encoded { contents: head(starts) + body, fingerprint }
}

// The signature and the table, for frames that start this far into what follows them.
fn head(starts: [Size]) -> List<u8> {
  claim result.size == signature.size + starts.size * offset_size
  claim every i, start in starts {
    result.load_le64(signature.size + i * offset_size) == result.size + start
  }

  size = signature.size + starts.size * offset_size
  var out = copy signature.bytes
  for index, start in starts {
    invariant out.size == signature.size + index * offset_size
    invariant every i in 0..index {
      out.load_le64(signature.size + i * offset_size) == size + starts[i]
    }

    out.put_le64(u64(size + start))
  }

  out
}

fn fingerprint_of(payloads: [List<u8>]) -> Int {
  var sum: u64 = 0
  for payload in payloads {
    sum = crc.crc64(crc.crc64(sum, u64(payload.size).le_bytes()), payload)
  }

  Int.wrap(sum)
}

// Returns none if the file is damaged, or is another one. The table needs no checksum of its own,
// since a wrong offset doesn't lead to a frame that has this place.
pub fn read(file: io.File, fingerprint: Int, id: SignalId) -> List<Line>? {
  claim never uses files except [files.read]
  claim every contents: List<u8>, found: List<Line> {
    if succeeds and io.holds(file.name, contents) and has_lines(contents, fingerprint, id, found) {
      result == found
    }
  }

  (_, frame) = try read_frame(file, id)
  packing.unpack(try frames.unwrap(frame, Place { file: fingerprint, position: id }))
}

// Checks as much as `read` does, but keeps only one page of the lines.
pub fn read_excerpt(file: io.File, fingerprint: Int, id: SignalId, time: Time) -> Excerpt? {
  claim never uses files except [files.read]
  claim every contents: List<u8>, found: List<Line> {
    if succeeds and io.holds(file.name, contents) and has_lines(contents, fingerprint, id, found) {
      result is some(excerpt) and excerpt.is_of(contents, found)
    }
  }

  (start, frame) = try read_frame(file, id)
  packed = try frames.unwrap(frame, Place { file: fingerprint, position: id })
  pages.split(packed, start + frames.header_size, time)
}

// Where the table says that the signal's frame starts, and its bytes.
fn read_frame(file: io.File, id: SignalId) -> (Size, List<u8>)? {
  offsets = try file.read_exact(signature.size + id * offset_size, 2 * offset_size)
  (start, end) = (offsets.load_le64(0), offsets.load_le64(offset_size))
  if not (start <= end <= u64(file.size())) { return none }
  (Size(start), try file.read_exact(Int(start), Int(end - start)))
}
