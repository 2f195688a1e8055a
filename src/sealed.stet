// A sealed file holds the finished lines of every signal, and never changes. After its signature
// comes a table of where each signal's frame starts and where the last one ends, and then those
// frames, so a question about one signal reads nothing of the others.
//
// The log has the file's fingerprint, and its frames are only valid with that. So any other file in
// its place is noticed, even one from a copy of this archive that has since gone its own way.
import crc
import io
import ./frames { Place }
import ./lines { Line }
import ./packing
import ./state { Signal, SignalId }

const signature = "solar historian lines 1\n"
const offset_size = 8

pub const extension = ".lines"

// Files are numbered from 1.
pub fn file_name(number: Int) -> Text { "{number.zero_pad(6)}{extension}" }

pub data Encoded { contents: List<u8>, fingerprint: Int }

pub fn encode(signals: [Signal]) -> Encoded {
  payloads = signals.map(signal => packing.pack(signal.track.finished))
  fingerprint = fingerprint_of(payloads)
  var head = copy signature.bytes, body = List<u8>()
  body_start = signature.size + (signals.size + 1) * offset_size
  for id, payload in payloads {
    head.put_le64(u64(body_start + body.size))
    body.extend(frames.wrap(payload, Place { file: fingerprint, position: id }))
  }

  head.put_le64(u64(body_start + body.size))
  Encoded { contents: head + body, fingerprint }
}

fn fingerprint_of(payloads: [List<u8>]) -> Int {
  var sum: u64 = 0
  for payload in payloads {
    sum = crc.crc64(crc.crc64(sum, u64(payload.size).le_bytes()), payload)
  }

  Int.wrap(sum)
}

// Returns none if the file is damaged, or is another one. The table needs no checksum of its own,
// since a wrong offset doesn't lead to a frame that has this place.
pub fn read(file: io.File, fingerprint: Int, id: SignalId) -> List<Line>? {
  offsets = try file.read_exact(signature.size + id * offset_size, 2 * offset_size)
  (start, end) = (offsets.load_le64(0), offsets.load_le64(offset_size))
  if not (start <= end <= u64(file.size())) { return none }
  frame = try file.read_exact(Int(start), Int(end - start))
  packing.unpack(try frames.unwrap(frame, Place { file: fingerprint, position: id }))
}
