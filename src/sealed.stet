// A sealed file holds the finished lines of every signal, and never changes. After its signature
// comes a table of where each signal's frame starts and where the last one ends, and then those
// frames, so a question about one signal reads nothing of the others.
import io
import ./frames { Place }
import ./lines { Line }
import ./packing
import ./state { Signal, SignalId }

const signature = "solar historian lines 1\n"
const offset_size = 8

pub const extension = ".lines"

// Files are numbered from 1.
pub fn file_name(number: Int) -> Text { "{number.zero_pad(6)}{extension}" }

pub fn encode(signals: [Signal], number: Int) -> List<u8> {
  var head = copy signature.bytes, body = List<u8>()
  body_start = signature.size + (signals.size + 1) * offset_size
  for id, signal in signals {
    head.put_le64(u64(body_start + body.size))
    body.extend(frames.wrap(packing.pack(signal.track.finished), Place {
      file: number,
      position: id,
    }))
  }

  head.put_le64(u64(body_start + body.size))
  head + body
}

// Returns none if the file is damaged. The table needs no checksum of its own, since a wrong offset
// doesn't lead to a frame that has this place.
pub fn read(file: io.File, number: Int, id: SignalId) -> List<Line>? {
  offsets = try file.read_exact(signature.size + id * offset_size, 2 * offset_size)
  (start, end) = (offsets.load_le64(0), offsets.load_le64(offset_size))
  if not (start <= end <= u64(file.size())) { return none }
  frame = try file.read_exact(Int(start), Int(end - start))
  packing.unpack(try frames.unwrap(frame, Place { file: number, position: id }))
}
