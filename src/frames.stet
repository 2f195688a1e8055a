// Bytes with checksums. A frame is its payload's size (8 bytes), the payload's checksum (4), a
// checksum of those and of the frame's place (4), and then the payload.
import crc

pub const header_size = 16

// Where a frame belongs. It isn't stored, so a frame that turns up anywhere else is invalid, as
// when a power failure leaves the blocks of an older file in a new one. `file` is a log's
// generation, or a sealed file's fingerprint.
pub data Place { file: Int, position: Int }

pub spec fn wrapped(payload: [u8], place: Place) -> List<u8> {
  opaque

  claim result.size == header_size + payload.size

  fields = u64(payload.size % (1 << 64)).le_bytes()[..] + crc.crc32c_of(0, payload).le_bytes()[..]
  fields + header_checksum(fields, place).le_bytes()[..] + payload
}

pub fn wrap(payload: [u8], place: Place) -> List<u8> {
  claim result == wrapped(payload, place)

  var frame = List<u8>()
  frame.put_le64(u64(payload.size))
  frame.put_le32(crc.crc32c(0, payload))
  frame.put_le32(header_checksum(frame, place))
  frame.extend(payload)
  frame
}

// The payload of the frame that these bytes start with, or none if it's not whole and intact.
pub fn unwrap(bytes: [u8], place: Place) -> [u8]? {
  claim never panics
  claim terminates
  claim if result is some(payload) { header_size + payload.size <= bytes.size }

  // A frame reads back whatever follows it.
  claim every payload: List<u8> {
    if bytes.starts_with(wrapped(payload, place)) { result == payload }
  }

  if bytes.size < header_size { return none }
  size = bytes.load_le64(0)
  if size > u64(bytes.size - header_size) { return none }
  if bytes.load_le32(12) != header_checksum(bytes[..12], place) { return none }
  payload = bytes[header_size..header_size + Int(size)]
  if bytes.load_le32(8) == crc.crc32c(0, payload) { payload } else { none }
}

// The frame has to fit in a real list, as every one that was written did.
pub proof fn cut_short_is_no_frame(bytes: [u8], payload: [u8], place: Place) {
  require bytes.is_prefix_of(wrapped(payload, place))
  require bytes.size < header_size + payload.size <= Size.max_items()
  claim unwrap(bytes, place) is none
}

fn header_checksum(fields: [u8], place: Place) -> u32 {
  of_file = crc.crc32c(0, u64.wrap(place.file).le_bytes())
  crc.crc32c(crc.crc32c(of_file, u64.wrap(place.position).le_bytes()), fields)
}
