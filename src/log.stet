// The log's format: a snapshot of the state, and then the batches of raw readings since, each in a
// frame. The snapshot has every door exactly as it stood, so replaying the batches makes the same
// choices as the run that wrote them.
//
// Before those come two marks, which say how much of the log has been synced. Without them, a log
// that had lost its end would look like one whose last write never finished. They're written over
// in turn, so a power failure can tear only one.
import bytes { Bytes }
import ./frames { Place }
import ./state { Reading, State }

const signature = "solar historian log 2\n"

// Logs in this format have no marks. They're read, but no longer written.
const first_signature = "solar historian log 1\n"

const mark_size = frames.header_size + 8

// The size of the signature and the marks.
pub const head_size = signature.size + 2 * mark_size

// No log has the generation 0.
const snapshot_place = Place { file: 0, position: 0 }
const mark_place = Place { file: 0, position: 1 }

data Batch { readings: List<Reading> }
Batch is Bytes { is_saved = true }

pub data Replayed {
  state: State,
  torn_bytes: Size,  // The size of a last batch that was never finished.
}

// The bytes that a new log starts with.
pub fn snapshot(state: State) -> List<u8> {
  saved = frames.wrap(bytes.encode(state), snapshot_place)
  synced = mark(head_size + saved.size)
  concat([signature, synced, synced, saved])
}

// The bytes to add to a log that has `log_size` so far.
pub fn batch(take readings: List<Reading>, generation: Size, log_size: Size) -> List<u8> {
  frames.wrap(bytes.encode(Batch { readings }), Place { file: generation, position: log_size })
}

// The bytes that say that this much of the log is synced.
pub fn mark(synced: Size) -> List<u8> { frames.wrap(u64(synced).le_bytes(), mark_place) }

// Where to write the mark for the batch with this index.
pub fn mark_position(index: Size) -> Size { signature.size + index % 2 * mark_size }

// Returns none if the log is damaged.
pub fn replay(log: [u8]) -> Replayed? {
  (start, synced) = try read_head(log)
  saved = try frames.unwrap(log[start..], snapshot_place)
  var state = try bytes.try_decode<State>(saved)
  var at = start + frames.header_size + saved.size
  while batch_at(log, at, state.generation) is some(payload) {
    for reading in (try bytes.try_decode<Batch>(payload)).readings {
      if not state.add(reading) { return none }
    }

    at += frames.header_size + payload.size
  }

  if u64(at) < synced { return none }

  // A batch is synced before the next is written, so a crash can only tear the last one.
  for later in at + 1..log.size {
    if batch_at(log, later, state.generation) is not none { return none }
  }

  Replayed { state, torn_bytes: log.size - at }
}

// Returns where the snapshot starts, and how much of the log is known to have been synced.
fn read_head(log: [u8]) -> (Size, u64)? {
  if log.starts_with(first_signature) { return (first_signature.size, 0) }
  if not log.starts_with(signature) or log.size < head_size { return none }
  (first, second) = (mark_at(log, mark_position(0)), mark_at(log, mark_position(1)))
  if first is none and second is none { return none }
  (head_size, max(first else 0, second else 0))
}

fn mark_at(log: [u8], at: Size) -> u64? {
  (try frames.unwrap(log[at..at + mark_size], mark_place)).le64(0)
}

fn batch_at(log: [u8], at: Size, generation: Size) -> [u8]? {
  frames.unwrap(log[at..], Place { file: generation, position: at })
}
