// The log's format: a snapshot of the state, and then the batches of raw readings since, each in a
// frame. The snapshot has every door exactly as it stood, so replaying the batches makes the same
// choices as the run that wrote them.
import bytes { Bytes }
import ./frames { Place }
import ./state { Reading, State }

const signature = "solar historian log 1\n"

// No log has the generation 0.
const snapshot_place = Place { file: 0, position: 0 }

data Batch { readings: List<Reading> }
Batch is Bytes { is_saved = true }

pub data Replayed {
  state: State,
  torn_bytes: Size,  // The size of a last batch that was never finished.
}

// The bytes that a new log starts with.
pub fn snapshot(state: State) -> List<u8> {
  concat([signature, frames.wrap(bytes.encode(state), snapshot_place)])
}

// The bytes to add to a log that has `log_size` so far.
pub fn batch(take readings: List<Reading>, generation: Size, log_size: Size) -> List<u8> {
  frames.wrap(bytes.encode(Batch { readings }), Place { file: generation, position: log_size })
}

// Returns none if the log is damaged.
pub fn replay(log: [u8]) -> Replayed? {
  saved = try frames.unwrap(try log.strip_prefix(signature), snapshot_place)
  var state = try bytes.try_decode<State>(saved)
  var at = signature.size + frames.header_size + saved.size
  while batch_at(log, at, state.generation) is some(payload) {
    for reading in (try bytes.try_decode<Batch>(payload)).readings {
      if not state.add(reading) { return none }
    }

    at += frames.header_size + payload.size
  }

  // A batch is synced before the next is written, so a crash can only tear the last one.
  for later in at + 1..log.size {
    if batch_at(log, later, state.generation) is not none { return none }
  }

  Replayed { state, torn_bytes: log.size - at }
}

fn batch_at(log: [u8], at: Size, generation: Size) -> [u8]? {
  frames.unwrap(log[at..], Place { file: generation, position: at })
}
