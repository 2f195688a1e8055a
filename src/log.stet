// The log's format: a snapshot of the state, and then the batches of raw readings since, each in a
// frame. The snapshot has every door exactly as it stood, so replaying the batches makes the same
// choices as the run that wrote them.
//
// Before those come two marks, which say how much of the log has been synced. Without them, a log
// that had lost its end would look like one whose last write never finished. They're written over
// in turn, so a power failure can tear only one.
part log_history

import bytes { Bytes }
import ./drawing { Chart }
import ./frames { Place }
import ./state { Reading, State }

const signature = "solar historian log 2\n"

// Logs in this format have no marks. They're read, but no longer written.
const first_signature = "solar historian log 1\n"

const mark_size = frames.header_size + 8

// The size of the signature and the marks.
pub const head_size = signature.size + 2 * mark_size

// No log has the generation 0.
const snapshot_place = Place { file: 0, position: 0 }
const mark_place = Place { file: 0, position: 1 }

pub data Batch { readings: List<Reading> }
pub Batch is Bytes { is_saved = true }

pub data Replayed {
  state: State,
  torn_bytes: Size,  // The size of a last batch that was never finished.
}

// The bytes that a new log starts with.
pub fn snapshot(state: State) -> List<u8> {
  claim result == History.of(state).contents((result.size, result.size))

  saved = frames.wrap(bytes.encode(state), snapshot_place)
  synced = mark(head_size + saved.size)
  concat([signature, synced, synced, saved])
}

// The bytes to add to a log that has `log_size` so far.
pub fn batch(take readings: List<Reading>, generation: Size, log_size: Size) -> List<u8> {
  claim result == batch_bytes(Batch { readings: old readings }, generation, log_size)

  frames.wrap(bytes.encode(Batch { readings }), Place { file: generation, position: log_size })
}

// The bytes that say that this much of the log is synced.
pub fn mark(synced: Size) -> List<u8> {
  claim result == mark_bytes(synced)

  frames.wrap(u64(synced).le_bytes(), mark_place)
}

// Where to write the mark for the batch with this index.
pub fn mark_position(index: Size) -> Size { signature.size + index % 2 * mark_size }

// Returns none if the log is damaged.
pub fn replay(log: [u8]) -> Replayed? {
  // A log that's as it was written gives exactly the state that its writer had.
  claim every history: History, marks: (Size, Size) {
    if history.is_sound() and log == history.contents(marks) and max(marks.0, marks.1) <= log.size {
      result is some(replayed)
        and replayed.state.chart() == history.chart()
        and replayed.torn_bytes == 0
    }
  }

  // With torn marks or a torn batch after it, it gives that state or none.
  claim every history: History {
    if history.is_sound()
        and log.starts_with(signature)
        and history.is_in(log)
        and result is some(replayed) {
      replayed.state.chart() == history.chart() and replayed.torn_bytes == log.size - history.size()
    }
  }

  // Whatever has become of a log, nothing that an intact mark covers is dropped as torn.
  claim every synced: Size, index: Size {
    if has_mark(log, index, synced) and result is some(replayed) {
      log.size - replayed.torn_bytes >= synced
    }
  }

  (start, synced) = try read_head(log)
  (state, end) = try read_body(log, start)
  if u64(end) < synced { return none }

  // A batch is synced before the next is written, so a crash can only tear the last one. Nor can it
  // leave one that's whole but can't be replayed.
  for later in end..log.size {
    if batch_at(log, later, state.generation) is not none { return none }
  }

  Replayed { state, torn_bytes: log.size - end }
}

// The state after the snapshot and the batches before the first that's damaged or missing, or none
// if the snapshot is damaged. The signature and the marks hold no readings, so they don't matter.
pub fn salvage(log: [u8]) -> State? {
  // Whatever has become of the rest of a log, all that's before the damage is kept.
  claim every history: History {
    if history.is_sound() and history.is_in(log) {
      result is some(state) and state.chart() == history.chart()
    }
  }

  for start in [head_size, first_signature.size] {
    if start <= log.size and read_body(log, start) is some((state, _)) { return state }
  }

  none
}

// Returns the state after the snapshot and the intact batches that follow it, and where those end.
fn read_body(log: [u8], start: Size) -> (State, Size)? {
  require start <= log.size
  decreases log.size
  claim if result is some((_, end)) { end <= log.size }
  claim every history: History {
    if start == head_size and history.is_sound() and history.is_in(log) {
      result is some((state, end)) and state.chart() == history.chart() and end == history.size()
    }
  }

  prove every history: History {
    if history.is_sound() and history.is_in(log) {
      log[head_size..].starts_with(snapshot_bytes(history.snapshot))
        and bytes.fits(history.snapshot)
    }
  } by {
    starts_with_its_first(history, 0)
  }

  saved = try frames.unwrap(log[start..], snapshot_place)
  var state = try bytes.try_decode<State>(saved)
  var at = start + frames.header_size + saved.size
  spec var count = 0
  while batch_at(log, at, state.generation) is some(payload) {
    invariant 0 <= at <= log.size and count >= 0
    invariant every history: History {
      if start == head_size and history.is_sound() and history.is_in(log) {
        count <= history.batches.size
          and at == history.first(count).size()
          and state.chart() == history.first(count).chart()
      }
    }

    prove every history: History {
      if start == head_size and history.is_sound() and history.is_in(log) {
        count < history.batches.size
          and history.first(count + 1).is_sound()
          and payload == bytes.written(history.batches[count])
      }
    } by {
      next_batch(history, log, count)
    }

    // Part of a bad batch may have been added by now, so this starts again without it.
    if not (bytes.try_decode<Batch>(payload) is some(next) and state.add_all(next.readings)) {
      return read_body(log[..at], start)
    }

    at += frames.header_size + payload.size
    spec count += 1
  }

  prove every history: History {
    if start == head_size and history.is_sound() and history.is_in(log) {
      count == history.batches.size
    }
  } by {
    next_batch(history, log, count)
  }

  (state, at)
}

// Returns where the snapshot starts, and how much of the log is known to have been synced.
fn read_head(log: [u8]) -> (Size, u64)? {
  claim if result is some((start, _)) {
    start <= log.size and if log.starts_with(signature) { start == head_size }
  }

  claim every synced: Size, index: Size {
    if has_mark(log, index, synced) { result is some((_, known)) and known >= synced }
  }

  claim every first: Size, second: Size {
    if has_mark(log, 0, first) and has_mark(log, 1, second) {
      result is some((_, known)) and known == max(first, second)
    }
  }

  if log.starts_with(first_signature) { return (first_signature.size, 0) }
  if not log.starts_with(signature) or log.size < head_size { return none }
  (first, second) = (mark_at(log, mark_position(0)), mark_at(log, mark_position(1)))
  if first is none and second is none { return none }
  (head_size, max(first else 0, second else 0))
}

fn mark_at(log: [u8], at: Size) -> u64? {
  require at + mark_size <= log.size
  claim every synced: Size {
    if log[at..at + mark_size] == mark_bytes(synced) { result == u64(synced) }
  }

  (try frames.unwrap(log[at..at + mark_size], mark_place)).le64(0)
}

fn batch_at(log: [u8], at: Size, generation: Size) -> [u8]? {
  frames.unwrap(log[at..], Place { file: generation, position: at })
}
