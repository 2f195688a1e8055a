// What a log is meant to hold, for proofs. Its writer and its reader each make claims about this.
//
// A proof's lists can be of any length, but the code's can't. So bytes that are passed to the code
// have to be within `Size.max_items()`, the longest that a list can be, and a position has to be
// within `Size.largest()`. The first is 256 TiB, so neither rules out a real log.
part of log

// The snapshot and the batches that have been written to a log.
pub spec data History { snapshot: State, batches: List<Batch> }

pub spec fn History.of(snapshot: State) -> History { History { snapshot, batches: [] } }

// The state that its writer had after the last batch.
pub spec fn History.chart(self) -> Chart {
  claim result.generation == @snapshot.generation
  decreases @batches.size

  last = @batches.last() else return @snapshot.chart()
  @first(@batches.size - 1).chart().after_all(last.readings)
}

// Each reading in it was accepted.
pub spec fn History.is_sound(self) -> Bool {
  decreases @batches.size

  last = @batches.last() else return bytes.fits(@snapshot)
  earlier = @first(@batches.size - 1)
  earlier.is_sound() and bytes.fits(last) and earlier.chart().accepts_all(last.readings)
}

// The whole file, with marks that say these sizes.
pub spec fn History.contents(self, marks: (Size, Size)) -> List<u8> {
  signature.bytes + mark_bytes(marks.0) + mark_bytes(marks.1) + @body()
}

pub spec fn History.size(self) -> Int { head_size + @body().size }

// The log has this snapshot and these batches, and then no whole batch. Its head may be anything.
pub spec fn History.is_in(self, log: [u8]) -> Bool {
  @size() <= log.size <= Size.max_items()
    and log[head_size..@size()] == @body()
    and batch_at(log, @size(), @snapshot.generation) is none
}

pub spec fn History.first(self, count: Int) -> History {
  require 0 <= count <= @batches.size

  History { ..self, batches: @batches[..count] }
}

pub spec fn History.body(self) -> List<u8> {
  decreases @batches.size

  last = @batches.last() else return snapshot_bytes(@snapshot)
  earlier = @first(@batches.size - 1).body()
  earlier + batch_bytes(last, @snapshot.generation, min(head_size + earlier.size, Size.largest()))
}

pub spec fn snapshot_bytes(state: State) -> List<u8> {
  frames.wrapped(bytes.written(state), snapshot_place)
}

pub spec fn batch_bytes(batch: Batch, generation: Size, at: Size) -> List<u8> {
  frames.wrapped(bytes.written(batch), Place { file: generation, position: at })
}

pub spec fn mark_bytes(synced: Size) -> List<u8> {
  claim result.size == mark_size

  frames.wrapped(u64(synced).le_bytes()[..], mark_place)
}

spec fn has_mark(log: [u8], index: Size, synced: Size) -> Bool {
  at = mark_position(index)
  log.size >= head_size
    and log.starts_with(signature)
    and log[at..at + mark_size] == mark_bytes(synced)
}

// A kill partway through a write leaves a log that `replay`'s second claim is about.
pub proof fn torn_batch_is_no_batch(
  history: History,
  marks: (Size, Size),
  next: Batch,
  log: List<u8>,
  written: Size,
) {
  require history.size() <= log.size <= Size.max_items()

  spec frame = batch_bytes(next, history.snapshot.generation, history.size())

  require written < frame.size <= Size.max_items()
    and log == history.contents(marks) + frame[..written]

  claim log.starts_with(signature) and history.is_in(log)

  rest = log[history.size()..]
  place = Place { file: history.snapshot.generation, position: history.size() }
  frames.cut_short_is_no_frame(rest, bytes.written(next), place)
}

proof fn starts_with_its_first(history: History, count: Int) {
  require 0 <= count <= history.batches.size
  decreases history.batches.size
  claim history.first(count).body().is_prefix_of(history.body())
  claim if history.is_sound() { history.first(count).is_sound() }

  if count < history.batches.size {
    starts_with_its_first(history.first(history.batches.size - 1), count)
  }
}

// After some of its batches, a log has the next one.
proof fn next_batch(history: History, log: [u8], count: Int) {
  require history.is_sound(), history.is_in(log), 0 <= count <= history.batches.size

  spec at = history.first(count).size()
  claim at <= log.size
  claim if count < history.batches.size {
    history.first(count + 1).is_sound()
      and log[at..].starts_with(
        batch_bytes(history.batches[count], history.snapshot.generation, at)
      )
  } else {
    history.first(count) == history
  }

  if count < history.batches.size { starts_with_its_first(history, count + 1) }
}
