// The log that a writer has open: adding to it, and noticing that another program has changed it.
import io
import ./archive { Problem, log_name }
import ./frames
import ./known_file { KnownFile }
import ./log { Batch, History }
import ./state { Reading, State }

// Only a log that the writer began is added to. One that it found may end in a torn batch, or in
// one that reads back although its sync failed.
pub type HeldLog =
  | nothing         // The next save begins a log, whatever is in its place.
  | found(io.File)  // It's held until the first save, only so as to notice a move.
  | own(OpenLog)

// What another program may do to a log. Each is looked for only when it could lose a reading.
pub type Interference =
  // Its name leads to another file, or to none. An open file goes on taking writes, but a restart
  // goes by the name. So this matters after each save, and before a new log takes the name.
  | moved
  // Another log, or an earlier copy, has been written into the same file, as by cp. This matters
  // only before a batch is added, since a new log has everything.
  | overwritten

pub fn HeldLog.fail_if(self, interference: Interference, folder: io.Folder) {
  is_unchanged = match interference {
    :moved => {
      held = @stat() else return
      folder.stat(log_name) is some(named) and named.is_same_file(held)
    }
    :overwritten => {
      :own(own) = self else return
      own.file.stat().size == own.size
        and own.file.read_exact(log.head_size, frames.header_size) == own.snapshot_header
    }
  }

  if not is_unchanged { fail Problem.moved_log }
}

fn HeldLog.stat(self) -> io.Stat? {
  match self {
    :nothing => none
    :found(file) => file.stat()
    :own(own) => own.file.stat()
  }
}

// A log that this process began, and adds its batches to.
pub type OpenLog {
  file: KnownFile,
  generation: Size,
  snapshot_header: List<u8>,  // Its checksums tell this log from any other.
  snapshot_size: Size,
  size: Size,
  batches: Size = 0,
  pub readonly history: ProofOnly<History>,
  marks: ProofOnly<(Size, Size)>,
}
  // The file holds exactly this history, and every batch of it is synced.
  claim @history.is_sound() and @file.contents == @history.contents(@marks)
  claim @size == @history.size() and @file.synced_size == @size
  claim @generation == @history.snapshot.generation

  // One mark covers all of it, and neither covers more.
  claim max(@marks.0, @marks.1) == @size

// Replaces the log with one that has only a snapshot.
pub fn OpenLog.begin(folder: io.Folder, name: Str, state: State) -> OpenLog {
  claim if succeeds { result.history.chart() == state.chart() }

  snapshot = log.snapshot(state)
  OpenLog {
    file: KnownFile.save(folder, name, snapshot),
    generation: state.generation,
    snapshot_header: snapshot[log.head_size..][..frames.header_size],
    snapshot_size: snapshot.size,
    size: snapshot.size,
    history: proof_only(History.of(state)),
    marks: proof_only((snapshot.size, snapshot.size)),
  }
}

pub fn OpenLog.batch_bytes(self) -> Int { @size - @snapshot_size }

// Adds a batch, durably. A failure drops the log, since it may then end in part of that batch.
pub fn OpenLog.with_batch(take self, take readings: List<Reading>) -> OpenLog {
  proved require @history.chart().accepts_all(readings)
  claim if succeeds {
    result.history.chart() == (old self).history.chart().after_all(old readings)
  }

  OpenLog { file, generation, snapshot_header, snapshot_size, size, batches, history, marks } =
    take self
  var grown = file
  spec longer = History { ..history, batches: history.batches + [Batch { readings }] }
  batch = log.batch(readings, generation, size)
  new_size: Size = size + batch.size
  grown.write_at(size, batch)
  grown.sync()
  write_mark(edit grown, batches, new_size)
  OpenLog {
    file: grown,
    generation,
    snapshot_header,
    snapshot_size,
    size: new_size,
    batches: batches + 1,
    history: proof_only(longer),
    marks: proof_only(if batches % 2 == 0 { (new_size, marks.1) } else { (marks.0, new_size) }),
  }
}

// A kill can't lose the mark, so it's left for the next batch's sync.
fn write_mark(edit file: KnownFile, index: Size, size: Size) {
  // A mark never speaks of bytes that a power failure could lose.
  proved require log.head_size <= size <= min(file.synced_size, file.contents.size)

  file.write_at(log.mark_position(index), log.mark(size))
}
