// A log that this process began, and adds its batches to.
import io
import ./frames
import ./known_file { KnownFile }
import ./log { Batch, History }
import ./state { Reading, State }

pub type OpenLog {
  file: KnownFile,
  generation: Size,
  snapshot_header: List<u8>,  // Its checksums tell this log from any other.
  snapshot_size: Size,
  size: Size,
  batches: Size = 0,
  pub readonly history: ProofOnly<History>,
  marks: ProofOnly<(Size, Size)>,
}
  // The file holds exactly this history, and every batch of it is synced.
  claim @history.is_sound() and @file.contents == @history.contents(@marks)
  claim @size == @history.size() and @file.synced_size == @size
  claim @generation == @history.snapshot.generation

  // One mark covers all of it, and neither covers more.
  claim max(@marks.0, @marks.1) == @size

// Replaces the log with one that has only a snapshot.
pub fn OpenLog.begin(folder: io.Folder, name: Str, state: State) -> OpenLog {
  claim if succeeds { result.history.chart() == state.chart() }

  snapshot = log.snapshot(state)
  OpenLog {
    file: KnownFile.save(folder, name, snapshot),
    generation: state.generation,
    snapshot_header: snapshot[log.head_size..][..frames.header_size],
    snapshot_size: snapshot.size,
    size: snapshot.size,
    history: proof_only(History.of(state)),
    marks: proof_only((snapshot.size, snapshot.size)),
  }
}

pub fn OpenLog.batch_bytes(self) -> Int { @size - @snapshot_size }

pub fn OpenLog.stat(self) -> io.Stat { @file.stat() }

// Whether another log, or an earlier copy of this one, has been written into its file, as by cp.
pub fn OpenLog.is_overwritten(self) -> Bool {
  @file.stat().size != @size
    or @file.read_exact(log.head_size, frames.header_size) != @snapshot_header
}

// Adds a batch, durably. A failure drops the log, since it may then end in part of that batch.
pub fn OpenLog.with_batch(take self, take readings: List<Reading>) -> OpenLog {
  proved require @history.chart().accepts_all(readings)
  claim if succeeds {
    result.history.chart() == (old self).history.chart().after_all(old readings)
  }

  OpenLog { file, generation, snapshot_header, snapshot_size, size, batches, history, marks } =
    take self
  var grown = file
  spec longer = History { ..history, batches: history.batches + [Batch { readings }] }
  batch = log.batch(readings, generation, size)
  new_size: Size = size + batch.size
  grown.write_at(size, batch)
  grown.sync()
  write_mark(edit grown, batches, new_size)
  OpenLog {
    file: grown,
    generation,
    snapshot_header,
    snapshot_size,
    size: new_size,
    batches: batches + 1,
    history: proof_only(longer),
    marks: proof_only(if batches % 2 == 0 { (new_size, marks.1) } else { (marks.0, new_size) }),
  }
}

// A kill can't lose the mark, so it's left for the next batch's sync.
fn write_mark(edit file: KnownFile, index: Size, size: Size) {
  // A mark never speaks of bytes that a power failure could lose.
  proved require log.head_size <= size <= min(file.synced_size, file.contents.size)

  file.write_at(log.mark_position(index), log.mark(size))
}
