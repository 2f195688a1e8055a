// The one process that may change an archive.
import io
import ./archive { Archive, Problem, Salvaged, log_name }
import ./door { Settings }
import ./drawing { Chart }
import ./log
import ./open_log { HeldLog, OpenLog }
import ./sealed
import ./state { Name, Reading, Signal }
import ./track { Track }

// These decide which file the data is in, and never which points are kept.
pub data Limits {
  log_bytes: Size = 8 << 20,   // The log is replaced once its raw readings take this much.
  seal_lines: Size = 500_000,  // This many finished lines are then sealed into a file.
}

pub type Writer {
  pub readonly archive: Archive,
  lock: io.Lock,
  limits: Limits = Limits {},
  unsaved: List<Reading> = [],
  held_log: HeldLog,
}
  // The log, and then the unsaved readings, make exactly the state in memory.
  claim if @held_log is :own(own) {
    own.history.chart().accepts_all(@unsaved)
      and own.history.chart().after_all(@unsaved) == @archive.state.chart()
  }

// It holds the log from the start, since an ingest may wait a long time for its first line.
pub fn Writer.open(path: Path, limits: Limits = Limits {}) -> Writer {
  folder = open_folder(path)
  lock = take_lock(folder)
  archive = resume(folder)
  held_log = HeldLog.found(archive.folder.open(log_name))
  Writer { archive, lock, limits, held_log }
}

// Replaces a damaged log with one that has what came before the damage. Returns none, and changes
// nothing, if the log isn't damaged.
pub fn Writer.recover(path: Path) -> Writer? {
  claim never uses files except [
    files.read,
    open_folder,
    take_lock,
    io.Folder.sync,
    keep_damaged_log,
    Writer.replace_log,
  ]

  // Nothing is written unless the log was refused, and can be salvaged.
  claim before keep_damaged_log(_, contents) {
    (any log.replay(refused) returned none { refused == contents })
      and any log.salvage(damaged) returned some(_) { damaged == contents }
  }

  // The damaged log isn't replaced until it has a durable copy.
  claim before Writer.replace_log(_) {
    any log.salvage(damaged) returned _ {
      any io.Folder.save_new(_, _, contents, _, durable) returned _ {
        durable and contents == damaged
      }
    }
  }

  // The new log has all that was salvaged.
  claim if succeeds and result is some(writer) {
    writer.is_saved() and any log.salvage(_) returned some(state) {
      writer.chart() == Chart { ..state.chart(), generation: state.generation + 1 }
    }
  }

  folder = open_folder(path)
  lock = take_lock(folder)

  // A run that was killed may have replaced the log, and left its name unsynced.
  folder.sync()

  Salvaged { archive, damaged_log } = try Archive.salvage(folder)
  keep_damaged_log(archive.folder, damaged_log)
  var writer = Writer { archive, lock, held_log: :nothing }
  writer.replace_log()
  writer
}

// It's copied and not renamed, so that a crash never leaves the archive without a log.
fn keep_damaged_log(folder: io.Folder, contents: [u8]) {
  folder.save_new(free_name(folder, "{log_name}.damaged"), contents)
}

fn open_folder(path: Path) -> io.Folder {
  io.Folder.open_to_edit(path) catch io.Error { reason: :missing, .. } { fail Problem.no_archive }
}

pub spec fn Writer.chart(self) -> Chart { @archive.state.chart() }

// The log is synced, and replaying it gives exactly the state in memory.
pub spec fn Writer.is_saved(self) -> Bool {
  @held_log is :own(own) and own.history.chart() == @chart()
}

// A new archive isn't on the disk until its first checkpoint. This is for `define`, which replaces
// the log at once and acknowledges no readings, so it doesn't hold the old one to watch for a move.
pub fn Writer.open_or_create(path: Path) -> Writer {
  folder = io.Folder.open_or_create(path)
  lock = take_lock(folder)
  is_new = not folder.exists(log_name) and sealed.last_number(folder.list_names()) == 0
  archive = if is_new { Archive.empty(folder) } else { resume(folder) }
  Writer { archive, lock, held_log: :nothing }
}

// A writer's first save replaces the log, and with it any trace of a torn batch.
fn resume(take folder: io.Folder) -> Archive {
  claim if succeeds and result.torn_bytes > 0 { Log.line called }

  // A run that was killed may have left its log's name unsynced. A power failure could then undo
  // that and keep the next sealed file, which would leave the log two behind.
  folder.sync()

  archive = Archive.read(folder)
  if archive.torn_bytes > 0 {
    Log.line("historian: dropped an unfinished batch from the end of the log")
  }

  archive
}

fn take_lock(folder: io.Folder) -> io.Lock {
  folder.lock(wait: 0s) catch io.Error { reason: :busy, .. } { fail Problem.busy }
}

// Adds and saves all of these signals, or none. A signal's settings never change, since its stored
// lines were drawn with them.
pub fn Writer.define(edit self, names: [Name], settings: Settings) {
  // The signals that were there keep their places and their lines.
  claim every id, drawing in (old self).chart().drawings {
    @chart().drawings.get(id) is some(now) and (now == drawing or now == drawing.after_seal())
  }

  claim if succeeds { @is_saved() }

  for name in names {
    if @archive.find(name) is some(id) and @archive.state.signals[id].track.settings != settings {
      fail Problem.redefined(name)
    }
  }

  @held_log = :nothing
  for name in names {
    invariant @held_log is :nothing and (old self).chart().drawings.is_prefix_of(@chart().drawings)

    if @archive.find(name) is none {
      @archive.add_signal(Signal { name, track: Track.new(settings) })
    }
  }

  @checkpoint()
}

// Returns false, and changes nothing, unless its signal accepts the reading. It isn't saved until
// the next commit.
pub fn Writer.add(edit self, reading: Reading) -> Bool {
  // A new reading reaches its own signal, and leaves the others alone.
  claim result == (old self).chart().accepts(reading)
  claim @chart() == (old self).chart().after(reading)

  if not @archive.add(reading) { return false }
  @unsaved.push(reading)
  true
}

// Makes every reading so far durable.
pub fn Writer.commit(edit self) {
  claim @chart().is_saved_from((old self).chart())
  claim if succeeds { @is_saved() }
  claim if succeeds and not (old @unsaved).is_empty() {
    io.File.sync returned _ or io.Folder.save returned _
  }

  // Once all is on the disk, the log's name is seen to lead to the file that's open.
  claim after io.File.sync(_) returned _ { fails or io.Folder.stat called }
  claim after io.Folder.save(_, _, _, _, _) returned _ { fails or io.Folder.stat called }
  claim if succeeds {
    last io.Folder.stat(_, name) returned some(named)
      and last io.File.stat(_) returned held
      and name == log_name
      and named.is_same_file(held)
  }

  if not (@held_log is :own(own) and own.batch_bytes() < @limits.log_bytes) { return @checkpoint() }

  @held_log.fail_if(:overwritten, @archive.folder)

  // A failed write leaves nothing held, so the next commit starts a new log.
  if not @unsaved.is_empty() and replace(edit @held_log, :nothing) is :own(own) {
    @held_log = :own(own.with_batch(replace(edit @unsaved, [])))
  }

  @held_log.fail_if(:moved, @archive.folder)
}

// Replaces the log with one that has only a snapshot, which is the end of its raw readings.
pub fn Writer.checkpoint(edit self) {
  claim @chart().is_saved_from((old self).chart())
  claim if succeeds { @is_saved() }

  @held_log.fail_if(:moved, @archive.folder)
  if @archive.state.unsealed_count() >= @limits.seal_lines { @write_sealed_file() }
  @replace_log()
}

// Like a checkpoint, but seals the finished lines however few they are. Open lines stay open.
pub fn Writer.seal(edit self) {
  claim @chart().is_saved_from((old self).chart())
  claim if succeeds { @is_saved() }

  @held_log.fail_if(:moved, @archive.folder)
  @write_sealed_file()
  @replace_log()
}

// The file counts only once a log names it. After a crash before that, its lines are still in the
// old log, and the next seal sets it aside.
fn Writer.write_sealed_file(edit self) {
  claim @chart().is_saved_from((old self).chart())

  // No line leaves memory until it's in a durable file, from which it reads back.
  claim before Archive.mark_sealed(archive, fingerprint) {
    any io.Folder.save_new(_, _, contents, _, durable) returned _ {
      durable and every id, signal in archive.state.signals {
        sealed.has_lines(contents, fingerprint, id, signal.track.finished)
      }
    }
  }

  if @archive.state.unsealed_count() == 0 { return }
  name = sealed.file_name(@archive.state.sealed.size + 1)
  file = sealed.encode(@archive.state.signals)
  if @archive.folder.exists(name) { set_aside(@archive.folder, name) }
  @archive.folder.save_new(name, file.contents)
  @held_log = :nothing
  @archive.mark_sealed(file.fingerprint)
}

// A file that the log doesn't name is left from a crash, or else the log is from a backup, and the
// file has the only copy of its lines. Those look the same, so it's kept.
fn set_aside(folder: io.Folder, name: Str) {
  new_name = free_name(folder, "{name}.unused")
  folder.rename_new(name, new_name)
  Log.line("historian: the log doesn't name {name}, so it's now {new_name}")
}

// The first of STEM-1, STEM-2 and so on that isn't in the folder.
fn free_name(folder: io.Folder, stem: Str) -> Text {
  var count = 1
  while folder.exists("{stem}-{count}") { count += 1 }
  "{stem}-{count}"
}

fn Writer.replace_log(edit self) {
  // Each log has the next generation, and nothing else changes.
  claim @chart() == Chart { ..(old self).chart(), generation: (old self).chart().generation + 1 }
  claim if succeeds { @is_saved() }

  @held_log = :nothing
  @archive.next_generation()
  own = OpenLog.begin(@archive.folder, log_name, @archive.state)
  @unsaved.clear()
  @held_log = :own(own)
  @held_log.fail_if(:moved, @archive.folder)
}
