// The one process that may change an archive.
import io
import ./archive { Archive, Problem, log_name }
import ./door { Settings }
import ./log
import ./state { Name, Signal }
import ./track { Track }

pub type Writer { pub readonly archive: Archive, lock: io.Lock }

pub fn Writer.open(folder: Path) -> Writer {
  if not io.exists("{folder}/{log_name}") { fail Problem.no_archive }
  lock = take_lock(folder)
  Writer { archive: Archive.open(folder), lock }
}

// A new archive isn't on the disk until its first checkpoint.
pub fn Writer.open_or_create(folder: Path) -> Writer {
  io.make_folders(folder)
  lock = take_lock(folder)
  if io.exists("{folder}/{log_name}") { return Writer { archive: Archive.open(folder), lock } }
  Writer { archive: Archive.empty(folder), lock }
}

fn take_lock(folder: Path) -> io.Lock {
  io.lock("{folder}/", wait: 0s) catch io.Error { reason: :busy, .. } { fail Problem.busy }
}

// Adds and saves all of these signals, or none. A signal's settings never change, since its stored
// lines were drawn with them.
pub fn Writer.define(edit self, names: [Name], settings: Settings) {
  for name in names {
    if @archive.find(name) is some(id) and @archive.state.signals[id].track.settings != settings {
      fail Problem.redefined(name)
    }
  }

  for name in names {
    if @archive.find(name) is none {
      @archive.add_signal(Signal { name, track: Track.new(settings) })
    }
  }

  @checkpoint()
}

// Replaces the log with one that has only a snapshot.
pub fn Writer.checkpoint(edit self) {
  @archive.next_generation()
  io.save("{@archive.folder}/{log_name}", log.snapshot(@archive.state))
}
