// historian ARCHIVE COMMAND
import cli
import io
import ./archive { Archive, Problem, log_name }
import ./arguments { Arguments, Command }
import ./feed { Feed }
import ./ingest
import ./known_file { KnownFile }
import ./log
import ./queries
import ./verify
import ./writer { Writer }
import ./yields { RequestError }

// Nothing changes a file in a way that the claims about the log and about sealing don't cover.
claim never uses files except [
  files.read,
  io.Folder.open_to_edit,
  io.Folder.open_or_create,
  io.Folder.lock,
  io.Folder.sync,
  KnownFile.save,
  KnownFile.write_at,
  KnownFile.sync,
  Writer.write_sealed_file,
  writer.keep_damaged_log,
]

// A path can come to lead to another archive, so an archive's files are only reached through its
// open folder.
claim never uses files except [
  Feed.open,
  Feed.next_rows,
  io.Folder.open_to_read,
  io.Folder.open_to_edit,
  io.Folder.open_or_create,
  io.Folder.lock,
  io.Folder.exists,
  io.Folder.stat,
  io.Folder.list_names,
  io.Folder.open,
  io.Folder.open_to_write,
  io.Folder.save,
  io.Folder.save_new,
  io.Folder.rename_new,
  io.Folder.sync,
  io.File.size,
  io.File.stat,
  io.File.read_exact,
  io.File.write_at,
  io.File.sync,
]

// Only the log is ever replaced or written over. The claim above leaves no way to remove a file.
claim before io.Folder.save(_, name, _, _, _) { name == log_name }
claim before io.Folder.open_to_write(_, name, _, _, _) { name == log_name }

const bad_readings: u8 = 1
const bad_request: u8 = 2
const storage_failed: u8 = 3

fn run(path: Path, command: Command) -> u8 {
  // A command stays with the folder that it first opened. `open_or_create` calls `open_to_edit`.
  claim io.Folder.open_to_read.calls.size + io.Folder.open_to_edit.calls.size <= 1

  // No other command carries on from a damaged log.
  claim if command is not :recover { log.salvage never called }

  match command {
    :define(names, options) => {
      var writer = Writer.open_or_create(path)
      writer.define(names, options.settings())
    }
    :ingest(file, options) => {
      var writer = Writer.open(path, options.limits())
      tally = ingest.run(edit writer, Feed.open(file?.path()), options.max_ahead, options.ack)
      Console.print(
        "{tally.stored} stored, {tally.already_held} already held, {tally.refused} refused"
      )
      if tally.has_met_damage { return storage_failed }
      if tally.refused > 0 { return bad_readings }
    }
    :seal => {
      var writer = Writer.open(path)
      writer.seal()
    }
    :recover => if Writer.recover(path) is some(writer) {
      Console.print("recovered; readings after these were given up, so send them again:")
      queries.print_signals(writer.archive)
    } else {
      Console.print("nothing to recover")
    }
    :points(name, during) => queries.print_points(Archive.open(path), name, during.period())
    :value(name, times) => queries.print_values(Archive.open(path), name, times.map(at => at.time))
    :energy(names, during) => {
      queries.print_energy(Archive.open(path), names, during.from?.time, during.to?.time)
    }
    :report(names, options) => yields.print_report(Archive.open(path), names, options.request())
    :above(name, limit, during) => {
      queries.print_stretches(Archive.open(path), name, limit.value, during.period())
    }
    :verify(file) => {
      tally = verify.run(Archive.open(path), Feed.open(file?.path()))
      Console.print("{tally.passed} within tolerance, {tally.failed} not")
      if tally.failed > 0 { return bad_readings }
    }
    :signals => queries.print_signals(Archive.open(path))
  }

  0
}

// Each of these two prints an error's message, and returns its exit code.
fn print_problem(problem: Problem) -> u8 {
  match problem {
    :no_archive =>
      io.report(bad_request, "historian: there's no archive there; define a signal to create one")
    :unknown_signal(name) => io.report(bad_request, "historian: no signal is named {name}")
    :redefined(name) => io.report(bad_request, "historian: {name} already has other settings")
    :lost_log => io.report(storage_failed, "historian: the archive has sealed files, but no log")
    :moved_log => io.report(
      storage_failed,
      "historian: {log_name} was moved, replaced or removed during this run",
    )
    :lost_snapshot => io.report(
      storage_failed,
      "historian: the snapshot in {log_name} is damaged, so the archive needs a backup",
    )
    :outdated_log(file) => io.report(
      storage_failed,
      "historian: the log is older than the sealed files; restore a newer one, or move away {file} and those after it",
    )
    :busy => io.report(storage_failed, "historian: the archive is busy with another writer")
    :damaged(file) => io.report(storage_failed, "historian: {file} is damaged")
  }
}

fn print_request_error(error: RequestError) -> u8 {
  match error {
    :no_match(prefix) => io.report(bad_request, "historian: no signal begins with {prefix}")
    :too_many_periods => io.report(bad_request, "historian: that's more than a million periods")
  }
}

pub fn main() -> u8 {
  arguments = cli.read<Arguments>("historian") catch e { return cli.report(e) }
  run(arguments.archive.path(), arguments.command) catch e {
    match e {
      Problem(problem) => print_problem(problem)
      RequestError(error) => print_request_error(error)
      io.Error(failure) => io.report(storage_failed, "historian: {failure}")
    }
  }
}
