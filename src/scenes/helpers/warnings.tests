// The two warnings, and commands that have to give just those that are due.
import server/scenarios { main_host, read_file_bytes, run_command }
import /src/archive { Archive }
import /src/sealed
import /src/units { all_time }

pub fn lone_warning(name: Str, max_gap: Str) -> Text {
  "historian: warning: {name} has a reading with no other within its max-gap of {max_gap}, so it adds no energy; a slower feed needs a new signal with a longer --max-gap\n"
}

// Each signal's warning, and how many of its readings have been left alone.
fn lone_counts() -> List<(Text, Int)> {
  main_host().run_function(() => {
    archive = Archive.open("farm")
    List.filled_by(archive.state.signals.size, id => {
      signal = archive.state.signals[id]
      var count = 0
      archive.each_line(id, all_time, line => {
        if line.from == line.to and signal.track.latest() != line.to { count += 1 }
      })

      (lone_warning(signal.name, "{Duration.from_ms(signal.track.settings.max_gap)}"), count)
    })
  })
}

// Like `output`, for an ingest that may leave readings alone. It has to warn of just their signals.
pub fn output_with_lone_warnings(arguments: Str, input: Str) -> Text {
  before = lone_counts()
  outcome = run_command("farm {arguments}", input: input)
  due = lone_counts().filter(now => not before.has(now)).map(((warning, _)) => warning)
  expect outcome.exit_code == 0
  expect outcome.stderr.lines().map(line => "{line}\n").sorted() == due.sorted()
  outcome.stdout
}

pub fn unnamed_warning(file: Str) -> Text {
  "historian: warning: the log doesn't name {file}; the log may be an old one, so readings may need sending again\n"
}

// Like `output`, after a seal may have been cut short. It has to warn just if that left its file.
pub fn output_after_faults(arguments: Str, input: Str = "") -> Text {
  next =
    sealed.file_name(main_host().run_function(() => Archive.open("farm").state.sealed.size) + 1)
  warning = if read_file_bytes("farm/{next}") is none { "" } else { unnamed_warning(next) }
  outcome = run_command("farm {arguments}", input: input)
  expect (outcome.exit_code, outcome.stderr) == (0, warning)
  outcome.stdout
}
