// The archive "farm" on a simulated machine: running commands on it, its files, and sample
// readings.
import io
import server/scenarios { CommandResult, main_host, read_file_bytes, run_command, write_file }
import /src/archive { Archive }
import /src/lines { Line }
import /src/main

// Runs a test's commands through the real main, on a simulated machine.
pub fn with_empty_disk(scene: fn()) { scenarios.run(main.main, autostart: false, () => scene()) }

// Runs a test's commands on an archive that has the signals a and b.
pub fn with_farm(scene: fn()) {
  with_empty_disk(() => {
    _ = output("define a b --tolerance 1")
    scene()
  })
}

// What a command on the archive "farm" prints. It has to succeed.
pub fn output(arguments: Str, input: Str = "") -> Text {
  outcome = run_command("farm {arguments}", input: input)
  expect (outcome.exit_code, outcome.stderr) == (0, "")
  outcome.stdout
}

// The same, as the rows below the header.
pub fn rows(arguments: Str) -> List<Text> { output(arguments).lines()[1..].map(row => "{row}") }

pub fn failure(exit_code: Int, message: Str) -> CommandResult {
  CommandResult { exit_code, stderr: "historian: {message}\n" }
}

pub fn contents_of(path: Str) -> List<u8> { read_file_bytes(path) else panic("the file is there") }

pub fn files_in_farm() -> List<List<u8>> {
  main_host().run_function(() => io.list_names("farm")).map(name => contents_of("farm/{name}"))
}

// The cut is synced, so that a power failure can't undo it.
pub fn cut_log(to: Size) {
  write_file("farm/readings.log", contents_of("farm/readings.log")[..to])
  main_host().run_function(() => io.sync("farm/readings.log"))
}

pub const recovered = "recovered; readings after these were given up, so send them again:\n"

// Runs recover, which has to leave every file as it is.
pub fn idle_recover() -> CommandResult {
  before = files_in_farm()
  outcome = run_command("farm recover")
  expect files_in_farm() == before
  outcome
}

// The signal a rises to 30 and falls to 10, is out for 10 seconds, and then holds steady.
pub const peak = "a,0,0\na,1,10.5\na,2,20\na,3,30\na,4,20\na,5,10\na,15,4\na,16,4.5\na,17,4\n"

pub const peak_points = """
  time,value,note
  1970-01-01T00:00:00Z,0,
  1970-01-01T00:00:03Z,30,
  1970-01-01T00:00:05Z,10,
  ,,gap
  1970-01-01T00:00:15Z,4,
  1970-01-01T00:00:17Z,4,latest

  """

// Runs a test on the peak, with its lines unsealed, in one sealed file, and in a file each.
pub fn with_peak(scene: fn()) {
  with_farm(() => {
    match each(0..3) {
      0 => _ = output("ingest", peak)
      1 => _ = output("ingest --seal-lines 1", peak)
      else => for line in peak.lines() { _ = output("ingest --seal-lines 1", "{line}\n") }
    }

    scene()
  })
}

// Each batch has a line for a and one for b.
pub fn batches() -> List<Text> {
  List.filled_by(9, at => "{peak.lines()[at]}\nb,{at},{at * at % 7}\n")
}

// Seals one more file, whose lines start at ten times `round` seconds.
pub fn seal_zigzag(round: Int) {
  _ = output("ingest --seal-lines 1", "a,{round}0,0\na,{round}1,100\na,{round}2,0\n")
}

// The signal's lines that are in the log, and then those that are in each sealed file.
pub fn lines_by_file(name: Str) -> (List<Line>, List<List<Line>>) {
  main_host().run_function(() => {
    archive = Archive.open("farm")
    id = archive.id_of(name)
    sealed_lines =
      List.filled_by(archive.state.sealed.size, index => archive.block_lines(index, id))
    (archive.state.signals[id].track.lines(), sealed_lines)
  })
}
