// Sending lines to an ingest that's running.
import server/scenarios { HostProcess, becomes_true, start_command, wait }
import ./farm { batches, contents_of, output }

// Sends text to a running `ingest --ack`, and waits for it to acknowledge the line with this
// number.
pub fn send(process: HostProcess, text: Str, saved_through: Int) {
  process.type_text(text)
  expect becomes_true(1s, () => process.stdout().ends_with("saved through line {saved_through}\n"))
}

// Starts an ingest that's left running, and waits for each of these lines to be acknowledged.
pub fn acknowledged(lines: [Text], arguments: Str = "farm ingest") -> HostProcess {
  process = start_command("{arguments} --ack")
  for at, line in lines { send(process, "{line}\n", saved_through: at + 1) }
  process
}

// Sends the pieces one at a time, with limits that make the run add to its log, replace it and
// seal. It doesn't wait for acknowledgements, so the run may fail. Returns the lines that were
// printed.
pub fn stream(pieces: [Text], unfinished: Str = "") -> List<Text> {
  process = start_command("farm ingest --ack --log-bytes 60 --seal-lines 2")
  for piece in pieces {
    process.type_text(piece)
    wait(100ms)
  }

  process.type_text(unfinished)
  process.close_input()
  _ = process.wait_for_exit(1m)
  process.stdout().lines().map(line => "{line}")
}

// Leaves a sealed file, and a killed run's log that has the rest of `batches()`. Returns where its
// snapshot and each batch end, with what `signals` printed then.
pub fn kill_with_batches() -> List<(Size, Text)> {
  _ = output("ingest --seal-lines 1", batches()[..6].join(""))
  process = start_command("farm ingest --ack")
  var stages = List<(Size, Text)>()
  for at, batch in ["\n\n"] + batches()[6..] {
    send(process, batch, saved_through: 2 * at + 2)
    stages.push((contents_of("farm/readings.log").size, output("signals")))
  }

  process.signal(:kill)
  stages
}
