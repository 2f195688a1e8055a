// Generated readings, and generated runs to send them in.
import server/scenarios { HostProcess, power_loss }
import /src/lines { Point }
import /src/model { Early, Walk }
import /src/units { seconds_text, value_text }
import ./farm { output }
import ./sending { acknowledged }
import ./warnings { output_with_lone_warnings }

pub const unit = 1_000_000

// A walk's readings in whole units, which are large enough to have some energy.
pub fn whole_readings(walk: Walk) -> List<Point> {
  walk.readings().map(at => Point { time: at.time, value: at.value * unit })
}

pub fn reading_line(name: Str, at: Point) -> Text {
  "{name},{seconds_text(at.time)},{value_text(at.value)}\n"
}

// How a run ends, and what follows it.
pub type Ending = finish | finish_and_seal | kill | kill_and_seal | power_failure
pub type RunLength = Int where 1 <= it <= 12
pub data Run { lines: RunLength, resent: Early, ending: Ending }
pub type Runs = List<Run> where it.size <= 6

pub fn Ending.befall(self, process: HostProcess) {
  match self {
    :finish | :finish_and_seal => {
      process.close_input()
      expect process.wait_for_exit(1s) == 0
    }
    :kill | :kill_and_seal => process.signal(:kill)
    :power_failure => power_loss()
  }

  if self is :finish_and_seal | :kill_and_seal { _ = output("seal") }
}

// Sends these lines in runs that each start with some that were already acknowledged.
pub fn send_in_runs(lines: [Text], runs: Runs) {
  var saved = 0
  for run in runs {
    end = min(saved + run.lines, lines.size)
    process = acknowledged(
      lines[max(saved - run.resent, 0)..end],
      "farm ingest --log-bytes 99 --seal-lines 3",
    )
    run.ending.befall(process)
    saved = end
  }

  _ = output_with_lone_warnings("ingest", lines[saved..].map(line => "{line}\n").join(""))
}
