// The command that checks original readings against the stored lines, in exact arithmetic.
import ./archive { Archive }
import ./feed { Feed }
import ./finder { Finder }
import ./lines { Original }
import ./state { SignalId }

pub data Tally { passed: Int = 0, failed: Int = 0 }

pub fn run(archive: Archive, take feed: Feed) -> Tally {
  var tally = Tally {}, finder = Finder.new()
  while feed.next_rows(archive) is some(rows) {
    for row in rows {
      fault: LogLine? = match row.content {
        :flawed(flaw) => flaw.message
        :reading(id, reading) => fault_of(archive, edit finder, id, reading)
      }

      if fault is some(reason) {
        tally.failed += 1
        Log.line("historian: line {row.line_number}: {reason}")
      } else {
        tally.passed += 1
      }
    }
  }

  tally
}

fn fault_of(archive: Archive, edit finder: Finder, id: SignalId, reading: Original) -> LogLine? {
  line = finder.line_at(archive, id, reading.time) else return "no line is stored at that time"
  tolerance = archive.state.signals[id].track.settings.tolerance
  if line.is_near(reading, tolerance) { none } else { "the stored line is outside the tolerance" }
}
