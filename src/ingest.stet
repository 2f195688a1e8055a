// The command that stores readings.
import io
import ./feed { Feed }
import ./state { Reading }
import ./writer { Writer }

pub data Tally { stored: Int = 0, refused: Int = 0 }

// Carries on past a line that it refuses, since one faulty inverter mustn't stop the others.
pub fn run(edit writer: Writer, take feed: Feed, acknowledges: Bool) -> Tally {
  claim before acknowledge(_) { last Writer.commit returned _ }

  var tally = Tally {}
  while feed.next_rows(writer.archive) is some(rows) {
    for row in rows {
      match row.content {
        :reading(reading) => offer(edit writer, reading, row.line_number, edit tally)
        :flawed(flaw) => refuse(row.line_number, flaw.message, edit tally)
      }
    }

    writer.commit()
    if acknowledges { acknowledge(feed.lines_read) }
  }

  writer.checkpoint()
  tally
}

fn offer(edit writer: Writer, reading: Reading, line_number: Int, edit tally: Tally) {
  if writer.add(reading) {
    tally.stored += 1
  } else {
    refuse(line_number, "the signal already has a later reading", edit tally)
  }
}

fn refuse(line_number: Int, reason: LogLine, edit tally: Tally) {
  tally.refused += 1
  Log.line("historian: line {line_number}: {reason}")
}

fn acknowledge(lines: Int) { io.write_stdout("saved through line {lines}\n") }
