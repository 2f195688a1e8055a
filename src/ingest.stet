// The command that stores readings.
import io
import ./archive { Archive }
import ./feed { Feed }
import ./finder { Finder }
import ./lines { Original }
import ./state { Reading, Signal, SignalId }
import ./writer { Writer }

pub data Tally {
  stored: Int = 0,
  already_held: Int = 0,
  refused: Int = 0,
  has_met_damage: Bool = false,  // A line was refused because a sealed file couldn't be read.
}

type Outcome = stored | already_held | refused(reason: LogLine) | unchecked(reason: LogLine)

// A run may last for months, so it tries a sealed file again this long after it couldn't read it.
const retry_interval = 1s

// Carries on past a line that it refuses, since one faulty inverter or old file mustn't stop the
// live readings.
pub fn run(edit writer: Writer, take feed: Feed, max_ahead: Duration, acknowledges: Bool) -> Tally {
  claim before acknowledge(_, _) { last Writer.commit returned _ }
  claim if succeeds { writer.is_saved() }

  // No acknowledgement gets ahead of a refusal.
  claim before acknowledge(_, _) { are_refusals_named([]) }

  var tally = Tally {}, finder = Finder.new(), retried = Clock.monotonic()
  var warned = Set<SignalId>()
  while feed.next_rows(writer.archive) is some(rows) {
    if Clock.monotonic() - retried >= retry_interval {
      finder.forget_blind_spots()
      retried = Clock.monotonic()
    }

    horizon = Clock.now() + max_ahead
    var refused_lines = List<Int>()
    for row in rows {
      invariant if acknowledges { are_refusals_named(refused_lines) }

      outcome: Outcome = match row.content {
        :flawed(flaw) => :refused(flaw.message)

        // One reading from a broken clock would make all of its signal's later ones late.
        :reading(_, reading) if reading.time > horizon.ms() => {
          :refused("the time is further in the future than --max-ahead allows")
        }

        :reading(id, reading) => {
          offered = offer(edit writer, edit finder, id, reading)
          signal = writer.archive.state.signals[id]
          if offered is :stored and signal.track.has_just_left_one_alone() and not warned.has(id) {
            warned.add(id)
            warn_of_lone_reading(signal)
          }

          offered
        }
      }

      match outcome {
        :stored => tally.stored += 1
        :already_held => tally.already_held += 1
        :refused(reason) | :unchecked(reason) => {
          if outcome is :unchecked(_) { tally.has_met_damage = true }
          tally.refuse(row.line_number, reason)
          refused_lines.push(row.line_number)
        }
      }
    }

    if acknowledges { name_refused(refused_lines) }
    writer.commit()
    if acknowledges { acknowledge(writer, feed.lines_read) }
  }

  writer.checkpoint()
  tally
}

// Each line that has been refused so far has been named, unless it's one of these.
spec fn are_refusals_named(waiting: [Int]) -> Bool {
  every Tally.refuse(_, number, _) returned _ {
    waiting.has(number) or any name_refused(named) returned _ { named.has(number) }
  }
}

fn offer(edit writer: Writer, edit finder: Finder, id: SignalId, reading: Original) -> Outcome {
  // A reading is stored if it's its signal's newest, and can be rounded within the tolerance. Any
  // other changes nothing.
  claim (result is :stored) == (old writer).chart().accepts(Reading.of(id, reading))
  claim writer.chart() == (old writer).chart().after(Reading.of(id, reading))

  // Unless it's refused, one of its signal's lines is near it for good: in memory, or in a sealed
  // file.
  claim if result is :stored | :already_held {
    drawing = writer.chart().drawings[id]
    drawing.holds(reading) or any line in finder.remembered_page(id) {
      line.passes_near(reading, drawing.settings.tolerance)
    }
  }

  if writer.add(Reading.of(id, reading)) { return :stored }

  // There's only one reason not to accept a reading that's new.
  if writer.archive.state.signals[id].track.is_new(reading.time) {
    return :refused("a tolerance of 0 can't hold a value of more than 6 places")
  }

  is_resent = is_held(writer.archive, edit finder, id, reading) catch spot {
    return :unchecked("the reading can't be checked: {spot.reason}")
  }

  if is_resent { return :already_held }
  :refused("the reading is late, and the stored line doesn't hold it")
}

// Whether the stored line is within the tolerance of this reading, and always will be. That's so of
// every reading that was stored, so a sender that isn't sure can send them again.
fn is_held(archive: Archive, edit finder: Finder, id: SignalId, reading: Original) -> Bool {
  claim if succeeds and result {
    drawing = archive.state.signals[id].track.drawing()
    drawing.holds(reading) or any line in finder.remembered_page(id) {
      line.passes_near(reading, drawing.settings.tolerance)
    }
  }

  track = archive.state.signals[id].track
  tolerance = track.settings.tolerance
  if track.door is some(door) and door.holds(reading, tolerance) { return true }
  line = finder.surviving_line_at(archive, id, reading.time) else return false
  line.is_near(reading, tolerance)
}

// A signal's `max-gap` can't be corrected, so its operator has to hear at once that it's too short.
fn warn_of_lone_reading(signal: Signal) {
  max_gap = Duration.from_ms(signal.track.settings.max_gap)
  Log.line(
    "historian: warning: {signal.name} has a reading with no other within its max-gap of {max_gap}, so it adds no energy; a slower feed needs a new signal with a longer --max-gap"
  )
}

fn Tally.refuse(edit self, line_number: Int, reason: LogLine) {
  @refused += 1
  Log.line("historian: line {line_number}: {reason}")
}

// An acknowledgement covers these lines too, so a sender has to hear of them first.
fn name_refused(line_numbers: [Int]) {
  if line_numbers.is_empty() { return }
  io.write_stdout(line_numbers.map(number => "refused line {number}\n").join(""))
}

fn acknowledge(writer: Writer, lines: Int) {
  proved require writer.is_saved()

  io.write_stdout("saved through line {lines}\n")
}
