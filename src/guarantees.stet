// What holds of a whole run of readings, where the door's own claims are about one step. The
// program feeds a Track in the same way, but a reading at a time, so only tests call this.
import ./door { Settings }
import ./lines { Line, Point }
import ./track { Track }

pub fn lines_through(readings: [Point], settings: Settings) -> List<Line> {
  require every i in 1..readings.size { readings[i - 1].time < readings[i].time }

  // Every reading lies within the tolerance of a line.
  claim every reading in readings {
    any line in result { line.passes_near(reading, settings.tolerance) }
  }

  // No line crosses an outage or reaches into one, and there's no gap where there was no outage.
  claim every i in 1..readings.size {
    if readings[i].time - readings[i - 1].time > settings.max_gap {
      every line in result { avoids(line, readings[i - 1], readings[i]) }
    } else {
      any line in result { spans(line, readings[i - 1], readings[i]) }
    }
  }

  // A time has only one value.
  claim every i in 1..result.size { follows(result[i - 1], result[i]) }

  // Every kept point is one of the readings.
  claim every line in result { readings.has(line.from) and readings.has(line.to) }

  var track = Track.new(settings)
  for at, reading in readings {
    invariant track.settings == settings
    invariant if track.door is some(door) {
      at > 0
        and door.line.to == readings[at - 1]
        and readings.has(door.line.from)
        and if track.finished.last() is some(last) { follows(last, door.line) }
    } else {
      at == 0 and track.finished.size == 0
    }

    invariant every i in 0..at { readings[i].time <= readings[at - 1].time }
    invariant every line in track.finished {
      line.to.time <= readings[at - 1].time and readings.has(line.from) and readings.has(line.to)
    }

    invariant every i in 1..track.finished.size {
      follows(track.finished[i - 1], track.finished[i])
    }

    invariant every i in 0..at {
      (track.door is some(door) and door.holds(readings[i], settings.tolerance))
        or any line in track.finished { line.passes_near(readings[i], settings.tolerance) }
    }

    invariant every i in 1..at {
      if readings[i].time - readings[i - 1].time > settings.max_gap {
        (track.door is some(door) and door.line.from.time >= readings[i].time)
          and every line in track.finished { avoids(line, readings[i - 1], readings[i]) }
      } else {
        (track.door is some(door) and door.line.from.time <= readings[i - 1].time)
          or any line in track.finished { spans(line, readings[i - 1], readings[i]) }
      }
    }

    track.add(reading)
  }

  track.lines()
}

spec fn avoids(line: Line, earlier: Point, later: Point) -> Bool {
  line.to.time <= earlier.time or later.time <= line.from.time
}

spec fn spans(line: Line, earlier: Point, later: Point) -> Bool {
  line.from.time <= earlier.time and later.time <= line.to.time
}

spec fn follows(earlier: Line, later: Line) -> Bool {
  earlier.to == later.from or earlier.to.time < later.from.time
}
