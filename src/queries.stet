// The commands that only read. Each prints CSV.
import ./archive { Archive }
import ./lines { Point }
import ./units { Period, seconds_text, time_text, value_text }

pub fn print_signals(archive: Archive) {
  Console.print("signal,tolerance,max_gap_seconds,latest_time,latest_value")
  for signal in archive.state.signals {
    settings = signal.track.settings
    latest = signal.track.latest().map(point_text) else ","
    Console.print(
      "{signal.name},{value_text(settings.tolerance)},{seconds_text(settings.max_gap)},{latest}"
    )
  }
}

// Prints the points that draw the signal during the period, so the outer two may be beyond it.
pub fn print_points(archive: Archive, name: Str, period: Period) {
  id = archive.id_of(name)
  open_line = archive.state.signals[id].track.door?.line
  Console.print("time,value,note")
  var end: Point? = none
  archive.each_line(id, period, line => {
    if end != line.from {
      if end is not none { Console.print(",,gap") }
      Console.print("{point_text(line.from)},")
    }

    // The open line's end isn't a kept point yet: the next reading may move it.
    if line.to != line.from {
      Console.print("{point_text(line.to)},{if open_line == line { "latest" } else { "" }}")
    }

    end = line.to
  })
}

fn point_text(point: Point) -> Text { "{time_text(point.time)},{value_text(point.value)}" }
