// The commands that only read. Each prints CSV.
import ./archive { Archive }
import ./energy { Energy, Meter }
import ./finder { Finder }
import ./lines { Point }
import ./selection { Selection }
import ./stretches { Stretches }
import ./units { Period, Time, Value, seconds_text, time_text, value_text }

pub fn print_signals(archive: Archive) {
  Console.print("signal,tolerance,max_gap_seconds,latest_time,latest_value")
  for signal in archive.state.signals {
    settings = signal.track.settings
    latest = signal.track.latest().map(point_text) else ","
    Console.print(
      "{signal.name},{value_text(settings.tolerance)},{seconds_text(settings.max_gap)},{latest}"
    )
  }
}

// Prints the points that draw the signal during the period, so the outer two may be beyond it.
pub fn print_points(archive: Archive, name: Str, period: Period) {
  id = archive.id_of(name)
  open_line = archive.state.signals[id].track.door?.line
  Console.print("time,value,note")
  var end: Point? = none
  archive.each_line(id, period, line => {
    if end != line.from {
      if end is not none { Console.print(",,gap") }
      Console.print("{point_text(line.from)},")
    }

    // The open line's end isn't a kept point yet: the next reading may move it.
    if line.to != line.from {
      Console.print("{point_text(line.to)},{if open_line == line { "latest" } else { "" }}")
    }

    end = line.to
  })
}

pub fn print_values(archive: Archive, name: Str, times: [Time]) {
  id = archive.id_of(name)
  var finder = Finder.new()
  Console.print("time,value")
  for time in times {
    value = finder.line_at(archive, id, time).map(line => value_text(line.value_at(time)))
    Console.print("{time_text(time)},{value else "gap"}")
  }
}

// Prints a row for each signal, or for all of them if none is named, and then their total.
pub fn print_energy(archive: Archive, names: [Text], from: Time?, to: Time?) {
  all = archive.state.signals
  selected = Selection.of(archive, names, name => [archive.id_of(name)])
  period = archive.state.period_between(from, to)

  Console.print("signal,energy,error_bound,covered_seconds,missing_seconds")
  var total = Energy {}
  for id in selected.ids {
    var meter = Meter.new(period, all[id].track.settings.tolerance)
    archive.each_line(id, period, line => meter.add(line))
    Console.print("{all[id].name},{energy_columns(meter.energy())}")
    total = total.plus(meter.energy())
  }

  if selected.has_total { Console.print("(total),{energy_columns(total)}") }
}

pub fn energy_columns(energy: Energy) -> Text {
  amounts = "{value_text(energy.estimate)},{value_text(energy.error_bound)}"
  "{amounts},{seconds_text(energy.covered)},{seconds_text(energy.missing)}"
}

pub fn print_stretches(archive: Archive, name: Str, limit: Value, period: Period) {
  var stretches = Stretches.new(period, limit)
  archive.each_line(archive.id_of(name), period, line => stretches.add(line))
  Console.print("from,to,seconds")
  for stretch in stretches.found {
    Console.print(
      "{time_text(stretch.from)},{time_text(stretch.to)},{seconds_text(stretch.length())}"
    )
  }
}

fn point_text(point: Point) -> Text { "{time_text(point.time)},{value_text(point.value)}" }
