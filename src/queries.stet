// The commands that only read. Each prints CSV.
import ./archive { Archive }
import ./units { seconds_text, time_text, value_text }

pub fn print_signals(archive: Archive) {
  Console.print("signal,tolerance,max_gap_seconds,latest_time,latest_value")
  for signal in archive.state.signals {
    settings = signal.track.settings
    latest = signal.track.latest().map(at => "{time_text(at.time)},{value_text(at.value)}") else ","
    Console.print(
      "{signal.name},{value_text(settings.tolerance)},{seconds_text(settings.max_gap)},{latest}"
    )
  }
}
