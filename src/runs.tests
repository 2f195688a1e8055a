// The real code, on a whole run of one signal's readings.
import ./door { Settings }
import ./lines { Line, Point }
import ./track { Track }

pub fn lines_through(readings: [Point], settings: Settings) -> List<Line> {
  var track = Track.new(settings)
  for reading in readings { track.add(reading) }
  track.lines()
}
