// The real code, on a whole run of one signal's readings.
import ./door { Settings }
import ./lines { Line, Original, Point, Rounded }
import ./track { Track }

pub fn lines_through(readings: [Point], settings: Settings) -> List<Line> {
  var track = Track.new(settings)
  for point in readings { track.add(Rounded { point }) }
  track.lines()
}

// Leaves out the readings that the track doesn't accept.
pub fn lines_through_originals(readings: [Original], settings: Settings) -> List<Line> {
  var track = Track.new(settings)
  for reading in readings {
    if track.accepts(reading.rounded()) { track.add(reading.rounded()) }
  }

  track.lines()
}
