// The recent part of one signal: the lines that aren't sealed yet, and the door after them.
import bytes { Bytes }
import ./door { Door, Settings }
import ./drawing { Drawing }
import ./lines { Line, Point, Rounded }
import ./packing
import ./units { Time }

pub type Track {
  pub readonly settings: Settings,
  pub readonly finished: List<Line> = [],
  pub readonly door: Door? = none,  // None until the first reading.
}

pub data PackedTrack { settings: Settings, finished: List<u8>, door: Door? }

pub Track is StandIn {
  fn stand_in(self) -> PackedTrack {
    PackedTrack { settings: @settings, finished: packing.pack(@finished), door: @door }
  }

  fn from_stand_in(take packed: PackedTrack) -> Track? {
    finished = try packing.unpack(packed.finished)
    Track { settings: packed.settings, finished, door: packed.door }
  }
}

pub Track is Bytes

pub spec fn Track.drawing(self) -> Drawing {
  Drawing { settings: @settings, finished: @finished, door: @door }
}

pub fn Track.new(settings: Settings) -> Track {
  claim result.drawing() == Drawing.blank(settings)

  Track { settings }
}

// When its first line starts. The signal's sealed lines all end by then.
pub fn Track.start(self) -> Time? { @finished.first()?.from.time else @door?.line.from.time }

pub fn Track.latest(self) -> Point? { @door?.line.to }

// Whether there's a kept point at or after this time. The last one is where the open line starts.
pub fn Track.is_final_at(self, time: Time) -> Bool {
  claim result == @drawing().is_final_at(time)

  // A line starts at a kept point, so the end of the open one doesn't count.
  claim if result {
    any line in @drawing().lines() { time <= line.from.time }
  }

  @door is some(door) and door.line.from.time >= time
}

pub fn Track.is_new(self, time: Time) -> Bool {
  if @latest() is some(latest) { time > latest.time } else { true }
}

pub fn Track.accepts(self, reading: Rounded) -> Bool {
  @is_new(reading.point.time) and reading.fits(@settings.tolerance)
}

pub fn Track.add(edit self, reading: Rounded) {
  require @accepts(reading)
  claim @drawing() == (old self).drawing().after(reading)

  if edit @door is some(door) {
    if door.add(reading, @settings) is some(line) { @finished.push(line) }
  } else {
    @door = Door.new(reading.point)
  }
}

// Whether the reading that was just added left the one before it alone, as a line of no length.
pub fn Track.has_just_left_one_alone(self) -> Bool {
  door = @door else return false
  door.line.from == door.line.to and @finished.last() is some(line) and line.from == line.to
}

// For once the finished lines are in a sealed file. The door carries on as it was.
pub fn Track.drop_finished(edit self) { @finished = [] }

// The finished lines, and then the open one.
pub fn Track.lines(self) -> List<Line> {
  claim result == @drawing().lines()

  if @door is some(door) { @finished + [door.line] } else { copy @finished }
}
