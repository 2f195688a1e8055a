// All that an archive knows, apart from the lines in its sealed files.
import bytes { Bytes }
import ./lines { Point }
import ./track { Track }

const name_characters =
  ascii_set_where(c => c.is_letter() or c.is_digit() or c is '.' | '_' | '-' | '/' | ':')

// A name never needs quoting in CSV.
pub type Name = Text
  where it.size > 0 and it.skip(0, name_characters) == it.size,
    "may only have letters, digits and . _ - / :"

// A signal's position in `State.signals`, which never changes.
pub type SignalId = Size

pub data Signal { name: Name, track: Track }

pub data Reading { signal: SignalId, point: Point }
pub Reading is Bytes

pub data State {
  generation: Size = 0,  // How many logs have been written.
  signals: List<Signal> = [],
}

pub State is Bytes { is_saved = true }

// Returns false, and changes nothing, unless the reading is its signal's newest.
pub fn State.add(edit self, reading: Reading) -> Bool {
  claim result or identical(self, old self)

  edit signal = @signals.get(reading.signal) else return false
  if not signal.track.is_new(reading.point.time) { return false }
  signal.track.add(reading.point)
  true
}
