const here = Place { file: 1, position: 2 }

test "a frame reads back, whatever follows it" (payload: List<u8>, rest: List<u8>, place: Place) {
  expect unwrap(wrap(payload, place) + rest, place) is some(found) and found == payload
}

test "a frame that's cut short or has a wrong bit is invalid" {
  frame = wrap("some readings", here)
  for at in 0..frame.size {
    expect unwrap(frame[..at], here) is none
    for bit in 0..8 {
      var damaged = copy frame
      damaged[at] ^= u8(1 << bit)
      expect unwrap(damaged, here) is none
    }
  }
}

test "a frame is invalid in another place, and zeros aren't one" {
  expect unwrap(wrap("a", here), Place { ..here, file: 2 }) is none
  expect unwrap(wrap("a", here), Place { ..here, position: 1 }) is none
  expect unwrap([u8(0); 32], Place { file: 0, position: 0 }) is none
}
