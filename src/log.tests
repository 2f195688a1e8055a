import ./door { Settings }
import ./lines { Point }
import ./model { Walk, model_lines }
import ./state { Signal }
import ./track { Track }

fn fresh(settings: Settings) -> State {
  State { generation: 1, signals: [Signal { name: "a", track: Track.new(settings) }] }
}

fn add_batch(edit log: List<u8>, points: [Point], generation: Size = 1) {
  log.extend(batch(points.map(point => Reading { signal: 0, point }), generation, log.size))
}

fn latest_time(log: [u8]) -> Int? { (try (try replay(log)).state.signals[0].track.latest()).time }

// A log with the readings at times 1 and 2 in a batch each, and where each part ends.
fn sample() -> (List<u8>, Size, Size) {
  var log = snapshot(fresh(Settings { tolerance: 1, max_gap: 5 }))
  snapshot_end = log.size
  add_batch(edit log, [Point { time: 1, value: 7 }])
  first_end = log.size
  add_batch(edit log, [Point { time: 2, value: 8 }])
  (log, snapshot_end, first_end)
}

test "wherever the snapshot falls, the replay keeps the same points" (walk: Walk, cut: u8) {
  readings = walk.readings()
  at = Int(cut) % (readings.size + 1)
  var state = fresh(walk.settings())
  for point in readings[..at] { expect state.add(Reading { signal: 0, point }) }
  var log = snapshot(state)
  for some_points in readings[at..].chunks(3) { add_batch(edit log, some_points) }

  replayed = replay(log) else panic("the log is intact")
  expect replayed.state.signals[0].track.lines() == model_lines(readings, walk.settings())
  expect replayed.torn_bytes == 0
}

test "a torn last batch is left out" {
  (log, _, first_end) = sample()
  expect latest_time(log) == 2
  for size in first_end..log.size {
    expect latest_time(log[..size]) == 1
    expect replay(log[..size])?.torn_bytes == size - first_end
    expect latest_time(log[..size] + List.filled(log.size - size, u8(0xee))) == 1
  }
}

test "a wrong byte before the last batch is damage, but one mark can do without the other" {
  (log, snapshot_end, first_end) = sample()
  for at in 0..first_end {
    var damaged = copy log
    damaged[at] ^= 0x10
    if signature.size <= at < head_size {
      expect latest_time(damaged) == 2
    } else {
      expect replay(damaged) is none
    }
  }

  for size in 0..snapshot_end { expect replay(log[..size]) is none }
}

fn overwrite(edit log: List<u8>, at: Size, part: [u8]) {
  for index, byte in part { log[at + index] = byte }
}

test "a log that has lost any of what either mark says was synced is damaged" {
  var log = sample().0
  overwrite(edit log, mark_position(each(0, 1)), mark(log.size))
  expect latest_time(log) == 2
  for size in 0..log.size {
    expect replay(log[..size]) is none
    expect replay(log[..size] + List.filled(log.size - size, u8(0xee))) is none
  }
}

test "a log that has lost both marks is damaged" {
  var log = sample().0
  overwrite(edit log, signature.size, [u8(0); 2 * mark_size])
  expect replay(log) is none
}

test "a batch that's left over from an older log isn't replayed" {
  var log = sample().0
  add_batch(edit log, [Point { time: 3, value: 9 }], generation: 2)
  expect latest_time(log) == 2
}

test "a batch whose reading isn't new is damage" {
  var log = sample().0
  add_batch(edit log, [Point { time: 2, value: 9 }])
  expect replay(log) is none
}

// This is shorter than a ShortWalk, since its log is tried at every byte.
type TinyWalk = Walk where it.steps.size <= 12

test "wherever a log is cut or changed, just the batches before that are salvaged" (
  walk: TinyWalk,
  bit: u8,
) {
  var state = fresh(walk.settings())
  var log = snapshot(state)
  var stages: List<(Size, State)> = [(log.size, state)]
  for points in walk.readings().chunks(3) {
    add_batch(edit log, points)
    for point in points { expect state.add(Reading { signal: 0, point }) }
    stages.push((log.size, state))
  }

  for at in 0..log.size {
    before = stages.last_where(((end, _)) => end <= at)?.1
    var changed = copy log
    changed[at] ^= u8(1 << (bit % 8))
    expect salvage(changed) == if at < head_size { state } else { before }
    expect salvage(log[..at]) == before
  }
}

test "a log that has lost its whole head is salvaged in full" {
  var log = sample().0
  overwrite(edit log, 0, [u8(0); head_size])
  expect replay(log) is none
  expect salvage(log) == replay(sample().0)?.state
}

test "no part of a batch that can't be replayed is salvaged, and nor is any after it" {
  var log = sample().0
  if each(true, false) {
    add_batch(edit log, [Point { time: 3, value: 9 }, Point { time: 3, value: 0 }])
  } else {
    log.extend(frames.wrap("no batch", Place { file: 1, position: log.size }))
  }

  if each(true, false) { add_batch(edit log, [Point { time: 4, value: 9 }]) }
  expect replay(log) is none
  expect salvage(log) == replay(sample().0)?.state
}
