import io
import random
import system { FakeDisk }
import ./archive { Problem }
import ./door { Settings }
import ./lines { Point }
import ./model { ShortWalk, model_lines }
import ./sealed
import ./state { Reading }
import ./writer { Writer }

with Fs, Disk, FileInfo, FileControl = FakeDisk.new()

// An archive of one signal, which is sealed after each of these runs of readings.
fn sealed_archive(runs: [List<Point>], settings: Settings) -> Archive {
  var writer = Writer.open_or_create("farm")
  writer.define(["a"], settings)
  for run in runs {
    for point in run { expect writer.add(Reading { signal: 0, point }) }
    writer.seal()
  }

  Archive.open("farm")
}

test "going back through the times before a sealed file's lines reads it once" {
  run = [Point { time: 100, value: 0 }, Point { time: 200, value: 0 }]
  archive = sealed_archive([copy run[..]], Settings { tolerance: 0, max_gap: 5 })
  var finder = Finder.new()
  opened = Disk.open.calls.size
  for time in reverse 0..100 { expect finder.line_at(archive, 0, time) is none }
  expect Disk.open.calls.size - opened == 1
}

fn check_line_at(edit finder: Finder, archive: Archive, time: Time, expected: [Line]) {
  if finder.line_at(archive, 0, time) is some(line) {
    expect line.covers(time) and expected.has(line)
  } else {
    expect not expected.any(line => line.covers(time))
  }
}

test "going through the times in either direction finds each line, and reads no file twice" (
  walk: ShortWalk,
  per_file: u8,
  is_backward: Bool,
) {
  runs = walk.readings().chunks(Int(per_file) % 10 + 1).map(run => copy run)
  archive = sealed_archive(runs, walk.settings())
  expected = model_lines(walk.readings(), walk.settings())
  end = 5 * walk.steps.size + 5

  var finder = Finder.new()
  opened = Disk.open.calls.size
  for step in 0..=end {
    check_line_at(edit finder, archive, if is_backward { end - step } else { step }, expected)
  }

  expect Disk.open.calls.size - opened <= archive.state.sealed.size
}

test "the times in lost files can be asked for in any order, and no file is opened again" (
  walk: ShortWalk,
  per_file: u8,
  is_lost: [Bool; 5],
  seed: Int,
) {
  runs = walk.readings().chunks(Int(per_file) % 10 + 1).map(run => copy run)
  archive = sealed_archive(runs, walk.settings())
  var lost = List<Line>(), left = copy archive.state.signals[0].track.lines()
  for index in 0..archive.state.sealed.size {
    edit lines = if is_lost[index % 5] { lost } else { left }
    lines.extend(archive.block_lines(index, 0))
    if is_lost[index % 5] { io.remove("farm/{sealed.file_name(index + 1)}") }
  }

  var times = List.filled_by(5 * walk.steps.size + 5, time => time)
  times.retain(time => {
    lost.any(line => line.covers(time)) and not left.any(line => line.covers(time))
  })

  // It tries each lost file, and then again on its way past.
  var finder = Finder.new(), rng = random.new(seed)
  opened = Disk.open.calls.size
  for _ in 0..3 {
    rng.shuffle(edit times)
    for time in times {
      expect finder.surviving_line_at(archive, 0, time) fails BlindSpot { .. }
    }
  }

  expect Disk.open.calls.size - opened <= 2 * archive.state.sealed.size
}

// The most sealed lines of one signal that may be in memory.
const held_lines = 512

// How many lines a file gets: close to a multiple of `held_lines`.
type Multiple = Int where 0 <= it <= 4
type Excess = Int where -2 <= it <= 2
type FileSizes = List<(Multiple, Excess)> where it.size <= 3

// An archive in which every reading is a kept point and a third follow an outage, and its lines.
fn long_archive(sizes: FileSizes, seed: Int) -> (Archive, List<Line>) {
  var rng = random.new(seed), runs = List<List<Point>>(), time = 0, count = 0
  for (multiple, excess) in sizes {
    var run = List<Point>()
    for _ in 0..multiple * held_lines + excess {
      (time, count) = (time + 1 + rng.below(3), count + 1)
      run.push(Point { time, value: count % 2 * count })
    }

    runs.push(run)
  }

  settings = Settings { tolerance: 0, max_gap: 2 }
  (sealed_archive(runs, settings), model_lines(runs.flat_map(run => run), settings))
}

fn bytes_read() -> Int {
  Disk.read_at.calls.sum(call => if call.result is :ok(size) { size } else { 0 })
}

type Order = oldest_first | newest_first | shuffled

test "however many lines a file has, each is found, few are held, and none is read over and over" (
  sizes: FileSizes,
  order: Order,
  seed: Int,
) {
  set_time_limit(120s)
  (archive, expected) = long_archive(sizes, seed)
  var covering = List.filled((expected.last()?.to.time else 0) + 5, List<Line>())
  for line in expected {
    for time in line.from.time..=line.to.time { covering[time].push(line) }
  }

  var times = List.filled_by(covering.size, time => time), rng = random.new(seed)
  match order {
    :oldest_first => {}
    :newest_first => times.reverse()
    :shuffled => {
      rng.shuffle(edit times)
      times.truncate(100)
    }
  }

  var finder = Finder.new()
  before = bytes_read()
  for time in times {
    if finder.line_at(archive, 0, time) is some(line) {
      expect covering[time].has(line)
    } else {
      expect covering[time].is_empty()
    }

    expect finder.windows.all((_, window) => window.lines.size <= held_lines)
  }

  sealed_bytes = List.filled_by(archive.state.sealed.size, index => {
    Fs.files["farm/{sealed.file_name(index + 1)}"].size
  })

  if order != :shuffled { expect bytes_read() - before <= 2 * sealed_bytes.sum() }
}

test "a file that's changed after it was first read is reported, and never gives a wrong line" (
  place: u16,
  is_cut: Bool,
  seed: Int,
) {
  (archive, expected) = long_archive([(3, 0)], seed)
  var finder = Finder.new()
  expect finder.line_at(archive, 0, 0) is none

  // This is past the first page, which is in memory.
  var contents = copy Fs.files["farm/000001.lines"]
  at = contents.size - 1 - Int(place) % (contents.size / 2)
  if is_cut { contents.truncate(at) } else { contents[at] ^= 0x10 }
  Fs.files["farm/000001.lines"] = contents

  for line in expected {
    found = finder.line_at(archive, 0, line.to.time) catch Problem.damaged(name) {
      expect name == "000001.lines"
      expect finder.surviving_line_at(archive, 0, line.to.time) fails BlindSpot { .. }
      return
    }

    expect found == line
  }

  panic("the damage wasn't reported")
}

// What the signal a does each day. While it's `behind`, a day of an older signal is loaded instead.
type Habit = flat | silent | busy | behind
type Days = Int where 1 <= it <= 20
type Spells = List<(Habit, Days)> where it.size <= 5
type Lead = Int where 0 <= it <= 10

const day = 3

fn end_of(spells: Spells) -> Int { day * spells.sum(((_, days)) => Int(days)) + 1 }

// An archive that's sealed each day, in which the signal b is always busy, and is this far ahead.
// Returns it with the lines of a.
fn daily_archive(spells: Spells, lead: Lead) -> (Archive, List<Line>) {
  settings = Settings { tolerance: 0, max_gap: 1 }
  var writer = Writer.open_or_create("farm"), sent = List<Point>(), now = 0, older = 0
  writer.define(["a", "b", "older"], settings)
  for level, (habit, days) in spells {
    for step in 1..=days * day {
      if habit == :behind {
        expect writer.add(Reading { signal: 2, point: Point { time: older, value: older % 2 } })
        older += 1
      } else {
        now += 1
        expect writer.add(Reading { signal: 1, point: Point { time: now + lead, value: now % 2 } })
      }

      if habit is :flat | :busy {
        point = Point { time: now, value: if habit == :flat { level } else { now % 2 } }
        expect writer.add(Reading { signal: 0, point })
        sent.push(point)
      }

      if step % day == 0 { writer.seal() }
    }
  }

  (Archive.open("farm"), model_lines(sent, settings))
}

test "however a signal's lines are spread among the files, newest first opens at most twice as many" (
  spells: Spells,
  lead: Lead,
) {
  set_time_limit(120s)
  (archive, expected) = daily_archive(spells, lead)
  end = end_of(spells) + lead
  opened = [false, true].map(is_backward => {
    var finder = Finder.new()
    before = Disk.open.calls.size
    for step in 0..=end {
      check_line_at(edit finder, archive, if is_backward { end - step } else { step }, expected)
    }

    Disk.open.calls.size - before
  })

  expect opened[1] <= 2 * opened[0]
}

test "however a signal's lines are spread among the files, they're found in any order" (
  spells: Spells,
  lead: Lead,
  jumps: List<i8>,
) {
  set_time_limit(120s)
  (archive, expected) = daily_archive(spells, lead)
  var finder = Finder.new(), time = 0
  for jump in jumps {
    time = (time + jump).floor_mod(end_of(spells))
    check_line_at(edit finder, archive, time, expected)
  }
}
