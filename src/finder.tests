import random
import system { FakeDisk }
import ./door { Settings }
import ./lines { Point }
import ./model { Walk, model_lines }
import ./state { Reading }
import ./writer { Writer }

with Fs, Disk, FileInfo, FileControl = FakeDisk.new()

// An archive of one signal, which is sealed after each of these runs of readings.
fn sealed_archive(runs: [List<Point>], settings: Settings) -> Archive {
  var writer = Writer.open_or_create("farm")
  writer.define(["a"], settings)
  for run in runs {
    for point in run { expect writer.add(Reading { signal: 0, point }) }
    writer.seal()
  }

  Archive.open("farm")
}

test "going back through the times before a sealed file's lines reads it once" {
  run = [Point { time: 100, value: 0 }, Point { time: 200, value: 0 }]
  archive = sealed_archive([copy run[..]], Settings { tolerance: 0, max_gap: 5 })
  var finder = Finder.new()
  opened = Disk.open.calls.size
  for time in reverse 0..100 { expect finder.line_at(archive, 0, time) is none }
  expect Disk.open.calls.size - opened == 1
}

type ShortWalk = Walk where it.steps.size <= 40

test "going through the times in either direction finds each line, and reads no file twice" (
  walk: ShortWalk,
  per_file: u8,
  is_backward: Bool,
) {
  runs = walk.readings().chunks(Int(per_file) % 10 + 1).map(run => copy run)
  archive = sealed_archive(runs, walk.settings())
  expected = model_lines(walk.readings(), walk.settings())
  end = 5 * walk.steps.size + 5

  var finder = Finder.new()
  opened = Disk.open.calls.size
  for step in 0..=end {
    time = if is_backward { end - step } else { step }
    if finder.line_at(archive, 0, time) is some(line) {
      expect line.covers(time) and expected.has(line)
    } else {
      expect not expected.any(line => line.covers(time))
    }
  }

  expect Disk.open.calls.size - opened <= archive.state.sealed.size
}

test "the times in lost files can be asked for in any order, and no file is opened again" (
  walk: ShortWalk,
  per_file: u8,
  is_lost: [Bool; 5],
  seed: Int,
) {
  runs = walk.readings().chunks(Int(per_file) % 10 + 1).map(run => copy run)
  archive = sealed_archive(runs, walk.settings())
  var lost = List<Line>(), left = copy archive.state.signals[0].track.lines()
  for index in 0..archive.state.sealed.size {
    edit lines = if is_lost[index % 5] { lost } else { left }
    lines.extend(archive.sealed_lines(index, 0))
    if is_lost[index % 5] { io.remove("farm/{sealed.file_name(index + 1)}") }
  }

  var times = List.filled_by(5 * walk.steps.size + 5, time => time)
  times.retain(time => {
    lost.any(line => line.covers(time)) and not left.any(line => line.covers(time))
  })

  // It tries each lost file, and then again on its way past.
  var finder = Finder.new(), rng = random.new(seed)
  opened = Disk.open.calls.size
  for _ in 0..3 {
    rng.shuffle(edit times)
    for time in times {
      expect finder.surviving_line_at(archive, 0, time) fails BlindSpot { .. }
    }
  }

  expect Disk.open.calls.size - opened <= 2 * archive.state.sealed.size
}
