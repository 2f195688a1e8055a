// Readings that are sent again or verified, even when the sealed files that they need are lost.
import random
import server/scenarios { CommandResult, main_host, remove_file, run_command, wait, write_file }
import /src/lines { Point }
import /src/model { ShortWalk }
import /src/sealed
import ./helpers/farm {
  contents_of, lines_by_file, output, peak, peak_points, rows, seal_zigzag, with_farm, with_peak,
}
import ./helpers/generated { RunLength, reading_line, whole_readings }
import ./helpers/sending { acknowledged }
import ./helpers/warnings { output_with_lone_warnings }

test "readings that are sent again change nothing" with scenarios {
  with_peak(() => {
    backward = peak.lines().reversed().map(line => "{line}\n").join("")
    expect output("ingest", peak + backward) == "0 stored, 18 already held, 0 refused\n"
    expect output("points a") == peak_points
  })
}

test "a resent reading is found in a file that the same run has just sealed" with scenarios {
  with_farm(() => {
    _ = output("ingest", "a,10,0\n")
    process = acknowledged(
      ["a,5,0", "a,11,0", "a,12,9", "a,10,0"],
      "farm ingest --log-bytes 0 --seal-lines 1",
    )

    process.close_input()
    expect process.wait_for_exit(1s) == 1
    expect process.stdout().ends_with("2 stored, 1 already held, 1 refused\n")
  })
}

test "a late reading is refused unless the stored line holds it" with scenarios {
  with_peak(() => {
    expect output("ingest", "a,1.5,16\n") == "0 stored, 1 already held, 0 refused\n"

    // It's too far from the line, in the gap, or a second value for the latest time. The last one
    // is near the open line now, but the door could still swing away from it.
    late = each("a,1.5,16.000001", "a,10,7", "a,17,6", "a,16,3")
    expect run_command("farm ingest", input: "{late}\n") == CommandResult {
      exit_code: 1,
      stdout: "0 stored, 0 already held, 1 refused\n",
      stderr: "historian: line 1: the reading is late, and the stored line doesn't hold it\n",
    }

    expect output("points a") == peak_points
  })
}

test "verify passes the original readings, and nothing a millionth too far" with scenarios {
  with_peak(() => {
    expect output("verify", peak + "a,16,3\n") == "10 within tolerance, 0 not\n"
    expect run_command("farm verify", input: "a,1,11.000001\na,10,7\nb,1,1\nx\n") == CommandResult {
      exit_code: 1,
      stdout: "0 within tolerance, 4 not\n",
      stderr: """
        historian: line 1: the stored line is outside the tolerance
        historian: line 2: no line is stored at that time
        historian: line 3: no line is stored at that time
        historian: line 4: expected signal,time,value

        """,
    }
  })
}

test "a missing sealed file costs only the reading that needs it" with scenarios {
  with_farm(() => {
    seal_zigzag(1)
    remove_file("farm/000001.lines")
    outcome = run_command("farm ingest", input: "a,13,50\na,10,0\na,14,70\n")
    expect (outcome.exit_code, outcome.stdout) == (3, "2 stored, 0 already held, 1 refused\n")
    expect outcome.stderr
      == `historian: line 2: the reading can't be checked: "farm/000001.lines": no such file or folder`
        + "\n"
    expect rows("value a 13 14") == ["1970-01-01T00:00:13Z,50", "1970-01-01T00:00:14Z,70"]

    for command in ["verify", "value a 10", "points a", "energy", "above a 0"] {
      stopped = run_command("farm {command}", input: "a,10,0\na,14,70\n")
      expect (stopped.exit_code, stopped.stderr)
        == (3, `historian: "farm/000001.lines": no such file or folder` + "\n")
    }
  })
}

test "a late reading that needs no lost file is refused as late" with scenarios {
  with_farm(() => {
    _ = output("ingest --seal-lines 1", "a,1,0\nb,2,0\na,3,9\na,4,0\nb,5,9\nb,7,0\n")
    _ = output("ingest --seal-lines 1", "a,20,0\na,21,9\na,22,0\n")
    _ = output("ingest", "a,23,9\n")
    remove_file("farm/000001.lines")

    // It's before the lost file's period, after it, or where a later file or the log has the line.
    late = each("a,0.5,0", "a,10,0", "a,4.5,0", "a,3.5,90", "b,5,90", "b,6,90", "a,21.5,90")
    expect run_command("farm ingest", input: "{late}\n") == CommandResult {
      exit_code: 1,
      stdout: "0 stored, 0 already held, 1 refused\n",
      stderr: "historian: line 1: the reading is late, and the stored line doesn't hold it\n",
    }
  })
}

test "a running ingest takes up a sealed file that's restored" with scenarios {
  with_farm(() => {
    seal_zigzag(1)
    backup = contents_of("farm/000001.lines")
    remove_file("farm/000001.lines")
    process = acknowledged(["a,10,0"])

    write_file("farm/000001.lines", backup)
    wait(1s)
    process.type_text("a,10,0\n")
    process.close_input()
    expect process.wait_for_exit(1s) == 3
    expect process.stdout()
      == "refused line 1\nsaved through line 1\nsaved through line 2\n0 stored, 1 already held, 1 refused\n"
  })
}

// What may become of a sealed file. Its last byte is in the block of the last signal, which is d.
type Fate = intact | missing | rubbish | denied | last_byte_wrong

fn Fate.befall(self, path: Str) {
  match self {
    :intact => {}
    :missing => remove_file(path)
    :rubbish => write_file(path, "not a sealed file\n")
    :denied => main_host().edit_disk(disk => disk.denied.push(path))
    :last_byte_wrong => {
      var contents = contents_of(path)
      contents[contents.size - 1] ^= 1
      write_file(path, contents)
    }
  }
}

fn Fate.spares(self, name: Str) -> Bool {
  self == :intact or (self == :last_byte_wrong and name != "d")
}

test "whichever sealed files are lost, only the readings that were in them are refused" (
  c: ShortWalk,
  d: ShortWalk,
  per_file: RunLength,
  fates: [Fate; 5],
  seed: Int,
) with scenarios {
  set_time_limit(120s)
  with_farm(() => {
    var sent = List<(Text, Point)>()
    for (name, walk) in [("c", c), ("d", d)] {
      _ = output("define {name} --tolerance {walk.tolerance} --max-gap {walk.max_gap}ms")
      for at in whole_readings(walk) { sent.push((name, at)) }
    }

    sent.sort_by(((_, at)) => at.time)
    for run in sent.chunks(per_file) {
      _ = output_with_lone_warnings(
        "ingest --seal-lines 1",
        run.map(((name, at)) => reading_line(name, at)).join(""),
      )
    }

    stored = Map.of(["c", "d"], name => ("{name}", lines_by_file(name)))
    for index in 0..stored["c"].1.size {
      fates[index % 5].befall("farm/{sealed.file_name(index + 1)}")
    }

    // Each old reading is followed by a live one, so its line's number is odd.
    var rng = random.new(seed), input = "", lost = List<Int>()
    rng.shuffle(edit sent)
    for index, (name, at) in sent {
      input += reading_line(name, at) + "a,{index},{index * index % 7}\n"
      (unsealed, files) = stored[name]
      var left = copy unsealed
      for file, lines in files {
        if fates[file % 5].spares(name) { left.extend(lines) }
      }

      if not left.any(line => line.covers(at.time)) { lost.push(2 * index + 1) }
    }

    outcome = run_command("farm ingest --ack", input: input)
    expect outcome.exit_code == if lost.is_empty() { 0 } else { 3 }
    expect outcome.stdout.lines()
        .filter(line => not line.starts_with("saved"))
        .map(line => "{line}")
      == lost.map(number => "refused line {number}")
        + ["{sent.size} stored, {sent.size - lost.size} already held, {lost.size} refused"]

    expect outcome.stderr.lines().size == lost.size
    for index, message in outcome.stderr.lines() {
      name = sent[lost[index] / 2].0
      expect List.filled_by(stored[name].1.size, file => file).any(file => {
        message.contains(sealed.file_name(file + 1)) and not fates[file % 5].spares(name)
      })
    }
  })
}
