// The warning for a reading that's alone between outages.
import server/scenarios { CommandResult, run_command, start_command }
import /src/lines { Point }
import /src/model { ShortWalk }
import ./helpers/farm { output, rows, with_farm }
import ./helpers/generated { Runs, reading_line, whole_readings }
import ./helpers/sending { send }
import ./helpers/warnings { lone_warning }

test "a feed that's slower than its max-gap is stored, with one warning" with scenarios {
  with_farm(() => {
    input = List.filled_by(61, at => "a,{60 * at},1000\n").join("")
    expect run_command("farm ingest", input: input) == CommandResult {
      stdout: "61 stored, 0 already held, 0 refused\n",
      stderr: lone_warning("a", "5s"),
    }

    expect rows("energy a") == ["a,0,0,0,3600"]
  })
}

// Whether the reading at this index leaves the one before it alone: with an outage after it, and an
// outage or nothing before it.
fn leaves_alone(readings: [Point], at: Int, max_gap: Int) -> Bool {
  at >= 1
    and readings[at].time - readings[at - 1].time > max_gap
    and (at == 1 or readings[at - 1].time - readings[at - 2].time > max_gap)
}

test "each run warns of a signal once, just as it first stores a reading that leaves one alone" (
  c: ShortWalk,
  d: ShortWalk,
  runs: Runs,
) with scenarios {
  set_time_limit(120s)
  with_farm(() => {
    // Each reading's time and line, and the warning that storing it calls for.
    var sent = List<(Int, Text, Text)>()
    for (name, walk) in [("c", c), ("d", d)] {
      _ = output("define {name} --tolerance {walk.tolerance} --max-gap {walk.max_gap}ms")
      readings = whole_readings(walk)
      warning = lone_warning(name, "{walk.max_gap}ms")
      for at, point in readings {
        is_due = leaves_alone(readings, at, walk.max_gap)
        sent.push((point.time, reading_line(name, point), if is_due { warning } else { "" }))
      }
    }

    sent.sort()
    var saved = 0
    for run in runs {
      (start, end) = (max(saved - run.resent, 0), min(saved + run.lines, sent.size))
      process = start_command("farm ingest --ack --log-bytes 99 --seal-lines 1")
      var warnings = List<Text>()
      for at in start..end {
        send(process, sent[at].1, saved_through: at - start + 1)
        if at >= saved { warnings.push_unique(sent[at].2) }
        expect process.stderr() == warnings.join("")
      }

      run.ending.befall(process)
      saved = end
    }
  })
}

test "a reading that's refused leaves none alone" with scenarios {
  with_farm(() => {
    _ = output("define c --tolerance 0")
    outcome =
      run_command("farm ingest", input: "c,60,0\n{each("c,0,0", "c,120,1e-9", "c,9e9,0")}\n")
    expect outcome.stdout == "1 stored, 0 already held, 1 refused\n"
    expect not outcome.stderr.contains("max-gap")
  })
}
