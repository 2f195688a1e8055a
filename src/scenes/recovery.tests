// The command recover.
import server/scenarios {
  CommandResult, check_all_or_nothing, check_concurrent, power_loss, read_file_bytes, remove_file,
  run_command, write_file,
}
import /src/log
import ./helpers/farm {
  batches, contents_of, cut_log, failure, files_in_farm, idle_recover, output, recovered, with_farm,
}
import ./helpers/sending { acknowledged, kill_with_batches }
import ./helpers/warnings { unnamed_warning }

const lost_snapshot = "the snapshot in readings.log is damaged, so the archive needs a backup"

test "wherever a log is cut or changed, recover keeps all that's before, and a resend mends the rest"
    with scenarios {
  set_time_limit(120s)
  is_cut = each(true, false)
  with_farm(() => {
    stages = kill_with_batches()
    (intact, sealed_file) = (contents_of("farm/readings.log"), contents_of("farm/000001.lines"))
    points = [output("points a"), output("points b")]
    for at in 0..intact.size {
      var damaged = copy intact
      if is_cut { damaged.truncate(at) } else { damaged[at] ^= u8(1 << (at % 8)) }
      write_file("farm/readings.log", damaged)

      // Either mark can do without the other, and the head has no readings.
      if not is_cut and log.mark_position(0) <= at < log.head_size {
        expect idle_recover() == CommandResult { stdout: "nothing to recover\n" }
        continue
      }

      whole_to = if not is_cut and at < log.head_size { intact.size } else { at }
      (_, signals) = stages.last_where(((end, _)) => end <= whole_to) else {
        expect idle_recover() == failure(3, lost_snapshot)
        continue
      }

      expect run_command("farm ingest") == failure(3, "readings.log is damaged")
      expect output("recover") == recovered + signals
      expect output("signals") == signals
      expect files_in_farm() == [sealed_file, contents_of("farm/readings.log"), damaged]
      expect contents_of("farm/readings.log.damaged-1") == damaged
      remove_file("farm/readings.log.damaged-1")

      _ = output("ingest", batches().join(""))
      expect [output("points a"), output("points b")] == points
    }
  })
}

test "recover keeps each damaged log under the next free number" with scenarios {
  with_farm(() => {
    stages = kill_with_batches()
    intact = contents_of("farm/readings.log")
    for number in 1..=3 {
      write_file("farm/readings.log", intact[..stages[0].0 + number])
      expect output("recover") == recovered + stages[0].1
      expect idle_recover() == CommandResult { stdout: "nothing to recover\n" }
    }

    for number in 1..=3 {
      expect contents_of("farm/readings.log.damaged-{number}") == intact[..stages[0].0 + number]
    }
  })
}

test "a log that the other commands accept is nothing to recover" with scenarios {
  with_farm(() => {
    _ = kill_with_batches()
    if each(true, false) {
      write_file("farm/readings.log", contents_of("farm/readings.log") + "torn".bytes)
    }

    has_next = each(true, false)
    if has_next { write_file("farm/000002.lines", "left by a crash") }
    if each(true, false) { remove_file("farm/000001.lines") }
    stderr = if has_next { unnamed_warning("000002.lines") } else { "" }
    expect idle_recover() == CommandResult { stdout: "nothing to recover\n", stderr }
  })
}

test "recover changes nothing if the log is missing or too old, or the archive is busy"
    with scenarios {
  with_farm(() => {
    _ = kill_with_batches()
    process = acknowledged(["", "a,20,1"])
    if each(true, false) { cut_log(contents_of("farm/readings.log").size - 1) }
    expect idle_recover() == failure(3, "the archive is busy with another writer")
    process.signal(:kill)

    write_file("farm/000003.lines", "sealed since")
    expect idle_recover() == failure(
      3,
      "the log is older than the sealed files; restore a newer one, or move away 000002.lines and those after it",
    )

    remove_file("farm/readings.log")
    expect idle_recover() == failure(3, "the archive has sealed files, but no log")
  })
}

test "whatever fails during a recover, running it again finishes it" with scenarios {
  with_farm(() => {
    cut_log(kill_with_batches()[2].0 + 1)
    check_all_or_nothing("farm recover", reads: ["farm signals", "farm points a"])
  })
}

test "whatever fails during a recover, the damaged log is kept whole" with scenarios {
  with_farm(() => {
    stages = kill_with_batches()
    cut_log(stages[2].0 + 1)
    damaged = contents_of("farm/readings.log")

    _ = simulate(() => run_command("farm recover"))
    expect [recovered + stages[2].1, "nothing to recover\n"].has(output("recover"))
    power_loss()
    expect output("signals") == stages[2].1
    expect contents_of("farm/readings.log.damaged-1") == damaged
    expect (read_file_bytes("farm/readings.log.damaged-2") else damaged) == damaged
  })
}

test "recover and another command at once act as if one ran after the other" with scenarios {
  other = each("recover", "ingest more.csv", "signals")
  with_farm(() => {
    cut_log(kill_with_batches()[2].0 + 1)
    write_file("more.csv", batches().join(""))
    check_concurrent("farm recover", "farm {other}", reads: ["farm signals"], busy: ["busy"])
  })
}
