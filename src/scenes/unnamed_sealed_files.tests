// Sealed files that the log doesn't name, since it's old or missing, or a seal was cut short.
import server/scenarios { CommandResult, power_loss, remove_file, run_command, write_file }
import /src/sealed
import ./helpers/farm {
  contents_of, cut_log, failure, files_in_farm, output, peak, recovered, rows, seal_zigzag,
  with_farm,
}
import ./helpers/sending { kill_with_batches }
import ./helpers/warnings { output_after_faults, unnamed_warning }

test "a log that's one sealed file behind gives its energy with a warning" with scenarios {
  with_farm(() => {
    _ = output("ingest", "a,1,0\n")
    backup = contents_of("farm/readings.log")
    _ = output("ingest", "a,2,100\na,3,0\na,4,100\n")
    _ = output("seal")
    expect rows("energy a")[0].starts_with("a,0.041666,")

    write_file("farm/readings.log", backup)
    expect run_command("farm energy a") == CommandResult {
      stdout: "signal,energy,error_bound,covered_seconds,missing_seconds\na,0,0,0,0\n",
      stderr: unnamed_warning("000001.lines"),
    }

    // This is how README.md says to end it.
    _ = run_command("farm ingest", input: "a,2,100\na,3,0\na,4,100\n")
    _ = run_command("farm seal")
    expect rows("energy a")[0].starts_with("a,0.041666,")
  })
}

const every_command: List<Text> = [
  "define c --tolerance 1",
  "ingest --ack --log-bytes 0",
  "seal",
  "recover",
  "points a",
  "value a 1",
  "energy",
  "report --by day",
  "above a 5",
  "verify",
  "signals",
  "points nobody",
]

test "whatever a next sealed file holds, every command warns of it once, and does nothing else new"
    with scenarios {
  (named, command) = (each(0..=1), each(every_command))
  name = sealed.file_name(named + 1)
  with_farm(() => {
    for round in 0..named { seal_zigzag(round) }
    log_before = contents_of("farm/readings.log")
    usual = run_command("farm {command}", input: "a,1,7\n")
    expect not usual.stderr.contains("warning")

    write_file("farm/readings.log", log_before)
    match each(0..4) {
      0 => seal_zigzag(5)
      1 => write_file("farm/{name}", "")
      2 => write_file("farm/{name}", "left over\n")
      else => write_file("farm/{name}/inside", "it's a folder\n")
    }

    write_file("farm/readings.log", log_before)
    expect run_command("farm {command}", input: "a,1,7\n")
      == CommandResult { ..usual, stderr: unnamed_warning(name) + usual.stderr }
  })
}

test "recover leaves alone a sealed file that the log doesn't name yet" with scenarios {
  with_farm(() => {
    stages = kill_with_batches()
    cut_log(stages[2].0)
    write_file("farm/000002.lines", "left by a crash")
    expect run_command("farm recover")
      == CommandResult { stdout: recovered + stages[2].1, stderr: unnamed_warning("000002.lines") }
    expect contents_of("farm/000002.lines") == "left by a crash".bytes
  })
}

test "a log from a backup is reported, and the files that were sealed since stay as they are"
    with scenarios {
  with_farm(() => {
    seal_zigzag(1)
    backup = contents_of("farm/readings.log")
    for round in 2..=4 { seal_zigzag(round) }
    second = contents_of("farm/000002.lines")

    write_file("farm/readings.log", backup)
    outcome = run_command("farm ingest --seal-lines 1", input: "a,50,7\n")
    expect contents_of("farm/000002.lines") == second
    expect outcome == failure(
      3,
      "the log is older than the sealed files; restore a newer one, or move away 000002.lines and those after it",
    )

    // One file too many could be from a crash, so it's only set aside.
    for name in ["000003.lines", "000004.lines"] { remove_file("farm/{name}") }
    expect run_command("farm ingest --seal-lines 1", input: "a,50,7\n").stderr
      == unnamed_warning("000002.lines")
        + "historian: the log doesn't name 000002.lines, so it's now 000002.lines.unused-1\n"
    expect contents_of("farm/000002.lines.unused-1") == second
    expect rows("value a 12") == ["1970-01-01T00:00:12Z,0"]
  })
}

test "whichever earlier log is put back, no sealed file is lost, and two past its last are reported"
    with scenarios {
  (named, since) = (each(0..=2), each(0..=3))
  command = each("ingest --seal-lines 1", "seal", "define c --tolerance 1", "energy", "signals")
  with_farm(() => {
    for round in 0..named { seal_zigzag(round) }
    _ = output("ingest", "b,0,0\nb,1,9\nb,2,0\n")
    backup = contents_of("farm/readings.log")
    for round in named..named + since { seal_zigzag(round) }
    sealed_files = files_in_farm()[..named + since]

    // The second time, the files that the first run sealed are in the way too.
    for value in [7, 8] {
      write_file("farm/readings.log", backup)
      outcome = run_command("farm {command}", input: "a,90,{value}\na,99,0\n")
      expect outcome.exit_code == if since < 2 { 0 } else { 3 }
      expect sealed_files.all(contents => files_in_farm().has(contents))
    }
  })
}

fn seal_twice_with_faults(replay: Str) {
  with_farm(() => {
    simulate(replay: replay, () => {
      for round in 1..=2 {
        _ = run_command("farm ingest --seal-lines 1", input: "a,{round}0,0\na,{round}9,0\n")
      }
    })

    power_loss()
    _ = output_after_faults("energy")
  })
}

test "whatever fails while two runs seal, the log is never taken for an old one" with scenarios {
  seal_twice_with_faults("")
}

test "nor is it if the first is killed as it saves the log, and the power fails in the second"
    with scenarios {
  seal_twice_with_faults(
    "random_fault(step, 1), random_fault(step, 3), order(4010436000), dice(1002609)"
  )
}

test "sealed files that have lost their log aren't written over" with scenarios {
  with_farm(() => {
    _ = output("ingest --seal-lines 1", peak)
    remove_file("farm/readings.log")
    expect run_command("farm define a --tolerance 1")
      == failure(3, "the archive has sealed files, but no log")
  })
}

test "sealed files that have lost their log aren't taken for an empty folder" with scenarios {
  with_farm(() => {
    seal_zigzag(1)
    remove_file("farm/readings.log")
    expect run_command("farm {each("energy", "ingest", "seal")}")
      == failure(3, "the archive has sealed files, but no log")
  })
}
