// Sealed files that are damaged, missing, swapped or from another archive.
import server/scenarios { CommandResult, read_file_bytes, remove_file, run_command, write_file }
import ./helpers/farm { contents_of, output, peak, peak_points, seal_zigzag, with_farm }
import ./helpers/warnings { output_with_lone_warnings }

test "damage to a sealed file is reported, or changes no answer" with scenarios {
  with_farm(() => {
    _ = output("ingest --seal-lines 1", peak)
    intact = read_file_bytes("farm/000001.lines") else panic("it was sealed")
    var reported = 0
    for at in 0..intact.size {
      var flipped = copy intact
      flipped[at] ^= 0x10
      for damaged in [flipped, copy intact[..at]] {
        write_file("farm/000001.lines", damaged)
        outcome = run_command("farm points a")
        if outcome == CommandResult { stdout: peak_points } { continue }
        expect (outcome.exit_code, outcome.stderr) == (3, "historian: 000001.lines is damaged\n")
        reported += 1
      }
    }

    expect reported > 0
    remove_file("farm/000001.lines")
    expect run_command("farm points a").exit_code == 3
  })
}

test "sealed files that have changed places are reported" with scenarios {
  with_farm(() => {
    for part in peak.lines().chunks(5) {
      _ = output("ingest --seal-lines 1", part.join("\n") + "\n")
    }

    (first, second) = (contents_of("farm/000001.lines"), contents_of("farm/000002.lines"))
    write_file("farm/000001.lines", second)
    write_file("farm/000002.lines", first)
    for (time, file) in [(1, "000001.lines"), (4, "000002.lines")] {
      outcome = run_command("farm value a {time}")
      expect (outcome.exit_code, outcome.stderr) == (3, "historian: {file} is damaged\n")
    }
  })
}

test "a sealed file from another archive is reported, even if that began as a copy" with scenarios {
  with_farm(() => {
    if each(true, false) {
      write_file("west/readings.log", contents_of("farm/readings.log"))
    } else {
      _ = run_command("west define a b --tolerance 1")
    }

    _ = output("ingest --seal-lines 1", "a,0,0\na,1,100\na,2,0\na,3,100\n")

    // With 101, the two files are the same size.
    high = each(900, 101)
    _ = run_command("west ingest --seal-lines 1", input: "a,0,0\na,1,{high}\na,2,0\na,3,{high}\n")
    write_file("farm/000001.lines", contents_of("west/000001.lines"))

    command = each("value a 1", "points a", "energy", "above a 500", "verify", "ingest")
    outcome = run_command("farm {command}", input: "a,1,900\n")
    line = if command == "ingest" { "line 1: the reading can't be checked: the file " } else { "" }
    expect (outcome.exit_code, outcome.stderr) == (3, "historian: {line}000001.lines is damaged\n")
  })
}

// README.md says to check a backup this way.
test "the energy of a whole archive reads every sealed line, so it finds any that's lost"
    with scenarios {
  with_farm(() => {
    for round in 1..=3 {
      _ = output_with_lone_warnings("ingest", "b,{round}0,0\nb,{round}9,0\n")
      seal_zigzag(round)
    }

    expected = [output("points a"), output("points b")]
    path = "farm/00000{each(1..=3)}.lines"
    intact = contents_of(path)
    for at in 0..intact.size {
      var flipped = copy intact
      flipped[at] ^= 0x10
      for damaged in [flipped, copy intact[..at]] {
        write_file(path, damaged)
        if run_command("farm energy").exit_code == 3 { continue }
        expect [output("points a"), output("points b")] == expected
      }
    }

    remove_file(path)
    expect run_command("farm energy").exit_code == 3
  })
}
