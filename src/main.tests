// Tests that span the commands. Those of one subject are in scenes/, and all of them run the real
// main on a simulated machine.
import server/scenarios {
  CommandResult, check_concurrent, remove_file, run_command, start_command, wait, write_file,
}
import ./scenes/helpers/farm {
  batches, failure, idle_recover, output, peak, rows, with_empty_disk, with_farm,
}
import ./scenes/helpers/sending { acknowledged }
import ./scenes/helpers/warnings { lone_warning, unnamed_warning }

test "a session with every kind of exit gives exactly these answers" with scenarios {
  with_empty_disk(() => {
    expect output("define a b --tolerance 0 --max-gap 10s") == ""
    expect run_command("farm define c a --tolerance 0 --max-gap 11s")
      == failure(2, "a already has other settings")

    write_file(
      "in.csv",
      "\u{feff}signal,time,value\r\na,0,0\r\na,10,3600\r\na,20,0\r\na,30.001,3600\r\n"
        + "a,35,3600.0000001\r\na,40.001,3600\r\na,41,5",
    )
    expect run_command("farm ingest --ack in.csv") == CommandResult {
      exit_code: 1,
      stdout: """
        refused line 6
        saved through line 7
        refused line 8
        saved through line 7
        5 stored, 0 already held, 2 refused

        """,
      stderr: """
        historian: line 6: a tolerance of 0 can't hold a value of more than 6 places
        historian: line 8: the line has no newline, so it may have been cut short

        """,
    }

    expect rows("signals") == ["a,0,10,1970-01-01T00:00:40.001Z,3600", "b,0,10,,"]
    expect rows("points a --from 15 --to 31") == [
      "1970-01-01T00:00:10Z,3600,",
      "1970-01-01T00:00:20Z,0,",
      ",,gap",
      "1970-01-01T00:00:30.001Z,3600,",
      "1970-01-01T00:00:40.001Z,3600,latest",
    ]
    expect rows("above a 1800") == [
      "1970-01-01T00:00:05.001Z,1970-01-01T00:00:14.999Z,9.998",
      "1970-01-01T00:00:30.001Z,1970-01-01T00:00:40.001Z,10",
    ]
    expect rows("value a 20.001 2.5 20 40.002") == [
      "1970-01-01T00:00:20.001Z,gap",
      "1970-01-01T00:00:02.5Z,900",
      "1970-01-01T00:00:20Z,0",
      "1970-01-01T00:00:40.002Z,gap",
    ]

    for name in ["000001.lines", "000002.lines"] { write_file("farm/{name}", "sealed since\n") }
    expect run_command("farm energy") == failure(
      3,
      "the log is older than the sealed files; restore a newer one, or move away 000001.lines and those after it",
    )
  })
}

test "a missing log with nothing sealed looks like no archive" with scenarios {
  with_farm(() => {
    _ = output("ingest", peak)
    remove_file("farm/readings.log")
    expect run_command("farm {each("signals", "ingest", "seal", "recover")}")
      == failure(2, "there's no archive there; define a signal to create one")
  })
}

test "neither warning changes a command's output or its exit code" with scenarios {
  with_empty_disk(() => {
    (lone, unnamed) = (lone_warning("west", "5s"), unnamed_warning("000002.lines"))
    expect output("define east west --tolerance 1") == ""
    expect run_command("farm ingest", input: "west,0,1000\neast,0,0\neast,5,3600\nwest,60,1000\n")
      == CommandResult { stdout: "4 stored, 0 already held, 0 refused\n", stderr: lone }

    write_file("next.csv", "west,120,1000\n")
    expect run_command("farm ingest --ack next.csv") == CommandResult {
      stdout: "saved through line 1\n1 stored, 0 already held, 0 refused\n",
      stderr: lone,
    }

    expect output("seal") == ""
    input = "west,120,1000\nwest,60,1001\nwest,30,1000\neast,5,3600\nwest,0,1000\neast,0,0\n"
    expect run_command("farm verify", input: input) == CommandResult {
      ..failure(1, "line 3: no line is stored at that time"),
      stdout: "5 within tolerance, 1 not\n",
    }

    write_file("farm/000002.lines", "left over\n")
    energy = """
      signal,energy,error_bound,covered_seconds,missing_seconds
      east,2.5,0.001389,5,115
      west,0,0,0,120
      (total),2.5,0.001389,5,235

      """
    expect run_command("farm energy") == CommandResult { stdout: energy, stderr: unnamed }
    expect idle_recover() == CommandResult { stdout: "nothing to recover\n", stderr: unnamed }
    expect run_command("farm ingest", input: "west,0,1000\neast,10,3600\n")
      == CommandResult { stdout: "1 stored, 1 already held, 0 refused\n", stderr: unnamed }
  })
}

table Concurrent | arguments: Str {
  define_c       | "farm define c --tolerance 2"
  define_d       | "farm define c d --tolerance 3"
  ingest         | "farm ingest more.csv --seal-lines 1"
  seal           | "farm seal"
  energy         | "farm energy"
}

test "two commands at once act as if one ran after the other" with scenarios {
  set_time_limit(120s)
  (first, second) = (each(Concurrent.all), each(Concurrent.all))
  with_farm(() => {
    _ = output("ingest", batches()[..6].join(""))
    write_file("more.csv", batches()[6..].join(""))
    reads: List<Text> = ["farm signals", "farm points a"]
    check_concurrent(first.arguments, second.arguments, reads: reads, busy: ["busy"])
  })
}

test "a question that's asked while batches are being added never finds damage" with scenarios {
  with_farm(() => {
    writer = acknowledged(["a,1,1"])
    reader = simulate(only: [], () => {
      process = start_command("farm value a 1")
      for time in 2..6 {
        writer.type_text("a,{time},1\n")
        wait(100ms)
      }

      _ = process.wait_for_exit(1m)
      process
    })

    expect (reader.stdout(), reader.stderr()) == ("time,value\n1970-01-01T00:00:01Z,1\n", "")
  })
}
