// The lines that ingest takes, and those that it refuses as malformed or too far ahead.
import server/scenarios { CommandResult, checkpoint, run_command, wait, write_file }
import /src/units { seconds_text }
import ./helpers/farm { output, rows, with_farm }
import ./helpers/warnings { output_with_lone_warnings }

test "readings come from a file or a pipe, as a spreadsheet may write them" with scenarios {
  with_farm(() => {
    write_file("in.csv", "\u{feff}signal,time,value\r\na, 1970-01-01T00:00:01Z, 2.5\r\n\r\n")
    expect output("ingest in.csv") == "1 stored, 0 already held, 0 refused\n"
    expect output("ingest", "b,7,1\nb,8.25,-3\n") == "2 stored, 0 already held, 0 refused\n"
    expect output("ingest") == "0 stored, 0 already held, 0 refused\n"
    expect rows("signals") == ["a,1,5,1970-01-01T00:00:01Z,2.5", "b,1,5,1970-01-01T00:00:08.25Z,-3"]
  })
}

test "each bad line is reported, and the others are stored" with scenarios {
  with_farm(() => {
    outcome = run_command("farm ingest", input: "a,1\nc,1,1\na,noon,1\na,1,NaN\na,2,7\na,3,12")
    expect (outcome.exit_code, outcome.stdout) == (1, "1 stored, 0 already held, 5 refused\n")
    expect outcome.stderr == """
      historian: line 1: expected signal,time,value
      historian: line 2: no signal has that name
      historian: line 3: the time must be RFC 3339 or seconds since 1970, in whole milliseconds, from 1970 to 9999
      historian: line 4: the value must be a number within a trillion of 0
      historian: line 6: the line has no newline, so it may have been cut short

      """
    expect rows("signals")[0] == "a,1,5,1970-01-01T00:00:02Z,7"
  })
}

test "a line that isn't UTF-8 is refused" with scenarios {
  with_farm(() => {
    expect run_command("farm ingest", input: concat(["a,1,", [u8(0xff)], "\n"])).stderr
      == "historian: line 1: expected signal,time,value\n"
  })
}

test "a reading from a broken clock doesn't shut out the later ones" with scenarios {
  with_farm(() => {
    future = "a,2099-01-01T00:00:00Z,1\n"
    expect run_command("farm ingest", input: "a,1,1\n{future}a,2,1\n") == CommandResult {
      exit_code: 1,
      stdout: "2 stored, 0 already held, 1 refused\n",
      stderr: "historian: line 2: the time is further in the future than --max-ahead allows\n",
    }

    expect output("ingest --max-ahead 1000000h", future) == "1 stored, 0 already held, 0 refused\n"
  })
}

// A reading of the signal a, from a clock that's this far ahead of the machine's.
fn reading_ahead(by: Duration, value: Int) -> Text {
  "a,{seconds_text(checkpoint().at + by.ms())},{value}\n"
}

test "a reading from the wrong time zone is refused, and the true ones are stored" with scenarios {
  with_farm(() => {
    input = reading_ahead(10h, 7) + reading_ahead(0s, 1) + reading_ahead(1s, 2)
    expect run_command("farm ingest", input: input) == CommandResult {
      exit_code: 1,
      stdout: "2 stored, 0 already held, 1 refused\n",
      stderr: "historian: line 1: the time is further in the future than --max-ahead allows\n",
    }
  })
}

type ClockError = Int where -90_000 <= it <= 90_000  // In seconds, so a day and more either way.

test "however wrong a clock is, it shuts out its signal for no more than five minutes" (
  errors: List<ClockError>,
) with scenarios {
  with_farm(() => {
    wrong = errors.map(error => reading_ahead(Duration.from_seconds(error), 7))
    _ = run_command("farm ingest", input: wrong.join(""))
    wait(5m + 1s)
    expect output_with_lone_warnings("ingest", reading_ahead(0s, 1))
      == "1 stored, 0 already held, 0 refused\n"
  })
}

test "a clock may be five minutes fast, but no more" with scenarios {
  with_farm(() => {
    outcome = run_command("farm ingest", input: reading_ahead(5m + 1s, 7) + reading_ahead(5m, 1))
    expect outcome.stdout == "1 stored, 0 already held, 1 refused\n"
    expect rows("signals")[0].ends_with("Z,1")
  })
}
