// These tests run the real main on a simulated machine.
import server/scenarios {
  CommandResult, check_all_or_nothing, check_concurrent, read_file_bytes, run_command, write_file,
}

// What a command on the archive "farm" prints. It has to succeed.
fn output(arguments: Str, input: Str = "") -> Text {
  outcome = run_command("farm {arguments}", input: input)
  expect (outcome.exit_code, outcome.stderr) == (0, "")
  outcome.stdout
}

// The same, as the rows below the header.
fn rows(arguments: Str) -> List<Text> { output(arguments).lines()[1..].map(row => "{row}") }

fn failure(exit_code: Int, message: Str) -> CommandResult {
  CommandResult { exit_code, stderr: "historian: {message}\n" }
}

// Runs a test's commands on an archive that has the signals a and b.
fn with_farm(scene: fn()) {
  scenarios.run(main, autostart: false, () => {
    _ = output("define a b --tolerance 1")
    scene()
  })
}

test "signals are listed in the order that they were defined" with scenarios {
  with_farm(() => {
    _ = output("define row-2/inv.7 --tolerance 0.25 --max-gap 1.5s")
    expect output("signals") == """
      signal,tolerance,max_gap_seconds,latest_time,latest_value
      a,1,5,,
      b,1,5,,
      row-2/inv.7,0.25,1.5,,

      """
  })
}

test "a signal can be defined again, but not changed" with scenarios {
  with_farm(() => {
    _ = output("define a c c --tolerance 1")
    expect run_command("farm define d a --tolerance 2")
      == failure(2, "a already has other settings")
    expect rows("signals") == ["a,1,5,,", "b,1,5,,", "c,1,5,,"]
  })
}

test "a bad name or setting is refused" with scenarios {
  with_farm(() => {
    arguments = each(
      "--tolerance 1",
      "x,y --tolerance 1",
      "c --tolerance -1",
      "c --tolerance 0.0000001",
      "c --tolerance 1 --max-gap 0s",
      "c --tolerance 1 --max-gap 1500us",
    )
    expect run_command("farm define {arguments}").exit_code == 2
    expect rows("signals").size == 2
  })
}

test "a missing archive is reported, and a damaged one is left as it is" with scenarios {
  with_farm(() => {
    expect run_command("typo signals")
      == failure(2, "there's no archive there; define a signal to create one")
    write_file("farm/readings.log", "rubbish")
    expect run_command("farm signals") == failure(3, "readings.log is damaged")
    expect run_command("farm define c --tolerance 1") == failure(3, "readings.log is damaged")
    expect read_file_bytes("farm/readings.log") == "rubbish".bytes
  })
}

test "whatever fails, all of the signals are defined or none" with scenarios {
  with_farm(() => {
    folder = each("farm", "new")
    check_all_or_nothing("{folder} define c d --tolerance 2", reads: ["{folder} signals"])
  })
}

table Concurrent | arguments: Str {
  define_c       | "farm define c --tolerance 2"
  define_d       | "farm define c d --tolerance 3"
  signals        | "farm signals"
}

test "two commands at once act as if one ran after the other" with scenarios {
  (first, second) = (each(Concurrent.all), each(Concurrent.all))
  with_farm(() => {
    check_concurrent(first.arguments, second.arguments, reads: ["farm signals"], busy: ["busy"])
  })
}
