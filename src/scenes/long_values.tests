// Values with more than 6 places.
import server/scenarios { CommandResult, run_command, write_file }
import /src/door { Settings }
import /src/lines { Point }
import /src/model { ShortWalk, model_lines }
import /src/units { seconds_text }
import ./helpers/farm { contents_of, lines_by_file, output, recovered, rows, with_farm }
import ./helpers/generated { Runs, send_in_runs }
import ./helpers/sending { acknowledged }

const logged_day = """
  inv,2026-06-21T10:00:00Z,4.547473508864641e-13
  inv,2026-06-21T10:15:00Z,1003.3000000000001
  inv,2026-06-21T10:30:00Z,1999.9999999999998
  inv,2026-06-21T10:45:00Z,1234.5678905
  inv,2026-06-21T11:00:00Z,-0.0000004
  inv,2026-06-21T11:15:00Z,-1.23456785E+1
  inv,2026-06-21T11:30:00Z,500.00000049999999999999999999999999999999999999
  inv,2026-06-21T11:45:00Z,0.30000000000000004

  """

fn with_logged_day(scene: fn()) {
  with_farm(() => {
    _ = output("define inv --tolerance 5 --max-gap 1h")
    expect output("ingest", logged_day) == "8 stored, 0 already held, 0 refused\n"
    if each(true, false) { _ = output("seal") }
    scene()
  })
}

test "values are taken as loggers print them, and points have the nearest millionth"
    with scenarios {
  with_logged_day(() => {
    expect output("ingest", logged_day) == "0 stored, 8 already held, 0 refused\n"
    expect output("points inv") == """
      time,value,note
      2026-06-21T10:00:00Z,0,
      2026-06-21T10:30:00Z,2000,
      2026-06-21T10:45:00Z,1234.567891,
      2026-06-21T11:00:00Z,0,
      2026-06-21T11:15:00Z,-12.345679,
      2026-06-21T11:30:00Z,500,
      2026-06-21T11:45:00Z,0.3,latest

      """
    input = logged_day + "inv,2026-06-21T10:15:00Z,1100.0000000000002\n"
    expect run_command("farm verify", input: input) == CommandResult {
      exit_code: 1,
      stdout: "8 within tolerance, 1 not\n",
      stderr: "historian: line 9: the stored line is outside the tolerance\n",
    }
  })
}

test "a value has to be a number within a trillion of 0, as it's written" with scenarios {
  input = """
    inv,2026-06-21T10:15:00Z,1003.3000000000001
    inv,2026-06-21T11:45:00Z,0.30000000000000004
    inv,2026-06-21T10:15:00Z,1100.0000000000002
    inv,2026-06-21T12:00:00Z,NaN
    inv,2026-06-21T12:00:00Z,1e400
    inv,2026-06-21T12:00:00Z,1000000000000.0000001
    inv,2026-06-21T12:00:00.0001Z,7
    inv,2026-06-21T12:00:00Z,-999999999999.9999996
    inv,2026-06-21T12:15:00Z,5e-324

    """
  with_logged_day(() => {
    outcome = run_command("farm ingest --ack", input: input)
    expect outcome.exit_code == 1
    expect outcome.stdout
      == [3, 4, 5, 6, 7].map(number => "refused line {number}\n").join("")
        + "saved through line 9\n2 stored, 2 already held, 5 refused\n"
    expect rows("value inv 2026-06-21T11:45:00Z 2026-06-21T12:00:00Z 2026-06-21T12:15:00Z") == [
      "2026-06-21T11:45:00Z,0.3", "2026-06-21T12:00:00Z,-1000000000000", "2026-06-21T12:15:00Z,0",
    ]
  })
}

test "a tolerance or a limit has at most 6 places" with scenarios {
  with_farm(() => {
    command = each("above a 1003.3000000000001", "define fine --tolerance 0.1234567")
    outcome = run_command("farm {command}")
    expect (outcome.exit_code, outcome.stdout) == (2, "") and outcome.stderr.contains("places")
  })
}

test "a tolerance of 0 takes no reading that would have to be rounded" with scenarios {
  with_farm(() => {
    _ = output("define c --tolerance 0")
    _ = output("define d --tolerance 0.000001")
    input = "c,0,5e-324\nc,0,0.00000000\nc,1,0.0000005\nc,2,1.000000000e-6\nd,0,0.0000005\n"
    reason = "a tolerance of 0 can't hold a value of more than 6 places"
    expect run_command("farm ingest --ack", input: input) == CommandResult {
      exit_code: 1,
      stdout: "refused line 1\nrefused line 3\nsaved through line 5\n3 stored, 0 already held, 2 refused\n",
      stderr: "historian: line 1: {reason}\nhistorian: line 3: {reason}\n",
    }

    // The line now passes exactly through the third.
    expect output("ingest", "c,1,0.0000005\n") == "0 stored, 1 already held, 0 refused\n"
    expect output("verify", "c,1,0.0000005\n") == "1 within tolerance, 0 not\n"
  })
}

test "an old reading is held or verified by all of its digits" with scenarios {
  with_farm(() => {
    // At 1, the line is a third of a millionth high, and an open one may swing from 0 to 2/3.
    _ = output("define c --tolerance 0.000001")
    _ = output("ingest", "c,0,0\nc,3,0.000001\n")
    is_open = each(true, false)
    if not is_open {
      _ = output(each("ingest", "ingest --seal-lines 1"), "c,4,9\n")
    }

    edge = "c,1,{if is_open { "-0.000000" } else { "0.000001" }}{"3".repeat(60)}"
    expect output("ingest", "{edge}\n") == "0 stored, 1 already held, 0 refused\n"
    expect output("verify", "{edge}\n") == "1 within tolerance, 0 not\n"
    expect run_command("farm ingest", input: "{edge}4\n").stderr
      == "historian: line 1: the reading is late, and the stored line doesn't hold it\n"
    expect run_command("farm verify", input: "{edge}4\n").exit_code == if is_open { 0 } else { 1 }
  })
}

test "values between millionths give the model's lines, however their runs are killed and resent" (
  walk: ShortWalk,
  runs: Runs,
) with scenarios {
  set_time_limit(120s)
  settings = Settings { tolerance: walk.tolerance % 2 + 1, max_gap: walk.max_gap + 2 }
  readings = walk.readings().map(at => Point { ..at, value: 3 * at.value })
  lines = readings.map(at => "c,{seconds_text(at.time)},{at.value}e-7")
  with_farm(() => {
    _ = output("define c --tolerance {settings.tolerance}e-6 --max-gap {settings.max_gap}ms")
    send_in_runs(lines, runs)
    (unsealed, files) = lines_by_file("c")
    expect files.flat_map(file => file) + unsealed == model_lines(readings, settings, parts: 10)

    input = lines.map(line => "{line}\n").join("")
    expect output("verify", input) == "{lines.size} within tolerance, 0 not\n"
    expect output("ingest", input) == "0 stored, {lines.size} already held, 0 refused\n"
  })
}

test "after a kill or a recovery, the door is as narrow as the written values left it"
    with scenarios {
  with_farm(() => {
    sign = each("", "-")
    acknowledged(["a,0,0", "a,1,{sign}1.0000000000000002"]).signal(:kill)
    if each(true, false) {
      write_file("farm/readings.log", concat(["X", contents_of("farm/readings.log")[1..]]))
      expect output("recover").starts_with(recovered)
    }

    // A flat line would be near 1, but not near the reading.
    _ = output("ingest", "a,2,0\n")
    expect rows("value a 1") == ["1970-01-01T00:00:01Z,{sign}1"]
  })
}
