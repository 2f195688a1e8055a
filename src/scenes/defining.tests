// Defining signals.
import server/scenarios { check_all_or_nothing, run_command }
import ./helpers/farm { failure, output, rows, with_farm }

test "signals are listed in the order that they were defined" with scenarios {
  with_farm(() => {
    _ = output("define row-2/inv.7 --tolerance 0.25 --max-gap 1.5s")
    expect output("signals") == """
      signal,tolerance,max_gap_seconds,latest_time,latest_value
      a,1,5,,
      b,1,5,,
      row-2/inv.7,0.25,1.5,,

      """
  })
}

test "a signal can be defined again, but not changed" with scenarios {
  with_farm(() => {
    _ = output("define a c c --tolerance 1")
    expect run_command("farm define d a --tolerance 2")
      == failure(2, "a already has other settings")
    expect rows("signals") == ["a,1,5,,", "b,1,5,,", "c,1,5,,"]
  })
}

test "a bad name or setting is refused" with scenarios {
  with_farm(() => {
    arguments = each(
      "--tolerance 1",
      "x,y --tolerance 1",
      "c --tolerance -1",
      "c --tolerance 0.0000001",
      "c --tolerance 1 --max-gap 0s",
      "c --tolerance 1 --max-gap 1500us",
    )
    expect run_command("farm define {arguments}").exit_code == 2
    expect rows("signals").size == 2
  })
}

test "whatever fails, all of the signals are defined or none" with scenarios {
  with_farm(() => {
    folder = each("farm", "new")
    check_all_or_nothing("{folder} define c d --tolerance 2", reads: ["{folder} signals"])
  })
}
