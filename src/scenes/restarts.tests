// Kills, power failures and disk faults change no kept point and no answer.
import server/scenarios { check_all_or_nothing, power_loss, run_command, start_command, wait }
import /src/door { Settings }
import /src/energy { Energy, Meter }
import /src/model { Early, ShortWalk, Small, Walk, model_lines }
import /src/stretches { Stretches }
import /src/units { Period, seconds_text, time_text, value_text }
import ./helpers/farm { batches, output, peak, peak_points, rows, with_farm }
import ./helpers/generated { Runs, send_in_runs, unit, whole_readings }
import ./helpers/sending { stream }
import ./helpers/warnings { output_after_faults }

fn last_acknowledged(printed: [Text]) -> Int {
  printed.filter_map(line => line.strip_prefix("saved through line ")?.to_int()).last() else 0
}

test "whatever fails, a restart keeps the same points as an uninterrupted run" with scenarios {
  set_time_limit(120s)
  with_farm(() => {
    all = batches()
    _ = run_command("calm define a b --tolerance 1")
    _ = run_command("calm ingest", input: all.join(""))

    saved = last_acknowledged(simulate(() => stream(all))) / 2
    power_loss()
    expect output_after_faults("verify", all[..saved].join(""))
      == "{2 * saved} within tolerance, 0 not\n"

    // The sender carries on from the last acknowledgement.
    expect run_command("farm ingest", input: all[saved..].join("")).exit_code == 0
    power_loss()
    expect output_after_faults("points a") == peak_points
    expect output_after_faults("points b") == run_command("calm points b").stdout
  })
}

test "whatever fails during an ingest or its recovery, running it again finishes it"
    with scenarios {
  with_farm(() => {
    // A killed run leaves raw readings in the log.
    process = start_command("farm ingest")
    for batch in batches()[..4] {
      process.type_text(batch)
      wait(100ms)
    }

    process.signal(:kill)
    check_all_or_nothing("farm ingest --seal-lines 1", input: batches().join(""), reads: [
      "farm points a", "farm points b",
    ])
  })
}

test "whatever fails during a seal, the points stay the same" with scenarios {
  with_farm(() => {
    _ = output("ingest", peak)
    check_all_or_nothing("farm seal", reads: ["farm points a"])
  })
}

// Asks each question of the signal, and expects the answer from the model's lines.
fn check_answers(name: Str, walk: Walk, period: Period, limit: Int) {
  settings = Settings { tolerance: walk.tolerance * unit, max_gap: walk.max_gap }
  found = model_lines(whole_readings(walk), settings)
  var meter = Meter.new(period, settings.tolerance), stretches = Stretches.new(period, limit * unit)
  for line in found {
    meter.add(line)
    stretches.add(line)
  }

  during = "--from {seconds_text(period.from)} --to {seconds_text(period.to)}"
  Energy { estimate, error_bound, covered, missing } = meter.energy()
  amounts = "{value_text(estimate)},{value_text(error_bound)}"
  expect rows("energy c d {during}")
    .has("{name},{amounts},{seconds_text(covered)},{seconds_text(missing)}")
  expect rows("above {name} {limit} {during}") == stretches.found.map(each => {
    "{time_text(each.from)},{time_text(each.to)},{seconds_text(each.length())}"
  })

  // These jump back and forth among the sealed files.
  times = List.filled_by(61, at => (period.from + 23 * at) % 61)
  expect rows("value {name} {times.map(time => seconds_text(time)).join(" ")}")
    == times.map(time => {
      value =
        found.first_where(line => line.covers(time)).map(line => value_text(line.value_at(time)))
      "{time_text(time)},{value else "gap"}"
    })
}

test "every answer matches the model, however two signals' runs are killed, resent and sealed" (
  c: ShortWalk,
  d: ShortWalk,
  runs: Runs,
  from: Early,
  length: Early,
  limit: Small,
) with scenarios {
  set_time_limit(120s)
  with_farm(() => {
    var timed = List<(Int, Text)>()
    for (name, walk) in [("c", c), ("d", d)] {
      _ = output("define {name} --tolerance {walk.tolerance} --max-gap {walk.max_gap}ms")
      for at in whole_readings(walk) {
        timed.push((at.time, "{name},{seconds_text(at.time)},{value_text(at.value)}"))
      }
    }

    send_in_runs(timed.sorted().map(((_, line)) => line), runs)
    check_answers("c", c, Period { from, to: from + length }, limit)
    check_answers("d", d, Period { from, to: from + length }, limit)
  })
}
