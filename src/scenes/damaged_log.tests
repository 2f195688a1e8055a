// A log that's damaged or ends in a torn batch, as the commands other than recover see it.
import server/scenarios { read_file_bytes, run_command, write_file }
import /src/lines { Point }
import /src/log
import /src/state { Reading }
import ./helpers/farm { contents_of, failure, output, peak, peak_points, rows, with_farm }
import ./helpers/sending { acknowledged, send }

test "a missing archive is reported, and a damaged one is left as it is" with scenarios {
  with_farm(() => {
    expect run_command("typo {each("signals", "ingest", "seal", "recover")}")
      == failure(2, "there's no archive there; define a signal to create one")
    write_file("farm/readings.log", "rubbish")
    expect run_command("farm signals") == failure(3, "readings.log is damaged")
    expect run_command("farm define c --tolerance 1") == failure(3, "readings.log is damaged")
    expect read_file_bytes("farm/readings.log") == "rubbish".bytes
  })
}

test "a killed run's log that has lost acknowledged batches is reported, and left as it is"
    with scenarios {
  with_farm(() => {
    acknowledged(List.filled_by(200, time => "a,{time},{time * time % 17}")).signal(:kill)
    intact = contents_of("farm/readings.log")
    kept = intact[..each(4096, intact.size - 1)]
    damaged = kept + List.filled(each(0, intact.size - kept.size), u8(0))
    write_file("farm/readings.log", damaged)
    for command in ["signals", "value a 199", "seal", "define c --tolerance 1", "ingest"] {
      expect run_command("farm {command}") == failure(3, "readings.log is damaged")
    }

    expect contents_of("farm/readings.log") == damaged
  })
}

test "with either mark torn, the other still covers all but the last batch" with scenarios {
  with_farm(() => {
    acknowledged(["", "a,1,1", "a,2,2", "a,3,3", "a,4,4"]).signal(:kill)
    var contents = contents_of("farm/readings.log")
    contents[log.mark_position(each(0, 1))] ^= 1
    write_file("farm/readings.log", contents)
    expect rows("signals")[0].ends_with("Z,4")

    last = log.batch([Reading { signal: 0, point: Point { time: 4000, value: 4_000_000 } }], 1, 0)
    write_file("farm/readings.log", contents[..contents.size - last.size - 1])
    expect run_command("farm signals") == failure(3, "readings.log is damaged")
  })
}

test "a torn batch is reported by whichever command drops it" with scenarios {
  with_farm(() => {
    _ = output("ingest", peak)
    write_file("farm/readings.log", contents_of("farm/readings.log") + "torn".bytes)
    expect output("points a") == peak_points
    expect run_command("farm {each("ingest", "seal", "define c --tolerance 1")}").stderr
      == "historian: dropped an unfinished batch from the end of the log\n"
    expect output("ingest") == "0 stored, 0 already held, 0 refused\n"
  })
}

// A power failure can leave the blocks of a file that was replaced at the end of a new one.
test "a batch from the log before is never taken for one of this log's" with scenarios {
  with_farm(() => {
    for _ in 0..each(0..3) { _ = output("seal") }
    process = acknowledged([""])
    without_batch = contents_of("farm/readings.log")
    send(process, "a,1,1\n", saved_through: 2)
    process.signal(:kill)
    older = contents_of("farm/readings.log")

    // The next log's snapshot is then the same size, so the batch fits where it was.
    write_file("farm/readings.log", without_batch)
    _ = output("seal")
    newer = contents_of("farm/readings.log")
    write_file("farm/readings.log", newer + older[newer.size..])
    expect rows("signals")[0] == "a,1,5,,"
  })
}

test "a batch from another archive's log is never taken for one of this log's" with scenarios {
  with_farm(() => {
    _ = run_command("west define a b --tolerance 1")
    acknowledged(["", "a,1,900"], "west ingest").signal(:kill)
    acknowledged([""]).signal(:kill)
    (ours, theirs) = (contents_of("farm/readings.log"), contents_of("west/readings.log"))
    write_file("farm/readings.log", ours + theirs[ours.size..])
    expect rows("signals")[0] == "a,1,5,,"
  })
}
