// A log or a folder that's moved, replaced or written over while an ingest runs.
import io
import sim
import server/scenarios { main_host, wait, write_file }
import ./helpers/farm { contents_of, files_in_farm, output, rows, with_farm }
import ./helpers/sending { acknowledged, send }

fn rename(from: Path, to: Path) { main_host().run_function(() => io.rename(from, to)) }

test "an ingest whose folder is moved leaves alone the archive that takes its place"
    with scenarios {
  with_farm(() => {
    process = acknowledged(["a,1,1"])
    rename("farm", "last_year")
    _ = output("define c --tolerance 1")
    _ = output("ingest", "c,5,5\n")

    process.close_input()
    expect process.wait_for_exit(1s) == 0
    expect rows("signals") == ["c,1,5,1970-01-01T00:00:05Z,5"]
  })
}

test "an ingest whose folder is moved goes on saving there" with scenarios {
  with_farm(() => {
    process = acknowledged(["a,1,0"], "farm ingest --log-bytes {each(0, 1000)}")
    rename("farm", "moved")
    send(process, "a,2,100\n", saved_through: 2)
    process.signal(:kill)
    rename("moved", "farm")
    expect rows("signals")[0].ends_with("02Z,100")
  })
}

const moved_log = "historian: readings.log was moved, replaced or removed during this run\n"

test "an ingest whose log is moved aside acknowledges nothing more" with scenarios {
  with_farm(() => {
    process = acknowledged(["a,1,0"])
    rename("farm/readings.log", "old")
    if each(true, false) { write_file("farm/readings.log", contents_of("old")) }

    process.type_text("a,2,100\n")
    exit_code = process.wait_for_exit(1s)
    expect process.stdout() == "saved through line 1\n"
    expect exit_code == 3 and process.stderr() == moved_log
  })
}

// What's put in the place of a log that has been moved aside.
type Substitute = nothing | duplicate | backup

fn Substitute.displace_log(self, backup: [u8]) {
  rename("farm/readings.log", "old")
  match self {
    :nothing => {}
    :duplicate => write_file("farm/readings.log", contents_of("old"))
    :backup => write_file("farm/readings.log", backup)
  }
}

test "however a run would next save, it stops if its log was moved, and leaves the folder alone"
    with scenarios {
  sent = ["a,1,0", "a,2,9"][..each(0..=2)].map(line => "{line}")
  with_farm(() => {
    backup = contents_of("farm/readings.log")
    process = acknowledged(sent, "farm ingest --log-bytes {each(1, 1000)} --seal-lines 1")
    wait(1s)
    each(Substitute.all).displace_log(backup)
    (printed, files) = (process.stdout(), files_in_farm())

    // There's a reading to store, a line with nothing to store, or just the end of the input.
    process.type_text(each("a,3,0\n", "\n", ""))
    process.close_input()
    expect process.wait_for_exit(1s) == 3
    expect (process.stdout(), process.stderr()) == (printed, moved_log)
    expect files_in_farm() == files
  })
}

test "at whichever step of a save the log is moved, a restart has all that's acknowledged"
    with scenarios {
  (operation, substitute) = (each(1..=40), each(Substitute.all))
  with_farm(() => {
    backup = contents_of("farm/readings.log")
    process = acknowledged(["a,1,0"], "farm ingest --log-bytes {each(0, 1000)}")
    (_, moved) = sim.pause_at_file_operation(
      operation,
      1m,
      () => {
        process.type_text("a,2,9\n")
        wait(1s)
      },
      _ => substitute.displace_log(backup),
    )

    if operation == 40 { expect moved is none }  // So no operation was left out.

    if process.stdout().ends_with("saved through line 2\n") {
      process.signal(:kill)
      expect output("verify", "a,1,0\na,2,9\n") == "2 within tolerance, 0 not\n"
    } else {
      expect moved is not none
      expect process.exit_code() == 3 and process.stderr().contains("readings.log")
    }
  })
}

test "whichever earlier log is copied over a run's, nothing that a restart lacks is acknowledged"
    with scenarios {
  count = each(1..=4)
  with_farm(() => {
    process = acknowledged([], "farm ingest --log-bytes {each(1, 1000)}")
    var earlier: List<List<u8>> = [[]], sent = ""
    for number in 1..=count {
      earlier.push(contents_of("farm/readings.log"))
      sent += "a,{number},0\n"
      send(process, "a,{number},0\n", saved_through: number)
    }

    // As with cp, it's still the same file.
    backup = earlier[each(0..=count)]
    main_host().run_function(() => {
      file = io.open_to_write("farm/readings.log")
      file.resize(0)
      file.write_at(0, backup)
    })

    process.type_text("a,5,100\n")
    wait(1s)
    if process.stdout().ends_with("line {count + 1}\n") {
      process.signal(:kill)
      expect output("verify", "{sent}a,5,100\n") == "{count + 1} within tolerance, 0 not\n"
    } else {
      expect process.exit_code() == 3 and process.stderr() == moved_log
    }
  })
}
