// The command report.
import server/scenarios { CommandResult, run_command, start_command, wait, write_file }
import /src/lines { Point }
import /src/model { Early, ShortWalk, Walk }
import /src/units { parse_time, parse_value, time_text, value_text }
import ./helpers/farm {
  contents_of, cut_log, failure, files_in_farm, output, peak, rows, with_empty_disk, with_farm,
}
import ./helpers/generated { RunLength, reading_line, whole_readings }
import ./helpers/sending { acknowledged, send }
import ./helpers/warnings { output_with_lone_warnings, unnamed_warning }

// Readings around the changes of the clocks in Santiago and in Madrid.
const autumn = """
  west/1,2026-09-05T16:00:00Z,-30
  west/1,2026-09-06T08:00:00Z,-14
  west/1,2026-09-06T16:00:00Z,-54
  west/1,2026-09-30T20:00:00Z,60
  west/1,2026-10-01T12:00:00Z,60
  east/1,2026-10-23T22:00:00Z,100
  east/1,2026-10-24T22:00:00Z,100
  east/1,2026-10-25T00:00:00Z,100
  east/1,2026-10-25T02:00:00Z,500
  east/1,2026-10-25T23:00:00Z,500
  east/1,2026-10-26T11:00:00Z,500
  east/2,2026-10-24T10:00:00Z,0
  east/2,2026-10-24T12:00:00Z,600
  east/2,2026-10-24T14:00:00Z,0
  east/2,2026-10-26T10:00:00Z,40

  """

fn with_autumn(scene: fn()) {
  with_empty_disk(() => {
    _ = output("define east/2 east/1 west/1 --tolerance 2 --max-gap 24h")
    expect output("ingest", autumn) == "15 stored, 0 already held, 0 refused\n"
    if each(false, true) { _ = output("seal") }
    scene()
  })
}

test "a daily report has each chosen signal once, and then their totals" with scenarios {
  with_autumn(() => {
    printed =
      output("report east/1 east/* --by day --zone Europe/Madrid --from 2026-10-24 --to 2026-10-26")
    expect printed == """
      signal,from,to,energy,error_bound,covered_seconds,missing_seconds,peak,final
      east/1,2026-10-24T00:00:00+02:00,2026-10-25T00:00:00+02:00,2400,48,86400,0,100,yes
      east/1,2026-10-25T00:00:00+02:00,2026-10-26T00:00:00+01:00,11300,50,90000,0,500,no
      east/1,2026-10-26T00:00:00+01:00,2026-10-27T00:00:00+01:00,6000,24,43200,43200,500,no
      east/2,2026-10-24T00:00:00+02:00,2026-10-25T00:00:00+02:00,1200,8,14400,72000,600,yes
      east/2,2026-10-25T00:00:00+02:00,2026-10-26T00:00:00+01:00,0,0,0,90000,,yes
      east/2,2026-10-26T00:00:00+01:00,2026-10-27T00:00:00+01:00,0,0,0,86400,40,no
      (total),2026-10-24T00:00:00+02:00,2026-10-25T00:00:00+02:00,3600,56,100800,72000,,yes
      (total),2026-10-25T00:00:00+02:00,2026-10-26T00:00:00+01:00,11300,50,90000,90000,,no
      (total),2026-10-26T00:00:00+01:00,2026-10-27T00:00:00+01:00,6000,24,43200,129600,,no

      """
  })
}

test "an hourly report has both of a repeated hour, and is cut short at its ends" with scenarios {
  with_autumn(() => {
    printed = output(
      "report east/1 --by hour --zone Europe/Madrid --from 2026-10-24T23:30:00Z --to 2026-10-25T03:15:00+01:00"
    )
    expect printed == """
      signal,from,to,energy,error_bound,covered_seconds,missing_seconds,peak,final
      east/1,2026-10-25T01:30:00+02:00,2026-10-25T02:00:00+02:00,50,1,1800,0,100,yes
      east/1,2026-10-25T02:00:00+02:00,2026-10-25T02:00:00+01:00,200,2,3600,0,300,yes
      east/1,2026-10-25T02:00:00+01:00,2026-10-25T03:00:00+01:00,400,2,3600,0,500,yes
      east/1,2026-10-25T03:00:00+01:00,2026-10-25T03:15:00+01:00,125,0.5,900,0,500,no

      """
  })
}

test "a day starts when the calendar reaches it, and one chosen signal has no total"
    with scenarios {
  with_autumn(() => {
    printed =
      output("report west/* --by day --zone America/Santiago --from 2026-09-05 --to 2026-09-06")
    expect printed == """
      signal,from,to,energy,error_bound,covered_seconds,missing_seconds,peak,final
      west/1,2026-09-05T00:00:00-04:00,2026-09-06T01:00:00-03:00,-288,24,43200,43200,-18,yes
      west/1,2026-09-06T01:00:00-03:00,2026-09-07T00:00:00-03:00,-336,24,43200,39600,-14,yes

      """
  })
}

test "a report is in UTC by default, and covers the whole archive" with scenarios {
  with_autumn(() => {
    printed = output("report --by month --totals")
    expect printed == """
      signal,from,to,energy,error_bound,covered_seconds,missing_seconds,peak,final
      (total),2026-09-05T16:00:00Z,2026-10-01T00:00:00Z,-384,56,100800,6465600,,no
      (total),2026-10-01T00:00:00Z,2026-10-26T11:00:00Z,21620,154,277200,6321600,,no

      """
  })
}

test "steps are counted from local midnight" with scenarios {
  with_autumn(() => {
    printed = output(
      "report east/2 --by 30m --zone +05:45 --from 2026-10-24T11:30:00Z --to 2026-10-24T12:45:00Z"
    )
    expect printed == """
      signal,from,to,energy,error_bound,covered_seconds,missing_seconds,peak,final
      east/2,2026-10-24T17:15:00+05:45,2026-10-24T17:30:00+05:45,121.875,0.5,900,0,525,yes
      east/2,2026-10-24T17:30:00+05:45,2026-10-24T18:00:00+05:45,281.25,1,1800,0,600,yes
      east/2,2026-10-24T18:00:00+05:45,2026-10-24T18:30:00+05:45,225,1,1800,0,525,yes

      """
  })
}

// The first column of a report that has one period.
fn reported(arguments: Str) -> List<Text> {
  rows("report {arguments} --by day --from 0 --to 1").map(row => "{row.cut(',').0}")
}

test "signals are reported in the order that they're chosen, and else as defined" with scenarios {
  with_autumn(() => {
    expect reported("") == ["east/2", "east/1", "west/1", "(total)"]
    expect reported("*") == reported("")
    expect reported("west/1 * east/2") == ["west/1", "east/2", "east/1", "(total)"]
    expect reported("east/1 east/1* east/1") == ["east/1"]
    expect reported("east/1 --totals") == ["(total)"]
    expect run_command("farm energy east/*").exit_code == 2
  })
}

test "a report of a whole archive has a total, even if there's only one signal" with scenarios {
  with_empty_disk(() => {
    _ = output("define a --tolerance 1")
    expect reported("") == ["a", "(total)"] and reported("*") == ["a"]
  })
}

const report_header =
  "signal,from,to,energy,error_bound,covered_seconds,missing_seconds,peak,final\n"

test "a report of no time has only its header" with scenarios {
  with_farm(() => {
    expect output("report --by day {each("", "--from 2026-06-01", "--to 5")}") == report_header
    _ = output("ingest", peak)
    ends = each(
      "--from 3 --to 3",
      "--from 18",
      "--from 2026-06-02 --to 2026-06-01",
      "--from 2011-12-30 --to 2011-12-30 --zone Pacific/Apia",
    )
    expect output("report --by day {ends}") == report_header
  })
}

test "a bad request for a report says why, and prints nothing else" with scenarios {
  with_farm(() => {
    (arguments, reason) = each(
      ("", "--by"),
      ("--by week", "step"),
      ("--by five_minutes", "step"),
      ("a --by day --zone Europe/Madird", "zone"),
      ("--by day --zone +24:00", "zone"),
      ("a c --by day", "no signal is named c"),
      ("a *b --by day", "no signal is named"),
      ("a c* --by day", "no signal begins with c"),
      ("--by day --from 2026-02-29", "date"),
      ("--by day --to 2026-13-01", "date"),
      ("--by day --from 2 --to 1", "--from is after --to"),
      ("--by day --from 2026-06-03 --to 2026-06-01", "--from is after --to"),
      (
        "--by day --zone -08:00 --from 2026-06-01 --to 2026-06-01T07:59:59Z",
        "--from is after --to",
      ),
      ("--by day --zone +01:00 --from 1970-01-01", "--from must be from 1970"),
      ("--by day --to 9999-12-31", "--to must be from 1970 to 9999"),
      ("--by day --to 1969-12-30", "--to must be from 1970"),
      ("--by 5m --from 0 --to 300000000.001", "more than a million periods"),
    )
    outcome = run_command("farm report {arguments}")
    expect (outcome.exit_code, outcome.stdout) == (2, "")
    expect outcome.stderr.contains(reason)
  })
}

fn fields(row: Str) -> List<Text> { row.split(',').map(field => "{field}") }

const minute = 60_000

// A walk's readings, a minute to each of its milliseconds, so that they fill several periods.
fn slow_lines(name: Str, walk: Walk) -> List<Text> {
  whole_readings(walk).map(at => reading_line(name, Point { ..at, time: at.time * minute }))
}

fn define_slow(name: Str, walk: Walk) {
  _ = output("define {name} --tolerance {walk.tolerance} --max-gap {walk.max_gap}m")
}

// The row that the other questions give for the signal, between these whole minutes.
fn row_by_hand(name: Str, from: Int, to: Int) -> Text {
  energy = rows("energy {name} --from {from * 60} --to {to * 60}")[0].cut(',').1 else ""

  // Every line starts and ends on a whole minute, so its highest value is on one too.
  times = List.filled_by(to - from + 1, at => "{(from + at) * 60}")
  values = rows("value {name} {times.join(" ")}").filter_map(row => parse_value(fields(row)[1]))
  highest = values.max().map(value => value_text(value)) else ""

  kept = rows("points {name}").filter(row => row.ends_with(","))
  is_final = kept.any(row => parse_time(fields(row)[0]) is some(at) and at >= to * minute)
  ends = "{time_text(from * minute)},{time_text(to * minute)}"
  "{name},{ends},{energy},{highest},{if is_final { "yes" } else { "no" }}"
}

test "every row of a report is what energy, value and points say of its period" (
  c: ShortWalk,
  d: ShortWalk,
  per_run: RunLength,
  from: Early,
  length: Early,
) with scenarios {
  set_time_limit(120s)
  with_farm(() => {
    for (name, walk) in [("c", c), ("d", d)] {
      define_slow(name, walk)
      for part in slow_lines(name, walk).chunks(per_run + 5) {
        _ = output_with_lone_warnings("ingest --seal-lines 3", part.join(""))
      }
    }

    var of_c = List<Text>(), of_d = List<Text>(), totals = List<Text>(), start: Int = from
    for end in from + 1..=from + length {
      if end % 10 != 0 and end != from + length { continue }
      (row_c, row_d) = (row_by_hand("c", start, end), row_by_hand("d", start, end))
      sums = rows("energy c d --from {start * 60} --to {end * 60}")[2].cut(',').1 else ""
      final = if row_c.ends_with("yes") and row_d.ends_with("yes") { "yes" } else { "no" }
      totals.push("(total),{time_text(start * minute)},{time_text(end * minute)},{sums},,{final}")
      of_c.push(row_c)
      of_d.push(row_d)
      start = end
    }

    request = "report d c --by 10m --from {from * 60} --to {(from + length) * 60}"
    expect rows(request) == of_d + of_c + totals
    expect rows("{request} --totals") == totals
  })
}

test "a final row never changes, whatever is ingested or sealed later" (
  walk: ShortWalk,
  per_run: RunLength,
) with scenarios {
  set_time_limit(120s)
  with_farm(() => {
    define_slow("c", walk)
    var settled = List<Text>()
    for run, part in slow_lines("c", walk).chunks(per_run).list() {
      // The last line is late, and far from anything that's stored.
      _ = run_command("farm ingest", input: part.join("") + "c,0,1000\n")
      if run % 3 == 1 { _ = output("seal") }
      now = rows("report c --by 5m --from 0 --to 7200")
      expect now[..settled.size] == settled
      settled = now.filter(row => row.ends_with("yes"))
    }
  })
}

test "a row stays open until the next turning point, and recover can reopen it" with scenarios {
  with_farm(() => {
    process = acknowledged(["a,298,0", "a,300,0", "a,302,0"])
    request = "report a --by 5m --from 298 --to 300"
    row = "a,1970-01-01T00:04:58Z,1970-01-01T00:05:00Z,0,0.000556,2,0,0"
    expect rows(request) == ["{row},no"]

    size = contents_of("farm/readings.log").size
    send(process, "a,303,50\n", saved_through: 4)
    expect rows(request) == ["{row},yes"]

    process.signal(:kill)
    cut_log(size)
    _ = output("recover")
    expect rows(request) == ["{row},no"]
  })
}

test "a report changes nothing, and stops at a damaged file only if it needs it" with scenarios {
  with_farm(() => {
    _ = output("ingest --seal-lines 1", peak)
    before = files_in_farm()
    _ = output("report --by 5m")
    expect files_in_farm() == before

    write_file("farm/000001.lines", "not a sealed file\n")
    expect run_command("farm report --by 5m {each("", "--totals")}")
      == CommandResult { ..failure(3, "000001.lines is damaged"), stdout: report_header }
    expect rows("report a --by 5m --from 15").size == 1
  })
}

test "a report during an ingest that seals sees the archive as it was after some batch"
    with scenarios {
  with_farm(() => {
    _ = output("define twin --tolerance 1")
    readings = ["1,0", "2,100", "3,0", "4,200", "5,0"]
    request = "--by 5m --from 0 --to 3"
    possible = readings.map(reading => {
      _ = output("ingest", "twin,{reading}\n")
      output("report twin {request}").replace("twin", "a")
    })

    writer = acknowledged(["a,{readings[0]}"], "farm ingest --log-bytes 1 --seal-lines 1")
    reader = simulate(only: [], () => {
      process = start_command("farm report a {request}")
      for reading in readings[1..] {
        writer.type_text("a,{reading}\n")
        wait(100ms)
      }

      _ = process.wait_for_exit(1m)
      process
    })

    expect possible.has(reader.stdout())

    // In mid-seal, it warns of that file, and sees the batch before. The first file was twin's.
    in_mid_seal = [
      (unnamed_warning("000002.lines"), possible[1]),
      (unnamed_warning("000003.lines"), possible[3]),
    ]
    expect reader.stderr() == "" or in_mid_seal.has((reader.stderr(), reader.stdout()))
  })
}
