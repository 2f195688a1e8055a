// The commands points, value, energy and above.
import server/scenarios { read_file_bytes, run_command }
import /src/model { ShortWalk, model_lines }
import /src/units { seconds_text, time_text, value_text }
import ./helpers/farm {
  failure, output, peak, peak_points, rows, with_empty_disk, with_farm, with_peak,
}
import ./helpers/warnings { output_with_lone_warnings }

test "only the turning points are kept, and sealing doesn't change them" with scenarios {
  with_farm(() => {
    _ = output("ingest", peak)
    expect output("points a") == peak_points and read_file_bytes("farm/000001.lines") is none
    _ = output("seal")
    expect output("points a") == peak_points and read_file_bytes("farm/000001.lines") is not none
    _ = output("seal")
    expect read_file_bytes("farm/000002.lines") is none

    expect rows("points a --from 1 --to 2")
      == ["1970-01-01T00:00:00Z,0,", "1970-01-01T00:00:03Z,30,"]
    expect rows("points a --from 6 --to 14").is_empty()
    _ = output("define later --tolerance 1")
    expect rows("points b").is_empty() and rows("points later").is_empty()
    expect run_command("farm points c") == failure(2, "no signal is named c")
    expect run_command("farm points a --from 2 --to 1").exit_code == 2
  })
}

test "the kept points match the model, however the readings are split among runs" (
  walk: ShortWalk,
  per_run: u8,
  seals: Bool,
) with scenarios {
  var expected = List<Text>()
  found = model_lines(walk.readings(), walk.settings())
  for at, line in found {
    is_joined = at > 0 and found[at - 1].to == line.from
    if at > 0 and not is_joined { expected.push(",,gap") }
    if not is_joined {
      expected.push("{time_text(line.from.time)},{value_text(line.from.value)},")
    }

    note = if at == found.size - 1 { "latest" } else { "" }
    if line.from != line.to {
      expected.push("{time_text(line.to.time)},{value_text(line.to.value)},{note}")
    }
  }

  with_farm(() => {
    _ = output("define c --tolerance {value_text(walk.tolerance)} --max-gap {walk.max_gap}ms")
    for readings in walk.readings().chunks(Int(per_run) % 10 + 1) {
      input = readings.map(at => "c,{seconds_text(at.time)},{value_text(at.value)}\n").join("")
      _ = output_with_lone_warnings(if seals { "ingest --seal-lines 2" } else { "ingest" }, input)
    }

    expect rows("points c") == expected
  })
}

test "there's a value at any time but in a gap" with scenarios {
  with_peak(() => {
    values = rows("value a 4.999 1.5 3 5 5.001 14.999 15 17 17.001 0 4")
      .map(row => "{row.cut(',').1 else ""}")
    expect values == ["10.01", "15", "30", "10", "gap", "gap", "4", "4", "gap", "0", "20"]
    expect output("value b 1970-01-01T01:00:00+01:00") == "time,value\n1970-01-01T00:00:00Z,gap\n"
  })
}

test "energy comes with its bound, and with the time that it leaves out" with scenarios {
  with_peak(() => {
    // 93 unit-seconds, give or take 7.
    expect output("energy a") == """
      signal,energy,error_bound,covered_seconds,missing_seconds
      a,0.025833,0.001945,7,10

      """
    expect rows("energy a a --from 1.2 --to 3") == ["a,0.0105,0.0005,1.8,0"]
    expect rows("energy a --from 100") == ["a,0,0,0,0"]
    _ = output("ingest", "b,20,3600\nb,23.6,3600\n")
    expect rows("energy")
      == ["a,0.025833,0.001945,7,16.6", "b,3.6,0.001,3.6,20", "(total),3.625833,0.002945,10.6,36.6"]
    expect run_command("farm energy a c") == failure(2, "no signal is named c")
  })
}

test "the energy of a whole archive has a total, even if there's only one signal" with scenarios {
  with_empty_disk(() => {
    _ = output("define a --tolerance 1")
    _ = output("ingest", peak)
    expect rows("energy") == ["a,0.025833,0.001945,7,10", "(total),0.025833,0.001945,7,10"]
  })
}

test "however many signals there are, energy lists each one's own row and then their sum"
    with scenarios {
  names = ["a", "b", "c"][..each(1..=3)].map(name => "{name}")
  with_empty_disk(() => {
    _ = output("define {names.join(" ")} --tolerance 0")
    for name in names { _ = output("ingest", "{name},0,3600\n{name},1,3600\n") }
    expect rows("energy")
      == names.flat_map(name => rows("energy {name}")) + ["(total),{names.size},0,{names.size},0"]
  })
}

test "energy takes no prefixes, and lists each signal in its first place" with scenarios {
  with_farm(() => {
    expect rows("energy b a b") == ["b,0,0,0,0", "a,0,0,0,0", "(total),0,0,0,0"]
    name = each("*", "a*", "c*")
    expect run_command("farm energy {name}") == failure(2, "no signal is named \"{name}\"")
  })
}

test "an archive with no readings has no energy" with scenarios {
  with_farm(() => {
    expect rows("energy a {each("", "--to 5", "--from 5")}") == ["a,0,0,0,0"]
    expect rows("energy a --from 5 --to 7") == ["a,0,0,0,2"]
  })
}

test "stretches above a limit run across files, but not across gaps" with scenarios {
  with_peak(() => {
    expect output("above a 15") == """
      from,to,seconds
      1970-01-01T00:00:01.501Z,1970-01-01T00:00:04.499Z,2.998

      """
    expect rows("above a -1 --from 4 --to 16") == [
      "1970-01-01T00:00:04Z,1970-01-01T00:00:05Z,1", "1970-01-01T00:00:15Z,1970-01-01T00:00:16Z,1",
    ]
    expect rows("above a 30").is_empty()
  })
}

test "a period that only touches the end of a sealed file still finds its line" with scenarios {
  with_peak(() => {
    expect rows("above a 3 --from 5 --to 9") == ["1970-01-01T00:00:05Z,1970-01-01T00:00:05Z,0"]
    expect rows("above a -1 --from 0 --to 0") == ["1970-01-01T00:00:00Z,1970-01-01T00:00:00Z,0"]
  })
}
