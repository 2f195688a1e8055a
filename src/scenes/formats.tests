// Archives that earlier versions saved.
import server/scenarios { write_file }
import ./helpers/farm { contents_of, output, peak, peak_points, rows, with_empty_disk }

// Each of these is the peak, from a run that was killed after it had sealed a file.
const format_1 = embed "../samples/format_1/"
const format_2 = embed "../samples/format_2/"

test "an archive that was saved earlier can be read and added to" with scenarios {
  with_empty_disk(() => {
    for (name, contents) in each(format_1, format_2) { write_file("farm/{name}", contents) }

    expect output("points a") == peak_points
    expect output("ingest --seal-lines 1", peak + "b,1,7\n")
      == "1 stored, 9 already held, 0 refused\n"
    expect output("points a") == peak_points
    expect rows("points b") == ["1970-01-01T00:00:00Z,7,", "1970-01-01T00:00:01Z,7,latest"]
  })
}

test "a log that was saved earlier can be recovered" with scenarios {
  with_empty_disk(() => {
    for (name, contents) in each(format_1, format_2) { write_file("farm/{name}", contents) }

    // This is in the last batch but one.
    var damaged = contents_of("farm/readings.log")
    damaged[damaged.size - 50] ^= 1
    write_file("farm/readings.log", damaged)

    expect output("recover").contains("\na,1,5,1970-01-01T00:00:15Z,4\n")
    expect output("ingest", peak) == "2 stored, 7 already held, 0 refused\n"
    expect output("points a") == peak_points
  })
}
