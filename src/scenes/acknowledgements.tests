// What `ingest --ack` prints, and what a sender may conclude from it.
import server/scenarios { CommandResult, power_loss, run_command, start_command }
import ./helpers/farm { failure, output, rows, with_farm }
import ./helpers/sending { send, stream }
import ./helpers/warnings { output_after_faults }

test "what's acknowledged can be read at once, and survives a power failure" with scenarios {
  with_farm(() => {
    process = start_command("farm ingest --ack --log-bytes {each(1, 1000)}")
    for line, piece in ["a,1,1\na,2,", "2\n", "a,3,3\n", "a,4,4\n"] {
      send(process, piece, saved_through: line + 1)
      expect rows("signals")[0].ends_with("Z,{line + 1}")
    }

    expect run_command("farm ingest") == failure(3, "the archive is busy with another writer")
    power_loss()
    expect rows("signals")[0] == "a,1,5,1970-01-01T00:00:04Z,4"
  })
}

test "a refused line is named before the acknowledgement that covers it" with scenarios {
  with_farm(() => {
    expect run_command("farm ingest --ack", input: "a,1,1\nnew,1,7\na,2,2\n") == CommandResult {
      exit_code: 1,
      stdout: "refused line 2\nsaved through line 3\n2 stored, 0 already held, 1 refused\n",
      stderr: "historian: line 2: no signal has that name\n",
    }
  })
}

// What a sender may put on a line, once the archive has the reading a,0,0.
table Sent  | is_refused: Bool {
  fresh     | false
  resent    | false
  blank     | false
  header    | false
  malformed | true
  undefined | true
  bad_time  | true
  bad_value | true
  too_far   | true
  late      | true
}

fn Sent.line(self, number: Int) -> Text {
  match self {
    :fresh => "a,{number},{number * number % 7 * 10}\n"
    :resent => "a,0,0\n"
    :blank => "\n"
    :header => "signal,time,value\n"
    :malformed => "a\n"
    :undefined => "new,{number},7\n"
    :bad_time => "a,noon,7\n"
    :bad_value => "a,{number},NaN\n"
    :too_far => "a,2099-01-01T00:00:00Z,7\n"
    :late => "a,0,500\n"
  }
}

type Piece = List<Sent> where 1 <= it.size <= 8
type Pieces = List<Piece> where it.size <= 6

// The text of each piece. Their lines are numbered as one input.
fn texts_of(pieces: [Piece]) -> List<Text> {
  var texts = List<Text>(), earlier = 0
  for piece in pieces {
    texts.push(List.filled_by(piece.size, at => piece[at].line(earlier + at + 1)).join(""))
    earlier += piece.size
  }

  texts
}

test "--ack names just the refused lines, in order, before their acknowledgement" (
  pieces: Pieces,
  is_cut_short: Bool,
) with scenarios {
  var expected = List<Text>(), number = 0
  for piece in pieces {
    for sent in piece {
      number += 1
      if sent.is_refused { expected.push("refused line {number}") }
    }

    expected.push("saved through line {number}")
  }

  if is_cut_short {
    expected += ["refused line {number + 1}", "saved through line {number}"]
  }

  with_farm(() => {
    _ = output("ingest", "a,0,0\n")
    printed = stream(texts_of(pieces), if is_cut_short { "a,99,1" } else { "" })
    expect printed[..printed.size - 1] == expected
  })
}

test "whatever fails, a sender that goes by --ack discards no reading that isn't on disk"
    with scenarios {
  set_time_limit(120s)
  with_farm(() => {
    _ = output("ingest", "a,0,0\n")
    texts = texts_of(Sent.all.chunks(4).map(kinds => kinds + [:fresh]))
    lines = texts.join("").lines().map(line => "{line}\n")
    printed = simulate(() => stream(texts))
    power_loss()

    var named = Set<Int>(), discarded = List<Text>(), saved = 0
    for line in printed {
      if line.strip_prefix("refused line ")?.to_int() is some(number) { named.add(number) }
      through = line.strip_prefix("saved through line ")?.to_int() else continue
      for number in saved + 1..=through {
        if not named.has(number) { discarded.push(lines[number - 1]) }
      }

      saved = through
    }

    expect output_after_faults("verify", discarded.join("")).ends_with(" 0 not\n")
  })
}
