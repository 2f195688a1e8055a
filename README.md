# Solar Farm Line Historian

A sensor archive that keeps only the turning points needed to redraw each signal within its
tolerance, and answers questions about values, energy and limits from those lines.

## Running it

Build it with `stet build -o historian`. Every command is `historian ARCHIVE COMMAND`, where
ARCHIVE is a folder, and each has a `--help`.

```console
$ ./historian farm define inv-1 inv-2 --tolerance 5 --max-gap 20m
$ cat > readings.csv <<END
inv-1,2026-06-21T10:00:00Z,1000
inv-1,2026-06-21T10:15:00Z,2003.5
inv-1,2026-06-21T10:30:00Z,3000
inv-1,2026-06-21T10:45:00Z,2000
inv-1,2026-06-21T12:00:00Z,800
inv-1,2026-06-21T12:15:00Z,800
END
$ ./historian farm ingest readings.csv
6 stored, 0 already held, 0 refused
$ ./historian farm seal
$ ./historian farm points inv-1
time,value,note
2026-06-21T10:00:00Z,1000,
2026-06-21T10:30:00Z,3000,
2026-06-21T10:45:00Z,2000,
,,gap
2026-06-21T12:00:00Z,800,
2026-06-21T12:15:00Z,800,latest
$ ./historian farm value inv-1 2026-06-21T10:15:00Z 2026-06-21T11:00:00Z
time,value
2026-06-21T10:15:00Z,2000
2026-06-21T11:00:00Z,gap
$ ./historian farm energy inv-1 --from 2026-06-21T10:00:00Z --to 2026-06-21T13:00:00Z
signal,energy,error_bound,covered_seconds,missing_seconds
inv-1,1825,5,3600,7200
$ ./historian farm above inv-1 2500
from,to,seconds
2026-06-21T10:22:30.001Z,2026-06-21T10:37:29.999Z,899.998
$ ./historian farm verify readings.csv
6 within tolerance, 0 not
$ ./historian farm signals
signal,tolerance,max_gap_seconds,latest_time,latest_value
inv-1,5,1200,2026-06-21T12:15:00Z,800
inv-2,5,1200,,
```

- **Readings** are lines of `signal,time,value`, from a file or standard input. A time is RFC 3339 or
  seconds since 1970, to the millisecond.
- **A reading's value** may have any number of places and an exponent, as in `1003.3000000000001` or
  `4.547473508864641e-13`. As it's written, it has to be within a trillion of 0, and `NaN` and `inf`
  are refused. A point has the nearest millionth, with an exact half going away from zero, and
  nothing is printed with more than 6 places. The tolerance, the energy's bound and `verify` still
  go by the value as it was written. `--tolerance` and the limit for `above` have at most 6 places.
- **With a tolerance of 0,** a new reading that would have to be rounded is refused, since its point
  would miss it. Give such a feed a tolerance of at least 0.000001.
- **A silence longer than `--max-gap`** (5s by default) is an outage. Set the tolerance to at least
  twice the size of the noise, or most of the points that are kept will be noise.
- **A feed that's slower than its `--max-gap` has no energy,** since each reading is alone between
  outages. `ingest` warns as soon as it stores a reading that leaves the one before it alone, once
  for each signal in a run. If that was a stray reading in a real outage, there's nothing to do.
  Otherwise, since the setting can't be changed, stop the `ingest` and `define` a signal with a
  longer `--max-gap`, under a new name or in a new archive. Send the readings so far to that one,
  and then the live ones.
- **A reading more than `--max-ahead`** (5m by default) past the machine's clock is refused. One
  within that limit is stored, and can still shut out its signal for that long, since the true
  readings before its time are then late.
- **Energy** is in the signal's unit times hours, so watts give watt-hours. The bound is the
  tolerance times the hours covered, plus rounding. Nothing is guessed for the missing time. With
  no signal named, it lists them all and their total.
- **A stretch** runs from the first to the last millisecond at which the line is above the limit. For
  where the readings were surely above it, add the tolerance to the limit.
- **To stream,** pipe into `ingest --ack`. It prints `refused line N` for each line that it refuses,
  and then `saved through line N` once all the other lines so far are on disk. A sender should keep
  the lines that were refused, and standard error says why they were. After a crash, send again from
  the last acknowledgement or from anywhere earlier. Only one process may write at a time, but any
  number may ask questions meanwhile.
- **If `readings.log` is moved, replaced or removed** during an `ingest`, that acknowledges nothing
  more, names the log and exits with 3. Put the log back, and send again from the last
  acknowledgement. Moving the whole folder does no harm.
- **Old readings,** for `verify` or sent again, should be in order of time for each signal, either
  way round. Shuffled ones can take milliseconds each. If one needs a sealed file that's damaged,
  missing or unreadable, `ingest` refuses just that line, names the file, and exits with 3 at the
  end. `verify` and the questions stop at such a file.
- **Exit codes:** 1 if a line was refused or failed to verify, 2 for a bad request, and 3 if a file
  is damaged or can't be used, or the archive is busy.

On a small machine, `ingest` took 17 s and 44 MB for 72 million readings: 5,000 inverters for four
hours, on smooth curves with a little noise. Their 1.9 GB of CSV became 7 MB, and the whole farm's
energy took 0.07 s. With a year of 5-minute readings that was loaded one inverter after another,
checking the last day of all 5,000 took 4 s and 91 MB.

## Reporting the yield

`report` gives each signal's energy and peak in every local `5m`, `10m`, `15m`, `30m`, `hour`, `day`
or `month`.

```console
$ ./historian farm report inv-1 --by day --zone Europe/Madrid --from 2026-06-20 --to 2026-06-21
signal,from,to,energy,error_bound,covered_seconds,missing_seconds,peak,final
inv-1,2026-06-20T00:00:00+02:00,2026-06-21T00:00:00+02:00,0,0,0,86400,,yes
inv-1,2026-06-21T00:00:00+02:00,2026-06-22T00:00:00+02:00,1825,5,3600,82800,3000,no
```

- **`--zone`** is an IANA name or an offset such as `-08:00`, and is UTC by default. The zones' rules
  are built in, so if a country changes its own, build the program again with a newer Stet. A day
  may have 23 or 25 hours. A repeated hour gives two periods, and a skipped one none.
- **`--from` and `--to`** take a time, or a local date, which is then included whole. They cut the
  first and last periods short, and there may be up to a million periods. For billing, give both,
  since the defaults are the archive's first and latest readings, which move.
- **Signals** may be chosen by prefix, as in `'east/*'`, and no name means all. With no name or
  several signals, a `(total)` row for each period follows. `--totals` prints only those.
- **The figures** are what `energy` prints for that period. `peak` is the greatest `value` in it,
  both ends included, and is empty if it's all a gap.
- **A row is `final`** once its signal has a kept point at or after its end. Nothing that's ingested
  or sealed later changes it. A row may stay open until the signal's next turning point, often at
  sunrise, since a flat night is one line. `seal` doesn't close it. **Giving up saved readings can
  reopen one,** as `recover` or restoring a backup does. So can a power failure that loses readings
  which a running `ingest` hadn't yet acknowledged. A `(total)` row can change even if it's final,
  when a signal that it would include is defined.

With 14 million readings from 5,000 inverters, a month by day took 0.44 s, and its `energy` 0.40 s.
With 9 million from 2,000, a year's daily totals took 0.32 s, against 0.24 s. Each signal's period
costs a little even if it's empty: 100 signals in a million periods took 29 s and 257 MB.

## The files

`readings.log` has a snapshot, with every signal's door and its unsealed lines, and then the raw
readings since. It's replaced by a new snapshot when those reach 8 MiB, and when a run ends. If
500,000 lines are finished by then, they're first sealed into `000001.lines`, `000002.lines` and so
on, which never change. The log also records how much of itself has been synced, and a fingerprint
of each sealed file. Of a value with more than 6 places, it keeps the nearest millionth, and which
side of that the value was on. Builds from before such values can't read these batches, so let a
run end normally, or run `seal`, before you go back to one.

To back up a live archive, copy the log first and then the sealed files. Check that `energy`, with no
signal or period, exits with 0 on the copy, since that reads every line of every file. A tool that
settles on the log's size before it reads, as tar does, can miss a batch that has just been
acknowledged, and that copy counts as damaged. Run `recover` on it, and check it again.

To restore one, use an empty folder. Every command refuses a log that's two or more files behind the
sealed files beside it, and says which to move away. That can also happen to a slow backup.

**If the log doesn't name the next sealed file,** every command warns once, names the file, and
carries on without it. The log may be an old one, and the answers then leave out all that came after
it. A crash during a seal causes the warning too, though nothing is lost. So can a question that's
asked during a seal, and then it's gone when you ask again. To end it otherwise, stop any `ingest`,
and put the newer log back if you have it. If you don't:

1. See in `signals` where each signal ends, and send any later readings again, before any live ones.
2. Run `seal`. It renames the file, as `000002.lines.unused-1`, and nothing reads that again.
3. If there were no finished lines to seal, the file is still there, so move it out of the folder.

## Recovering a damaged log

If the other commands say that `readings.log is damaged`, run `historian ARCHIVE recover`. None of
them ever does so by itself. It helps when the log has lost its end or has a bad batch, as in a copy
that tar made of a busy archive. It keeps the snapshot and every batch before the first that's
damaged or missing, and gives up the rest, even though they were acknowledged.

```console
$ ./historian farm recover
recovered; readings after these were given up, so send them again:
signal,tolerance,max_gap_seconds,latest_time,latest_value
inv-1,5,1200,2026-06-21T10:45:00Z,2000
inv-2,5,1200,,
```

Send those readings again, from there or from anywhere earlier, **before any live ones,** which
would make them late. The damaged log is kept as `readings.log.damaged-1`, or the next free number,
and no sealed file is changed. If `recover` is interrupted, run it again. If it then prints `nothing
to recover`, it had finished, and `signals` prints the same list.

**A damaged snapshot still needs a backup,** and so does a log that's missing or too old for the
sealed files. `recover` then changes nothing, and exits with 3. A run that ends normally leaves a
log with only a snapshot. Nor does `recover` check or mend the sealed files.

## What's proved

These rules are proved in exact arithmetic, of readings with all of their digits. They start once a
line of input has been read and has passed `--max-ahead`. Reading it, finding its signal by name and
that check of its time are only tested. The rules about whole runs are in src/guarantees.stet.

**The lines**
- A reading is stored if it's its signal's newest, unless rounding would take it outside the
  tolerance, which only happens if that's 0. It goes to that signal, and changes no other.
- Every reading that's stored, or counts as already held, lies within the tolerance of one of its
  signal's lines, and stays so.
- No line crosses an outage, and there's no gap where there was no outage.
- The lines are in order and don't overlap, and every kept point is one of the readings, rounded to
  the nearest millionth, with an exact half going away from zero.

**A kill and restart**
- Whenever `ingest` acknowledges readings, it has written and synced a log that replays to exactly
  the state in memory, and has since seen that `readings.log` is a file that it has open. That
  this is the one that it wrote is only tested. The lines that it refused are named first, though
  what's printed for them is only tested.
- If a crash cuts the next batch short, that log still gives the same state, or is reported as
  damaged. It never gives another state. That it opens, and isn't reported, is only tested.
- Sending the readings again, from where the log ends or from anywhere earlier, gives the same kept
  points as an uninterrupted run, no matter when lines are sealed. The exception is a reading that
  `--max-ahead` refused, which may be stored when it's sent again later.
- A line leaves memory only after it's saved in a sealed file, which reads back if it's unchanged.
- Only the log is ever written over, and no file is removed. A command opens the archive's folder
  once, and writes only there.
- The log records how much of it has been synced. While that record is intact, damage to that part
  is never taken for an unfinished write and dropped. After a power failure, the record may leave
  out the last batch that was acknowledged.

**Recovery**
- No other command salvages a damaged log, and `recover` only writes if the log was refused.
- When `recover` goes ahead, it keeps exactly the snapshot and the batches before the first that's
  cut short, missing or fails its checksum. Sending the readings again then goes as it does after a
  kill. This isn't proved for logs in the first format, which had no record of what was synced.
- The damaged log is saved under another name, and synced, before it's replaced.

The last two groups say what bytes are written, when they're synced, and what those bytes give when
they're read. It's only tested that a restart finds those files and carries on from them. Nothing is
proved of what a disk does in a crash, or of files that another program writes to during a run.

**The answers**
- A value, though it's rounded, is within the tolerance of the reading that was stored for its time.
  It may be up to half a millionth further from one of more than 6 places that was never stored, but
  counted as already held.
- `verify`'s comparison of a reading with a line is exact.
- The stored readings' energy is within the bound, and the covered and missing times are exact. That
  energy is the area under straight lines through those readings, with outages left out.
- A signal's bound is at most its tolerance plus a millionth, times the hours covered, plus two
  millionths. When signals are added up, the total's bound holds too.
- The stretches have exactly the milliseconds of the period at which the lines are above the limit.
  They're in order, and none could be joined to the next.

**A report**
- The periods run from its start to its end with no hole and no overlap, whatever the clocks do, and
  none has zero length. Where they're cut is only tested.
- A signal's row adds up just the lines that `energy` would. The stored readings' energy is within
  its bound, and the covered and missing times are exact.
- The peak is the greatest value at any millisecond of the period. It's empty only if the whole
  period is a gap.
- Once a signal has a kept point at or after a period's end, it always has, and no later reading
  changes that period's energy, bound, times or peak. This doesn't cover a `(total)` row, which can
  change when a signal is defined, even if it says that it's final.

The rules for answers and reports hold once the right lines have been found. It's only tested that
a command finds them, uses the right period, tolerance and limit, adds each signal to a total once,
and prints the result correctly, including `final`.

## What's only tested

- That the files survive a real crash. A simulation tries kills, power failures and a failing disk
  at each file operation, and test/farm.py kills the real program.
- That commands can run at the same time, and that archives in each saved format can be read.
- That no point is kept before it has to be, against a plain model. For a value with more than 6
  places, that asks the line to be near the millionths on both sides of it.
- That `define` gives a new signal the tolerance and `--max-gap` that were asked for.
- That a stored reading which is sent again counts as already held. It's proved to change nothing.
- Reading the input, `--max-ahead`, and the counts and line numbers that `ingest` prints, including
  that each line which isn't stored or held counts as refused.
- That `ingest` warns of a reading that's left alone.
- That a lost sealed file costs only the readings that need it, and that refusing those is quick.
- The time and the memory that it takes to check old readings.
- That `recover` goes ahead when it should, what it prints, and that a second run finishes an
  interrupted one. It's tried on logs that are cut or changed at each byte.
- Finding a signal's lines among the files, and printing the answers in the right units. Generated
  runs with kills, resends and seals compare those with the model's.
- Where a report's periods start, against a model that watches the clock and against Python's time
  zones. Also its dates, its limit on periods, its choice of signals and its `(total)` rows.
- That damage is reported, including a file or a batch from another place or another archive. That
  rests on 32-bit checksums, which are checked on every read. NOTES.md has the exceptions.
- That a log which is missing, moved during a run, or older than the sealed files, is reported, and
  that a sealed file which it doesn't name gets a warning.
