# Solar Farm Line Historian

A solar farm's inverters report their output every second, mostly along smooth curves. This program
stores those readings in little space, by keeping only the turning points that are needed to redraw
each curve as straight lines. No reading is further from its line than a tolerance that you choose.
From the lines, it gives the value at any time, the energy over a period with a bound on its error,
and the stretches spent above a limit.

## Getting started

Build it with `stet build -o historian`. Every command has the form `historian ARCHIVE COMMAND`,
where ARCHIVE is the folder that holds the data, and each has a `--help`.

First define your *signals*. A signal is one series of readings, such as an inverter's output in
watts. This also creates the archive.

```console
$ ./historian farm define inv-1 inv-2 --tolerance 5 --max-gap 20m
```

These signals' lines will pass within 5 watts of every reading. A silence of more than 20 minutes
counts as an *outage*, and is stored as a gap between lines. Next, store some readings with
`ingest`. Each has the form `signal,time,value`.

```console
$ cat > readings.csv <<END
inv-1,2026-06-21T10:00:00Z,1000
inv-1,2026-06-21T10:15:00Z,2003.5
inv-1,2026-06-21T10:30:00Z,3000
inv-1,2026-06-21T10:45:00Z,2000
inv-1,2026-06-21T12:00:00Z,800
inv-1,2026-06-21T12:15:00Z,800
END
$ ./historian farm ingest readings.csv
6 stored, 0 already held, 0 refused
$ ./historian farm points inv-1
time,value,note
2026-06-21T10:00:00Z,1000,
2026-06-21T10:30:00Z,3000,
2026-06-21T10:45:00Z,2000,
,,gap
2026-06-21T12:00:00Z,800,
2026-06-21T12:15:00Z,800,latest
```

The reading at 10:15 wasn't kept, since the line passes close enough to it. The last line is still
*open*: the point marked `latest` isn't kept yet, so answers since the point before it may still
move within the tolerance. Now ask some questions.

```console
$ ./historian farm value inv-1 2026-06-21T10:15:00Z 2026-06-21T11:00:00Z
time,value
2026-06-21T10:15:00Z,2000
2026-06-21T11:00:00Z,gap
$ ./historian farm energy inv-1 --from 2026-06-21T10:00:00Z --to 2026-06-21T13:00:00Z
signal,energy,error_bound,covered_seconds,missing_seconds
inv-1,1825,5,3600,7200
$ ./historian farm above inv-1 2500
from,to,seconds
2026-06-21T10:22:30.001Z,2026-06-21T10:37:29.999Z,899.998
$ ./historian farm verify readings.csv
6 within tolerance, 0 not
$ ./historian farm signals
signal,tolerance,max_gap_seconds,latest_time,latest_value
inv-1,5,1200,2026-06-21T12:15:00Z,800
inv-2,5,1200,,
```

- **`energy`** is in the signal's unit times hours, so this is 1825 watt-hours, give or take 5. The
  bound is the tolerance times the hours covered, plus rounding. Nothing is guessed for the missing
  time. With no signal named, it lists them all and their total.
- **`above`** gives each stretch from the first to the last millisecond at which the line is above
  the limit. To see where the readings were surely above it, add the tolerance to the limit.
- **`verify`** checks readings against the stored lines.

## Choosing a signal's settings

A signal has to be defined before its readings come, and its name may have only letters, digits and
`. _ - / :`. **Its two settings can never be changed,** so choose them with care.

Set `--tolerance` to at least twice the size of the noise, or most of the points that are kept will
be noise. With a tolerance of 0, a new reading that would have to be rounded to 6 decimal places is
refused, since its point would miss it. Give such a feed a tolerance of at least 0.000001.

Set `--max-gap`, which is 5s by default, to more than the usual time between readings. A slower feed
has no energy, since each reading is alone between outages. `ingest` warns as soon as it stores a
reading that leaves the one before it alone, once for each signal in a run. If that was a stray
reading in a real outage, there's nothing to do. Otherwise, stop the `ingest` and `define` a signal
with a longer `--max-gap`, under a new name or in a new archive. Send the readings so far to that
one, and then the live ones.

## Sending readings

`ingest` reads a file or standard input, and skips blank lines and the header `signal,time,value`.
When it refuses a line, it says why on standard error, and carries on.

A time is RFC 3339 or seconds since 1970, to the millisecond. A value may have any number of places
and an exponent, as in `1003.3000000000001` or `4.547473508864641e-13`. As it's written, it has to
be within a trillion of 0, and `NaN` and `inf` are refused. A point has the nearest millionth, with
an exact half going away from zero, and nothing is printed with more than 6 places. The tolerance,
the energy's bound and `verify` still go by the value as it was written. `--tolerance` and the limit
for `above` have at most 6 places.

**Send each signal's readings in order of time.** One that isn't its signal's newest never changes a
line. It counts as *already held* if the stored line is sure to stay within its tolerance, and
otherwise it's refused as *late*. So it's safe to send the same readings again.

A reading more than `--max-ahead` (5m by default) past the machine's clock is refused. One within
that limit is stored, and can still shut out its signal for that long, since the true readings
before its time are then late.

**To stream live readings,** pipe them into `ingest --ack`. It prints `refused line N` for each line
that it refuses, and a sender should keep those. Once all the other lines so far are on disk, it
*acknowledges* them by printing `saved through line N`. After a crash, send again from the last
acknowledgement or from anywhere earlier.

Only one process may write at a time, so `define`, for example, fails as busy while an `ingest`
runs. Any number may ask questions meanwhile.

## Reporting the yield

`report` gives each signal's energy and peak in every local `5m`, `10m`, `15m`, `30m`, `hour`, `day`
or `month`.

```console
$ ./historian farm report inv-1 --by day --zone Europe/Madrid --from 2026-06-20 --to 2026-06-21
signal,from,to,energy,error_bound,covered_seconds,missing_seconds,peak,final
inv-1,2026-06-20T00:00:00+02:00,2026-06-21T00:00:00+02:00,0,0,0,86400,,yes
inv-1,2026-06-21T00:00:00+02:00,2026-06-22T00:00:00+02:00,1825,5,3600,82800,3000,no
```

- **`--zone`** is an IANA name or an offset such as `-08:00`, and is UTC by default. The zones' rules
  are built in, so if a country changes its own, build the program again with a newer Stet. A day
  may have 23 or 25 hours. A repeated hour gives two periods, and a skipped one none.
- **`--from` and `--to`** take a time, or a local date, which is then included whole. They cut the
  first and last periods short, and there may be up to a million periods. For billing, give both,
  since the defaults are the archive's first and latest readings, which move.
- **Signals** may be chosen by prefix, as in `'east/*'`, which no other command allows. No name
  means all. With no name or several signals, a `(total)` row for each period follows. `--totals`
  prints only those.
- **The figures** are what `energy` prints for that period. `peak` is the greatest `value` in it,
  both ends included, and is empty if it's all a gap.
- **A row is `final`** once its signal has a kept point at or after its end, and no later reading
  changes it. A row may stay open until the signal's next turning point, often at sunrise, since a
  flat night is one line.
- **Giving up saved readings can reopen a final row,** as `recover` or restoring a backup does. So
  can a power failure that loses readings which a running `ingest` hadn't yet acknowledged. A
  `(total)` row can change even if it's final, when a signal that it would include is defined.

## Exit codes

| Code | Meaning |
|-|-|
| 0 | The command succeeded, though it may have printed a warning. |
| 1 | A line was refused, or failed to verify. |
| 2 | The request was bad, or there's no archive in that folder. |
| 3 | A file is damaged or can't be used, or the archive is busy. |
| 101 | The output couldn't be written, as when it goes to a full disk. |

There are two exceptions to 101. An acknowledgement that can't be written exits with 3, and other
output to a closed pipe, as with `| head`, exits with 141.

## How readings are stored

Lines are drawn by the swinging door method. A signal's *door* is the range of slopes that its open
line could have and still pass near all of its readings. Each reading narrows the door. When one
falls outside it, the line is *finished* at the reading before, and the next line starts there.

Readings first go to the *log*, which is the file `readings.log`. It starts with a *snapshot* of
every signal's settings, door and recent lines. After that come the raw readings since, in
*batches*. A batch is the readings that arrived together, and it's *synced*, or forced onto the
disk, before they're acknowledged. The log is replaced by a new snapshot when its batches reach
8 MiB, and when a run ends.

If 500,000 lines are finished by then, they're first *sealed*, which moves them out of the log into
a file that never changes: `000001.lines`, `000002.lines` and so on. The command `seal` does that at
once, however few they are. It leaves open lines open, so it changes no answer and makes no row
final.

```console
$ ./historian farm seal
$ ls -1 farm
000001.lines
readings.log
```

The log also records how much of itself has been synced, and a checksum of each sealed file. Of a
value with more than 6 places, it keeps the nearest millionth, and which side of that the value was
on. Builds from before such values can't read these batches, so let a run end normally, or run
`seal`, before you go back to one.

## Backing up and restoring

To back up a live archive, copy the log first and then the sealed files. Check that `energy`, with no
signal or period, exits with 0 on the copy, since that reads every line of every file. A tool that
settles on the log's size before it reads, as tar does, can miss a batch that has just been
acknowledged, and that copy counts as damaged. Run `recover` on it, and check it again.

To restore a backup, copy it into an empty folder.

## Speed

These times are from a small machine.

- `ingest` took 17 s and 44 MB for 72 million readings: 5,000 inverters for four hours, on smooth
  curves with a little noise. Their 1.9 GB of CSV became 7 MB, and the whole farm's energy took
  0.07 s.
- With 14 million readings from 5,000 inverters, a report of a month by day took 0.44 s, and its
  `energy` 0.40 s. With 9 million from 2,000, a year's daily totals took 0.32 s, against 0.24 s.
  Each signal's period costs a little even if it's empty: 100 signals in a million periods took 29 s
  and 257 MB.
- **If history was loaded one inverter after another, a report of one day reads all of that
  history,** since each sealed file then spans the whole of it. With a year of 5-minute readings
  from 5,000 inverters, that took 15 s, against 0.1 s when they were loaded in order of time.
- Old readings, for `verify` or sent again, should be in order of time for each signal, either way
  round. Shuffled ones can take milliseconds each. In that year that was loaded one inverter after
  another, checking the last day of all 5,000 took 4 s and 91 MB.

## When something goes wrong

### The log is damaged

A log is damaged if it has lost an acknowledged batch, or has a bad batch or snapshot. The other
commands then refuse it, and say that `readings.log is damaged`. Run `recover`, which none of them
ever does by itself. It keeps the snapshot and every batch before the first that's damaged or
missing, and gives up the rest, even though they were acknowledged. Had the example's last two
readings been lost, `./historian farm recover` would print this:

```text
recovered; readings after these were given up, so send them again:
signal,tolerance,max_gap_seconds,latest_time,latest_value
inv-1,5,1200,2026-06-21T10:45:00Z,2000
inv-2,5,1200,,
```

Send those readings again, from there or from anywhere earlier, **before any live ones,** which
would make them late. The damaged log is kept as `readings.log.damaged-1`, or the next free number.
If `recover` is interrupted, run it again. If it then prints `nothing to recover`, it had finished,
and `signals` prints the same list.

**A damaged snapshot still needs a backup.** `recover` then changes nothing, and exits with 3. A run
that ends normally leaves a log with only a snapshot.

### The log is missing or was moved

If the log is moved, replaced or removed during an `ingest`, that acknowledges nothing more, names
the log and exits with 3. Put the log back, and send again from the last acknowledgement. Moving the
whole folder does no harm.

A log that's lost needs a backup. If there are sealed files, every command says that the log is
missing, and exits with 3. A missing log with nothing sealed looks like no archive, so commands exit
with 2, even `recover`, and `define` starts a new archive.

### The log is older than the sealed files

Every command, including `recover`, refuses a log that's two or more files behind the sealed files
beside it, and exits with 3. That can also happen to a slow backup. Restore a newer log, or move
away the files that the message names.

If the log is just one file behind, every command warns once that the log doesn't name that file,
and carries on without it. The log may be an old one, and the answers then leave out all that came
after it. A crash during a seal causes the warning too, though nothing is lost. So can a question
that's asked during a seal, and then it's gone when you ask again. To end it otherwise, stop any
`ingest`, and put the newer log back if you have it. If you don't, take these steps:

1. See in `signals` where each signal ends, and send any later readings again, before any live ones.
2. Run `seal`. It renames the file, as `000002.lines.unused-1`, and nothing reads that again.
3. If there were no finished lines to seal, the file is still there, so move it out of the folder.

### A sealed file is damaged, missing or unreadable

Restore it from a backup, since `recover` doesn't check, mend or change sealed files. Until then,
`verify` and the questions stop when they need that file. If an old reading needs it, `ingest`
refuses just that line, names the file, and exits with 3 at the end.

## What's proved

These rules are proved in exact arithmetic, of readings with all of their digits. They start once a
line of input has been read and has passed `--max-ahead`. Reading it, finding its signal by name and
that check of its time are only tested. The rules about whole runs are in src/guarantees.stet.

**The lines**
- A reading is stored if it's its signal's newest, unless rounding would take it outside the
  tolerance, which only happens if that's 0. It goes to that signal, and changes no other.
- Every reading that's stored, or counts as already held, lies within the tolerance of one of its
  signal's lines, and stays so.
- No line crosses an outage, and there's no gap where there was no outage.
- The lines are in order and don't overlap, and every kept point is one of the readings, rounded to
  the nearest millionth, with an exact half going away from zero.

**A kill and restart**
- Whenever `ingest` acknowledges readings, it has written and synced a log that replays to exactly
  the state in memory, and has since seen that `readings.log` is a file that it has open. That
  this is the one that it wrote is only tested. The lines that it refused are named first, though
  what's printed for them is only tested.
- If a crash cuts the next batch short, that log still gives the same state, or is reported as
  damaged. It never gives another state. That it opens, and isn't reported, is only tested.
- Sending the readings again, from where the log ends or from anywhere earlier, gives the same kept
  points as an uninterrupted run, no matter when lines are sealed. The exception is a reading that
  `--max-ahead` refused, which may be stored when it's sent again later.
- A line leaves memory only after it's saved in a sealed file, which reads back if it's unchanged.
- Only the log is ever written over, and no file is removed. A command opens the archive's folder
  once, and writes only there.
- The log records how much of it has been synced. While that record is intact, damage to that part
  is never taken for an unfinished write and dropped. After a power failure, the record may leave
  out the last batch that was acknowledged.

**Recovery**
- No other command salvages a damaged log, and `recover` only writes if the log was refused.
- When `recover` goes ahead, it keeps exactly the snapshot and the batches before the first that's
  cut short, missing or fails its checksum. Sending the readings again then goes as it does after a
  kill. This isn't proved for logs in the first format, which had no record of what was synced.
- The damaged log is saved under another name, and synced, before it's replaced.

The last two groups say what bytes are written, when they're synced, and what those bytes give when
they're read. It's only tested that a restart finds those files and carries on from them. Nothing is
proved of what a disk does in a crash, or of files that another program writes to during a run.

**The answers**
- A value, though it's rounded, is within the tolerance of the reading that was stored for its time.
  It may be up to half a millionth further from one of more than 6 places that was never stored, but
  counted as already held.
- `verify`'s comparison of a reading with a line is exact.
- The stored readings' energy is within the bound, and the covered and missing times are exact. That
  energy is the area under straight lines through those readings, with outages left out.
- A signal's bound is at most its tolerance plus a millionth, times the hours covered, plus two
  millionths. When signals are added up, the total's bound holds too.
- The stretches have exactly the milliseconds of the period at which the lines are above the limit.
  They're in order, and none could be joined to the next.

**A report**
- The periods run from its start to its end with no hole and no overlap, whatever the clocks do, and
  none has zero length. Where they're cut is only tested.
- A signal's row adds up just the lines that `energy` would. The stored readings' energy is within
  its bound, and the covered and missing times are exact.
- The peak is the greatest value at any millisecond of the period. It's empty only if the whole
  period is a gap.
- Once a signal has a kept point at or after a period's end, it always has, and no later reading
  changes that period's energy, bound, times or peak. This doesn't cover a `(total)` row, which can
  change when a signal is defined, even if it says that it's final.

The rules for answers and reports hold once the right lines have been found. It's only tested that
a command finds them, uses the right period, tolerance and limit, adds each signal to a total once,
and prints the result correctly, including `final`.

## What's only tested

**Storing readings**
- `define` gives a new signal the tolerance and `--max-gap` that were asked for.
- `ingest` reads its input correctly, applies `--max-ahead`, and prints the right counts and line
  numbers. Each line that isn't stored or held counts as refused.
- No point is kept before it has to be, as compared with a slow, plain model of the method. For a
  value with more than 6 places, the model asks the line to be near the millionths on both sides.
- A stored reading that's sent again counts as already held. It's proved to change nothing.
- `ingest` warns of a reading that's left alone.
- Checking old readings takes little time and memory.

**Answering questions**
- A command finds a signal's lines among the files, and prints its answers in the right units.
  Generated runs with kills, resends and seals compare those with the model's.
- A report's periods start where they should, as compared with a model that watches the clock, and
  with Python's time zones. Its dates, its limit on periods, its choice of signals and its `(total)`
  rows are tested too.

**The files**
- The files survive a real crash. A simulation tries kills, power failures and a failing disk at
  each file operation, and test/farm.py kills the real program.
- Commands can run at the same time, and archives in each saved format can be read.
- Damage is reported, including a file or a batch from another place or another archive. That rests
  on 32-bit checksums, which are checked on every read. NOTES.md has the exceptions.
- A lost sealed file costs only the readings that need it, and refusing those is quick.
- A log that's missing, moved during a run, or older than the sealed files is reported, and a sealed
  file that it doesn't name gets a warning.
- `recover` goes ahead when it should and prints the right list, and a second run finishes an
  interrupted one. It's tried on logs that are cut or changed at each byte.

## Working on the program

`stet prove --thorough` checks the proofs, and `stet test --thorough --scripts` runs the tests. A
module's own tests are beside it in src/. Those that run whole commands on a simulated machine are
in src/scenes/, with a file for each subject, and in src/main.tests. The scripts in test/ try the
built program. NOTES.md has the rules that must always hold, and the finer points of its behavior.
