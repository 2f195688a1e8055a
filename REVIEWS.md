# Reviews

## 2027-01-07, of 0ea8a2f

**No bug found.** All of this was tried on the built program.

- 5,200 random archives, against Python's exact fractions: `points`, `value`, `energy`, `above`,
  `report` and `verify`, with values of up to 46 places, values at a trillion, tolerances from 0 to
  a trillion, and silences at the edge of `--max-gap`. Each was killed, resent and sealed at random,
  and kept the same points as an uninterrupted run. About 30% were begun by the build from before
  long values.
- 3 million readings through 42 kills, while reports ran. No report failed, and no final row changed.
- A log and a sealed file, each cut, changed and zeroed at every byte. Each gave the right energy or
  was reported. Wherever `recover` went ahead, sending the readings again gave the right energy.
- During an `ingest`: a write that fails, an input file that's still growing, and a log that's
  emptied, replaced, renamed or deleted with its folder. Also links, an archive inside another, two
  writers, and the program's own files and output as its input.
- About 90 odd spellings of values and times, CR LF, a byte order mark and a repeated header.
- Every time zone by hour, day and month, against Python's. 22 names differed, in their offsets.
  Python's rules here are older (2025b, against 2026f), which I took to be the reason.

### For the owner to decide

Each of these was seen, and could hurt a user. README.md or NOTES.md already names all but 3 and 8.

1. **Should a log that's one sealed file behind give a warning?** Ingest `inv,1,0`, and copy the log.
   Ingest `inv,2,100`, `inv,3,0` and `inv,4,100`, `seal`, and put the copy back. `energy` falls from
   0.041666 to 0, exits with 0 and says nothing, though 000001.lines is there with the lines.
   `recover` has nothing to recover. Only the next seal mentions the file.
2. **Should a `(total)` row say it's final, when it can still change?** With only `a` defined, ingest
   `a,0,3600`, `a,5,3600` and `a,400,0`. `report --by 5m --from 0 --to 300 --totals` gives 5 and
   `yes`. Define `b` and ingest the same for it, and that row gives 10 and `yes`. Someone may have
   billed by the first. NOTES.md allows it.
3. **Should `ingest` notice that its log has been moved aside?** While `ingest --ack` runs, do
   `mv farm/readings.log old; cp old farm/readings.log`, or restore the log with `cp --backup`.
   Later readings are acknowledged, but go to the moved file. Questions leave them out and exit with
   0, and if the run is killed before it next replaces the log, the archive never gets them. I didn't
   count this against rule 4, since they're still in the moved file, and README.md says to restore
   into an empty folder. If the log is deleted or replaced outright, `ingest` does stop, with 3.
4. **Should a tolerance of 0 refuse `1003.3000000000001`?** It does, and says why, though the ticket
   makes no such exception. This is the open question in NOTES.md.
5. **Are shuffled readings worth making quick?** For one noisy signal with 1.5 million readings,
   `verify` took 0.2 s on all of them in order, and 30 s on 10,000 of them shuffled. At that rate, an
   unsorted export of them all would take 75 minutes.
6. **Should questions warn of a dropped batch?** With the last batch's mark undone and its last byte
   cut off, `signals` left out an acknowledged reading, and exited with 0 in silence. The next
   command that wrote did say so. NOTES.md accepts this loss, which needs a power failure and damage.
7. **Should an older build know a newer log from a damaged one?** On a log that this build left when
   it was killed, the build at fcd84b6 says `readings.log is damaged`. Its `recover` then gives up
   acknowledged readings that this build can read. It does keep a copy of the log.
8. **Should output to a full disk exit with 3?** `historian farm signals > /dev/full` says that it
   couldn't write, and exits with 101, which README.md doesn't list.
9. **Is five minutes still right for `--max-ahead`?** A reading 290 s ahead of the clock was stored,
   and the true one after it was refused as late, and can never be stored.

## 2027-01-07, a second review, of c90e919

**Two bugs, both in what it costs to check old readings.** I saw no wrong answer and no lost data.

### Bugs

1. **Sending one reading per inverter again takes 9.7 GB, if their history was loaded one inverter
   after another.** This loads a year of 5-minute readings, as from each inverter's own export, in
   about 3 minutes and 52 MB. The live feed then starts with one old reading of each, and a new one.

   ```sh
   historian m define $(seq -f inv%g 5000) --tolerance 5 --max-gap 5m
   awk 'BEGIN { for (i = 1; i <= 5000; i++) for (k = 0; k < 365 * 288; k++)
     printf "inv%d,%d,%d\n", i, 1735689600 + 300 * k, (k % 288 >= 144) * (k % 2) * 100 }' |
     historian m ingest
   (seq -f inv%g,1767222000,0 5000; echo inv1,1767225600,0) > again.csv
   (ulimit -d 4000000; historian m ingest --ack again.csv)
   ```

   - **The right answer** is `1 stored, 5000 already held, 0 refused`, in the memory of a small
     machine. The input is 104 KB, and README.md says to send again "from anywhere earlier". If the
     same year is loaded in order of time, checking these lines takes 0.04 s and 17 MB.
   - **The program** printed `stopped: Memory` and exited with 102. It acknowledged nothing, and
     didn't store the new reading. The `ulimit` stands in for a machine with 4 GB. Without it, the
     answer was right, after 15 s and 9.7 GB, which is five times the archive's size. `verify` took
     9.7 GB too.

2. **Readings that come newest first take minutes, if their signals stayed flat through many
   seals.** Here 1,000 inverters report their output and their power cap every hour for a year. The
   caps change once, and the archive is sealed each day.

   ```sh
   historian farm define $(seq -f inv%g 1000) $(seq -f cap%g 1000) --tolerance 5 --max-gap 1h
   for d in $(seq 0 364); do
     awk -v d=$d 'BEGIN { for (h = 0; h < 24; h++) for (i = 1; i <= 1000; i++) {
       t = 1735689600 + (24 * d + h) * 3600
       printf "inv%d,%d,%d\n", i, t, (h > 6 && h < 18) * 100 * (h - 6) * (18 - h)
       printf "cap%d,%d,%d\n", i, t, (d < 360 ? 5000 : 4000) } }' |
       tee -a year.csv | historian farm ingest
     historian farm seal
   done
   tac year.csv > reversed.csv
   historian farm verify reversed.csv
   ```

   - **The right answer** takes about as long as for year.csv, which is 7 s, since README.md says
     that old readings may be in order "either way round". The `inv` half alone, reversed, takes 3 s.
   - **The program** gave the right counts after 323 s. `ingest` took 318 s, against 6 s.

### What else I tried

All of this was on the built program, and went as it should.

- A million generated and mangled times and values, against an exact parser in Python, each then
  resent and verified. None was read as a wrong number. Also a value of 100 million digits.
- Every zone by day, from 1970 to 2044 and around 2100, 2400 and 9999, and dates as `--from` and
  `--to` on 4,300 days when the clocks change. 20 names differed from Python's older rules: 13 only
  from September 2026 on, and 7 only before 1993. That fits the last review's guess.
- Input from a named pipe, a terminal, a non-blocking pipe a byte at a time, and a socket that's
  reset in mid-line. Closed standard streams, a line of 1 GB, and senders and readers that stall for
  over 5 minutes.
- SIGTERM, SIGINT and SIGHUP in mid-line, 150 kills of a run that seals at every batch, 150 races of
  eight `define`s for a new archive, and 66 live backups by README.md's steps.
- Odd paths and options, names such as `help` and `-x`, negative limits, a hard-linked copy of an
  archive, and 200,000 signals.

### For the owner to decide

These follow on from the nine above. Each was seen.

10. **Should `ingest` warn when every reading follows an outage?** Define a signal without
    `--max-gap`, and send it 1000 once a minute for an hour. All 61 are stored, with exit 0, and the
    energy is 0, with 3600 s missing. That's by the rules, but `max-gap` can never be corrected.
11. **Should one day's report have to read the whole year?** On the archive of bug 1, `report` for
    one day took 15 s, against 0.1 s if the same readings were loaded in order of time.
12. **Should a reading from a clock that was never set be refused?** `a,0,0` is stored if it's the
    signal's first. The whole archive's default `--from` is then 1970 for good, so `energy` counts
    56 years as missing, and `report --by 15m` is refused unless it's given a `--from`.
13. **Should a sealed file get the log's permissions?** After `chmod 600 farm/readings.log`, `seal`
    kept that mode for the log, but put its lines in a file that anyone may read.
14. **Should `recover` exit with 3 if the log is missing and nothing was ever sealed?** README.md
    says 3 for a missing log. It exits with 2, and says to define a signal, not to restore a backup.
    It can't tell that folder from a new one.
