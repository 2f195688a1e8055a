# Reviews

## 2027-01-07, of 0ea8a2f

**No bug found.** All of this was tried on the built program.

- 5,200 random archives, against Python's exact fractions: `points`, `value`, `energy`, `above`,
  `report` and `verify`, with values of up to 46 places, values at a trillion, tolerances from 0 to
  a trillion, and silences at the edge of `--max-gap`. Each was killed, resent and sealed at random,
  and kept the same points as an uninterrupted run. About 30% were begun by the build from before
  long values.
- 3 million readings through 42 kills, while reports ran. No report failed, and no final row changed.
- A log and a sealed file, each cut, changed and zeroed at every byte. Each gave the right energy or
  was reported. Wherever `recover` went ahead, sending the readings again gave the right energy.
- During an `ingest`: a write that fails, an input file that's still growing, and a log that's
  emptied, replaced, renamed or deleted with its folder. Also links, an archive inside another, two
  writers, and the program's own files and output as its input.
- About 90 odd spellings of values and times, CR LF, a byte order mark and a repeated header.
- Every time zone by hour, day and month, against Python's. 22 names differed, in their offsets.
  Python's rules here are older (2025b, against 2026f), which I took to be the reason.

### For the owner to decide

Each of these was seen, and could hurt a user. README.md or NOTES.md already names all but 3 and 8.

1. **Should a log that's one sealed file behind give a warning?** Ingest `inv,1,0`, and copy the log.
   Ingest `inv,2,100`, `inv,3,0` and `inv,4,100`, `seal`, and put the copy back. `energy` falls from
   0.041666 to 0, exits with 0 and says nothing, though 000001.lines is there with the lines.
   `recover` has nothing to recover. Only the next seal mentions the file.
2. **Should a `(total)` row say it's final, when it can still change?** With only `a` defined, ingest
   `a,0,3600`, `a,5,3600` and `a,400,0`. `report --by 5m --from 0 --to 300 --totals` gives 5 and
   `yes`. Define `b` and ingest the same for it, and that row gives 10 and `yes`. Someone may have
   billed by the first. NOTES.md allows it.
3. **Should `ingest` notice that its log has been moved aside?** While `ingest --ack` runs, do
   `mv farm/readings.log old; cp old farm/readings.log`, or restore the log with `cp --backup`.
   Later readings are acknowledged, but go to the moved file. Questions leave them out and exit with
   0, and if the run is killed before it next replaces the log, the archive never gets them. I didn't
   count this against rule 4, since they're still in the moved file, and README.md says to restore
   into an empty folder. If the log is deleted or replaced outright, `ingest` does stop, with 3.
4. **Should a tolerance of 0 refuse `1003.3000000000001`?** It does, and says why, though the ticket
   makes no such exception. This is the open question in NOTES.md.
5. **Are shuffled readings worth making quick?** For one noisy signal with 1.5 million readings,
   `verify` took 0.2 s on all of them in order, and 30 s on 10,000 of them shuffled. At that rate, an
   unsorted export of them all would take 75 minutes.
6. **Should questions warn of a dropped batch?** With the last batch's mark undone and its last byte
   cut off, `signals` left out an acknowledged reading, and exited with 0 in silence. The next
   command that wrote did say so. NOTES.md accepts this loss, which needs a power failure and damage.
7. **Should an older build know a newer log from a damaged one?** On a log that this build left when
   it was killed, the build at fcd84b6 says `readings.log is damaged`. Its `recover` then gives up
   acknowledged readings that this build can read. It does keep a copy of the log.
8. **Should output to a full disk exit with 3?** `historian farm signals > /dev/full` says that it
   couldn't write, and exits with 101, which README.md doesn't list.
9. **Is five minutes still right for `--max-ahead`?** A reading 290 s ahead of the clock was stored,
   and the true one after it was refused as late, and can never be stored.
