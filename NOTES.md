# Notes

## Open questions
None.

## Rules that must always hold
In these, a reading is its value as it was written, with all of its digits.

1. Every reading that was accepted lies within its signal's tolerance of the stored line, exactly.
2. No line crosses an outage, and there's no gap where there was no outage.
3. After a kill and restart, or after `recover`, sending the readings again gives the same kept
   points as an uninterrupted run.
   - The exception is a reading that `--max-ahead` refused, which may be stored when it's sent later.
4. Every reading that an acknowledgement covers was named as refused before it, or is already safe on
   disk in the log that a restart would read. It's then never lost, even if the power fails.
   - There's one exception, which rules 7 and 9 share. The last batch gets no second sync, so a power
     failure may lose the log's mark that it was synced. If that batch is damaged too, it looks like
     a write that never finished, and so does any lost end of a log from before there were marks.
     It's dropped, and the next command that writes says so if part of it is left.
5. The energy of the original readings is within the error bound, in every row of `energy` and of
   `report`.
6. The stretches above a limit are exactly the times when the stored line is above it.
7. A damaged file is reported, and never turned into a wrong answer. A sealed file that isn't the one
   that the log names, as after a mixed-up restore, counts as damaged.
   - Files that were sealed before the log kept their checksums are only known by their numbers, so
     two of those with the same number can't be told apart.
8. A sealed file is never written over or removed, and a command writes to only one archive.
9. Only `recover` gives up saved readings, and never one from before the damage.
10. A report's periods run from `--from` to `--to` with no hole and no overlap, whatever the clocks
    do, and none has zero length.
11. A signal's row that's marked final never changes, whatever is ingested or sealed later.

## Other rules
These are the ones that SPEC.md and README.md don't give.

### Input
- A time, a tolerance or a limit with too many places is refused, and never rounded.
- The test for already held goes by the value as it was written.
- A leap second counts as the second after it, so a reading at that next second is late.
- A last line with no newline is refused, since a sender that died may have cut its number short.
  `--ack` names it, and no acknowledgement covers it.
- Only a silence makes an outage. An inverter can't report one itself.

### Lines
- A line ends earlier than the textbook door's, which can miss a reading by twice the tolerance.
  Noise that's near the tolerance then keeps more points.
- A line stays within the tolerance of the millionths on both sides of a stored reading. So it may
  end early if it would come within a millionth of missing one that has more places.

### Questions
- `points` lists both ends of each line that overlaps the period, even an end that's outside it.
- `value` says `gap` before a signal's first reading and after its latest, too.
- Being exactly at a limit isn't being above it, and an outage ends a stretch.
- A question may see readings that are written but not acknowledged yet.
- The output of a question or of `verify` is incomplete if it stopped at a damaged file.

### Reports
- A row that a default `--from` or `--to` cut short may be final, since it names its own two times.
- A reading that starts a signal, or follows an outage, is kept at once, so it makes the rows that
  end by then final.
- If the clocks go back across midnight, the repeated time belongs to the new day. A date that a
  zone skipped starts and ends at the same instant, and has no period.
- `report` compares `--from` and `--to` as instants, so `--from 2026-06-02 --to 2026-06-01` are
  equal. A date whose start or end would be outside 1970 to 9999 in UTC is a bad request.
- A zone's name is case-sensitive, and a fixed offset is `+HH:MM` or `-HH:MM`, up to 23:59.
- RFC 3339 can't show an offset's seconds, as Liberia had until 1972, or a local year of 10000. Such
  a time is printed with its offset cut to whole minutes, or in UTC, and is still the exact instant.

### Files
- A command stays with the folder that it opened, even if that's moved or a link to it is changed.
  The folder may be a link, but the files in it may not.
- An `ingest` notices a moved, replaced or removed log when its next line comes, even a blank one or
  its first, or when its input ends. It then writes no new log in that one's place. Another log that's
  copied into the same file is noticed before the next batch. If a new snapshot is due first, that
  replaces it, nothing is lost, and the run goes on.
- The warning for a log that's one file behind only comes from a command that can open the archive.
  A seal that then renames the file says that too.
- An `ingest` that needed a sealed file and couldn't read it exits with 3 even if it refused other
  lines too. It tries the file again within a second or so, in case it has been restored.

### Recovery
- `recover` works even if the log's first line or its marks are damaged. It never seals or renames a
  file.
- `recover` changes nothing if the other commands accept the log, if the log is missing or too old,
  or if the archive is busy.
- A `recover` that's interrupted and run again may leave a second copy of the damaged log.
