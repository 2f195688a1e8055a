# Notes

## Open questions
None.

## Rules that must always hold
1. Every reading that was accepted lies within its signal's tolerance of the stored line, exactly.
   Here and in rules 5 and 14, a reading is its value as it was written, with all of its digits.
2. No line crosses an outage, and there's no gap where there was no outage.
3. A kill and restart gives the same kept points as an uninterrupted run.
4. A reading that was reported as saved is never lost, even if the power fails.
5. The energy of the original readings is within the error bound of the energy that's reported.
6. The stretches above a limit are exactly the times when the stored line is above it.
7. A damaged file is reported, and never turned into a wrong answer.
8. A sealed file is never written over or removed, and a command writes to only one archive.
9. Only `recover` gives up saved readings, and never one from before the damage.
10. After `recover`, sending the readings again gives the same kept points as an undamaged run.
11. Every reading that an acknowledgement covers is safe on disk, or was named as refused before it.
12. A report's periods run from `--from` to `--to` with no hole and no overlap, whatever the clocks
    do, and none has zero length.
13. A signal's row that's marked final never changes, whatever is ingested or sealed later.
14. In every row of a report, the energy of the original readings is within the error bound.
15. A reading is acknowledged only once it's safe in the log that a restart would read.

## Other rules
- An outage is a silence between two readings of a signal that's longer than its `max-gap`. An
  inverter can't report one itself.
- Energy's error is measured against straight lines through the stored readings, with outages left
  out.
- A line ends earlier than the textbook door's, which can miss a reading by twice the tolerance: it
  also ends when the new reading is itself outside the door. Noise that's near the tolerance then
  keeps more points.
- A log that has lost an acknowledged batch is damaged, and every command but `recover` refuses it.
- The last batch gets no second sync, so a power failure may lose the log's mark for it. If that
  batch is damaged too, it looks like a write that never finished, and so does any lost end of a log
  from before there were marks. It's dropped, as an exception to rules 4, 7 and 9, and the next
  command that writes says so if part of it is left. A run that ends normally leaves no batches.
- `recover` keeps the snapshot and every batch before the first that's damaged or missing, even if
  the log's first line or its marks are damaged. It first copies the damaged log to
  `readings.log.damaged-1`, or the next free number, and it never seals or renames a file.
- `recover` changes nothing if the other commands accept the log, if the snapshot can't be read, if
  the log is missing or too old, or if the archive is busy.
- A `recover` that's interrupted and run again may leave a second copy of the damaged log. If it had
  already replaced the log, there's nothing to recover, and `signals` says what to send again.
- A sealed file that isn't the one that the log names, as after a mixed-up restore, is damaged.
  Files that were sealed before the log kept fingerprints are only known by their numbers, so two of
  those with the same number can't be told apart.
- A log that's missing, or two or more files behind the sealed ones, is reported by every command.
- The warning for a log that's one file behind only comes from a command that can open the archive.
  A seal that then renames the file says that too.
- A command stays with the folder that it opened, even if that's moved or a link to it is changed.
  The folder may be a link, but the files in it may not.
- An `ingest` notices a moved, replaced or removed log when its next line comes, even a blank one or
  its first, or when its input ends. It then writes no new log in that one's place. Another log that's
  copied into the same file is noticed before the next batch. If a new snapshot is due first, that
  replaces it, nothing is lost, and the run goes on.
- A signal has to be defined before its readings come. Its name has only letters, digits and
  `. _ - / :`. Its tolerance and `max-gap` never change, and while an `ingest` is running,
  `define` fails as busy.
- `ingest` reports each line that it refuses, and carries on. It skips blank lines and the header
  `signal,time,value`.
- A time, a tolerance or a limit with too many places is refused, and never rounded.
- A reading's value may have any number of places, and any exponent. A point has the nearest
  millionth, and an exact half goes away from zero. `verify`, the limit of a trillion and the test
  for already held all go by the value as it was written.
- A line stays within the tolerance of the millionths on both sides of a stored reading. So it may
  end early if it would come within a millionth of missing one that has more places.
- A row that a default `--from` or `--to` cut short may be final, since it names its own two times.
- A leap second counts as the second after it, so a reading at that next second is late.
- A last line with no newline is refused, since a sender that died may have cut its number short.
  `--ack` names it, and no acknowledgement covers it.
- A reading that isn't its signal's newest never changes a line. It counts as already held if the
  stored line is sure to stay within its tolerance, and otherwise it's refused.
- A reading that could only be checked in a sealed file that's damaged, missing or unreadable is
  refused, with the file's name. `ingest` carries on, and exits with 3 even if it refused other
  lines too. It tries the file again within a second or so, in case it has been restored.
- A reading more than `--max-ahead` (5m) past the machine's clock is refused, since it would make
  all of its signal's later readings late. It may be stored when it's sent later, as an exception to
  rules 3 and 10.
- The point marked `latest` isn't kept yet, so answers since the last kept point may still move
  within the tolerance. `seal` doesn't end that line.
- `points` lists both ends of each line that overlaps the period, even an end that's outside it.
- `value` says `gap` before a signal's first reading and after its latest, too.
- Being exactly at a limit isn't being above it, and an outage ends a stretch.
- A question may see readings that are written but not acknowledged yet. One that meets a damaged
  file stops there, as `verify` does, so its output is incomplete unless it exits with 0.
- A reading that starts a signal, or follows an outage, is kept at once, so it makes the rows that
  end by then final.
- A row that's final only because of unacknowledged readings reopens if a power failure loses them.
  A `(total)` row can change even if it's final, when a signal that it would include is defined.
- If the clocks go back across midnight, the repeated time belongs to the new day. A date that a
  zone skipped starts and ends at the same instant, and has no period.
- `report` compares `--from` and `--to` as instants, so `--from 2026-06-02 --to 2026-06-01` are
  equal. A date whose start or end would be outside 1970 to 9999 in UTC is a bad request.
- A zone's name is case-sensitive, and a fixed offset is `+HH:MM` or `-HH:MM`, up to 23:59.
- RFC 3339 can't show an offset's seconds, as Liberia had until 1972, or a local year of 10000. Such
  a time is printed with its offset cut to whole minutes, or in UTC, and is still the exact instant.
