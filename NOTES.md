# Notes

## Open questions
- **What is an outage?** The spec doesn't say. Here it's a silence between two readings of a signal
  that's longer than that signal's `max-gap`. An inverter can't report one itself.
- **What is the energy's error measured against?** Nobody knows the power between two readings. The
  bound is against straight lines through the original readings, with outages left out.
- **Which swinging door?** The textbook one ends a line at the last reading before the door shuts,
  and that line can miss earlier readings by up to twice the tolerance. Here a line also ends when
  the new reading is itself outside the door. That keeps more points of a signal whose noise is
  near its tolerance, but the tolerance holds, and every kept point is a real reading.

## Rules that must always hold
1. Every reading that was accepted lies within its signal's tolerance of the stored line, exactly.
2. No line crosses an outage, and there's no gap where there was no outage.
3. A kill and restart gives the same kept points as an uninterrupted run.
4. A reading that was reported as saved is never lost, even if the power fails.
5. The energy of the original readings is within the error bound of the energy that's reported.
6. The stretches above a limit are exactly the times when the stored line is above it.
7. A damaged file is reported, and never turned into a wrong answer.
