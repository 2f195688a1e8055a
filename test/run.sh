#!/bin/sh
# Tries each command of the built program, $PROGRAM, in an empty folder.
set -eu

# Runs a command on the archive, and compares what it prints with standard input.
expect_output() {
  "$PROGRAM" farm "$@" > out < /dev/null
  diff - out
}

"$PROGRAM" --help | grep -q usage
"$PROGRAM" farm define inv-1 inv-2 --tolerance 5 --max-gap 1h

expect_output signals <<END
signal,tolerance,max_gap_seconds,latest_time,latest_value
inv-1,5,3600,,
inv-2,5,3600,,
END
