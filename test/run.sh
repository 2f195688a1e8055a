#!/bin/sh
# Tries each command of the built program, $PROGRAM, on README.md's example, in an empty folder.
set -eu

# Runs a command on the archive, and compares what it prints with standard input.
expect_output() {
  "$PROGRAM" farm "$@" > out < /dev/null
  diff - out
}

"$PROGRAM" --help | grep -q usage
"$PROGRAM" farm define inv-1 inv-2 --tolerance 5 --max-gap 20m

cat > readings.csv <<END
inv-1,2026-06-21T10:00:00Z,1000
inv-1,2026-06-21T10:15:00Z,2003.5
inv-1,2026-06-21T10:30:00Z,3000
inv-1,2026-06-21T10:45:00Z,2000
inv-1,2026-06-21T12:00:00Z,800
inv-1,2026-06-21T12:15:00Z,800
END

echo '6 stored, 0 already held, 0 refused' | expect_output ingest readings.csv
"$PROGRAM" farm seal
echo '6 within tolerance, 0 not' | expect_output verify readings.csv

expect_output points inv-1 <<END
time,value,note
2026-06-21T10:00:00Z,1000,
2026-06-21T10:30:00Z,3000,
2026-06-21T10:45:00Z,2000,
,,gap
2026-06-21T12:00:00Z,800,
2026-06-21T12:15:00Z,800,latest
END

expect_output value inv-1 2026-06-21T10:15:00Z 2026-06-21T11:00:00Z <<END
time,value
2026-06-21T10:15:00Z,2000
2026-06-21T11:00:00Z,gap
END

expect_output energy inv-1 --from 2026-06-21T10:00:00Z --to 2026-06-21T13:00:00Z <<END
signal,energy,error_bound,covered_seconds,missing_seconds
inv-1,1825,5,3600,7200
END

expect_output report inv-1 --by day --zone Europe/Madrid --from 2026-06-20 --to 2026-06-21 <<END
signal,from,to,energy,error_bound,covered_seconds,missing_seconds,peak,final
inv-1,2026-06-20T00:00:00+02:00,2026-06-21T00:00:00+02:00,0,0,0,86400,,yes
inv-1,2026-06-21T00:00:00+02:00,2026-06-22T00:00:00+02:00,1825,5,3600,82800,3000,no
END

expect_output above inv-1 2500 <<END
from,to,seconds
2026-06-21T10:22:30.001Z,2026-06-21T10:37:29.999Z,899.998
END

expect_output signals <<END
signal,tolerance,max_gap_seconds,latest_time,latest_value
inv-1,5,1200,2026-06-21T12:15:00Z,800
inv-2,5,1200,,
END

# Output that can't be written has an exit code of its own.
if [ -w /dev/full ]; then
  code=0
  "$PROGRAM" farm signals > /dev/full 2> /dev/null || code=$?
  [ "$code" = 101 ]
fi

echo 'nothing to recover' | expect_output recover

# With its first byte changed, the log is refused, but it has lost nothing.
"$PROGRAM" farm signals > signals
printf X | dd of=farm/readings.log conv=notrunc 2> /dev/null
cp farm/readings.log damaged
{
  echo 'recovered; readings after these were given up, so send them again:'
  cat signals
} | expect_output recover
cmp damaged farm/readings.log.damaged-1
expect_output signals < signals
