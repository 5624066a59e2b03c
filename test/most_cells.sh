#!/bin/sh
# Checks that the built program, $PROGRAM, saves a cell for each second of the longest ride that it
# accepts, which is 21 days.
set -eu

printf '0,350\n1814400,450\n' > ride.csv
"$PROGRAM" ride.csv --cp 250 --capacity 20000 -o strip.svg > out 2> err

test "$(sed -n '/id="strip"/,/<\/g>/p' strip.svg | grep -c '<rect')" = 1814401
diff - out <<'END'
Deepest dips:
1. starts at 504:00:00, lowest 19,800 J (99%) at 504:00:00
2. starts at 0:00:00, lowest 19,900 J (99%) at 0:00:00
END
echo 'wprime: warning: a gap of 20 days starts at 0:00:01, so check the timestamps' | diff - err
