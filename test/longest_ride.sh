#!/bin/sh
# Runs the built program, $PROGRAM, on the longest ride that it accepts, which is 366 days. The
# picture is 2 GB, so it's drawn but not kept.
set -eu

printf '0,350\n31622400,450\n' > ride.csv
"$PROGRAM" ride.csv --cp 250 --capacity 20000 -o /dev/null > out 2> err

diff - out <<'END'
Deepest dips:
1. starts at 8784:00:00, lowest 19,800 J (99%) at 8784:00:00
2. starts at 0:00:00, lowest 19,900 J (99%) at 0:00:00
END
echo 'wprime: warning: a gap of 365 days starts at 0:00:01, so check the timestamps' | diff - err
