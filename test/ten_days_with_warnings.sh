#!/bin/sh
# Checks that the built program, $PROGRAM, draws ten days of intervals, and warns of the two-day gap
# and the one spike in them.
set -eu

awk 'BEGIN {
  for (t = 0; t < 864000; t++)
    if (t < 345600 || t >= 518400) print t "," (t == 700000 ? 30000 : t % 3600 < 60 ? 400 : 100)
}' > ride.csv
"$PROGRAM" ride.csv --cp 250 --capacity 20000 -o strip.svg > out 2> err

test "$(sed -n '/id="strip"/,/<\/g>/p' strip.svg | grep -c '<rect')" = 864000
grep -qxF '1. starts at 194:26:40, lowest 0 J (0%) at 194:26:40' out
diff - err <<'END'
wprime: warning: a gap of 2 days starts at 96:00:00, so check the timestamps
wprime: warning: power is above 3,000 W in 1 of 864,000 seconds, first at 194:26:40, so check the power meter
END
