#!/bin/sh
# Checks that the built program, $PROGRAM, reads the most rows that it accepts: one for each second
# of 21 days. Every other row has no power, which makes the most dropouts too.
set -eu

awk 'BEGIN { for (t = 0; t <= 1814400; t++) print t "," (t % 2 == 0 ? "" : t == 1814399 ? 450 : 0) }' > ride.csv
"$PROGRAM" ride.csv --cp 250 --capacity 20000 -o /dev/null > out 2> err

diff - out <<'END'
Deepest dips:
1. starts at 503:59:59, lowest 19,800 J (99%) at 503:59:59
END
diff - err <<'END'
wprime: warning: 907,201 of 1,814,401 seconds have no power and count as rest, so the dips may be too shallow
END
