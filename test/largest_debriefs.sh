#!/bin/sh
# Checks that the built program, $PROGRAM, debriefs 21 days with the most dips, and with the most
# work on empty.
set -eu

debrief() {
  "$PROGRAM" ride.csv --cp 250 -o /dev/null --debrief 100 --capacity "$@" > out
}

# Every other second empties the reserve, which makes the most dips. They all tie, so each row's rank
# is its place in the table.
awk 'BEGIN { for (t = 0; t <= 1814400; t++) print t "," (t % 2 == 0 ? 460 : 0) }' > ride.csv
debrief 200
test "$(awk -F '\t' 'NF == 11 && $1 == NR - 6 && $7 == "0:00:01"' out | wc -l)" -eq 907201
tail -n 3 out > totals
diff - totals <<'END'
Time empty: 252:00:01
Work on empty: 61,055,441 J
Capacity that fits: 696 J
END

debrief 696
test "$(tail -n 1 out)" = 'Work on empty: 0 J'
debrief 695
test "$(tail -n 1 out)" = 'Capacity that fits: 696 J'

# From a start of 400 J in 500 J, all but the first four efforts empty the reserve.
debrief 500 --start 400
test "$(awk -F '\t' '$2 == "0:00:00" { print $5, $6 }' out)" = '80% 38%'
tail -n 3 out > totals
diff - totals <<'END'
Time empty: 251:59:57
Work on empty: 12,034,257 J
Capacity that fits: 696 J
END

# The work on empty is 1,814,401 times the excess, less the capacity, which is too much for an Int.
awk 'BEGIN { for (t = 0; t <= 1814400; t++) print t ",9000000000000" }' > ride.csv
debrief 20000 2> err
diff - err <<'END'
wprime: warning: power is above 3,000 W in 1,814,401 of 1,814,401 seconds, first at 0:00:00, so check the power meter
END
tail -n 4 out | tr '\t' ' ' > totals
diff - totals <<'END'
1 0:00:00 504:00:01 9000000000000 100% 0% 504:00:01 0:00:00 - - -
Time empty: 504:00:01
Work on empty: 16,329,608,999,546,379,750 J
Capacity that fits: none
END
