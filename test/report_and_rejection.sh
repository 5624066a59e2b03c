#!/bin/sh
# Checks that the built program, $PROGRAM, reports and draws a small ride, and rejects a bad one.
set -eu

printf 'time,power\n0,350\n1,350\n9,0\n' > ride.csv
"$PROGRAM" ride.csv --cp 250 --capacity 20000 -o strip.svg > out
printf 'Deepest dips:\n1. starts at 0:00:00, lowest 19,800 J (99%%) at 0:00:01\n' | diff - out
test "$(sed -n '/id="strip"/,/<\/g>/p' strip.svg | grep -c '<rect')" = 10

printf '0,350\n0,350\n' > bad.csv
code=0
"$PROGRAM" bad.csv --cp 250 --capacity 20000 -o strip.svg 2> err || code=$?
test "$code" = 1
grep -q 'line 2' err
