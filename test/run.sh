#!/bin/sh
# Runs the built program, $PROGRAM, in an empty folder.
set -eu

printf 'time,power\n0,350\n1,350\n9,0\n' > ride.csv
"$PROGRAM" ride.csv --cp 250 --capacity 20000 -o strip.svg > out
printf 'Deepest dips:\n1. starts at 0:00:00, lowest 19,800 J (99%%) at 0:00:01\n' | diff - out
test "$(sed -n '/id="strip"/,/<\/g>/p' strip.svg | grep -c '<rect')" = 10

printf '0,350\n0,350\n' > bad.csv
code=0
"$PROGRAM" bad.csv --cp 250 --capacity 20000 -o strip.svg 2> err || code=$?
test "$code" = 1
grep -q 'line 2' err

# The proof trusts io.is_same_file to know another name for the ride.
cp ride.csv before.csv
ln -s ride.csv soft.svg
ln ride.csv hard.svg
for link in soft.svg hard.svg; do
  code=0
  "$PROGRAM" ride.csv --cp 250 --capacity 20000 -o "$link" 2> err || code=$?
  test "$code" = 2
  grep -q 'would replace the ride file' err
  cmp before.csv ride.csv
done

# A ride that comes through a pipe can't be recognized, so only its name protects it.
code=0
cat ride.csv | "$PROGRAM" /dev/stdin --cp 250 --capacity 20000 -o ride.csv 2> err || code=$?
test "$code" = 2
grep -q -e '--out' err
cmp before.csv ride.csv

# Only the name is checked, so a link is followed.
echo old > target.txt
ln -s target.txt link.svg
"$PROGRAM" ride.csv --cp 250 --capacity 20000 -o link.svg > out
cmp strip.svg target.txt
