#!/bin/sh
# Checks which files the built program, $PROGRAM, lets -o replace, with real links and a real pipe.
set -eu

printf 'time,power\n0,350\n1,350\n9,0\n' > ride.csv
cp ride.csv before.csv

# A link to the ride is refused. The proof trusts io.is_same_file to know one.
ln -s ride.csv soft.svg
ln ride.csv hard.svg
for link in soft.svg hard.svg; do
  code=0
  "$PROGRAM" ride.csv --cp 250 --capacity 20000 -o "$link" 2> err || code=$?
  test "$code" = 2
  grep -q 'would replace the ride file' err
  cmp before.csv ride.csv
done

# A ride that comes through a pipe can't be recognized, so only its name protects it.
code=0
cat ride.csv | "$PROGRAM" /dev/stdin --cp 250 --capacity 20000 -o ride.csv 2> err || code=$?
test "$code" = 2
grep -q -e '--out' err
cmp before.csv ride.csv

# Only the name is checked, so a link is followed.
"$PROGRAM" ride.csv --cp 250 --capacity 20000 -o strip.svg > out
echo old > target.txt
ln -s target.txt link.svg
"$PROGRAM" ride.csv --cp 250 --capacity 20000 -o link.svg > out
cmp strip.svg target.txt
