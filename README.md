# wprime

Shows when a ride drained a cyclist's anaerobic reserve (W′), and how well it refilled. It saves an
SVG strip with one cell per second, from pale green (full) to dark purple (empty), and prints the
three deepest dips.

## Running it
Build it with `stet build`, which writes tmp/main. Then give it a ride, the rider's critical power
in watts, and their reserve capacity in joules. This makes up a ride with three ever harder efforts:

    awk 'BEGIN { print "time,power"
      for (t = 0; t < 1800; t++) print t "," (t % 600 < 180 ? 310 + int(t / 600) * 20 : 170) }' > tmp/ride.csv
    tmp/main tmp/ride.csv --cp 250 --capacity 20000 -o tmp/strip.svg

It prints the following, with times counted from the first reading:

    Deepest dips:
    1. starts at 0:20:00, lowest 0 J (0%) at 0:22:49
    2. starts at 0:10:00, lowest 3,587 J (17%) at 0:12:59
    3. starts at 0:00:00, lowest 9,200 J (46%) at 0:02:59

The ride file is CSV, with a timestamp and a power in watts in each row. Timestamps are either whole
seconds, or dates and times such as `2027-01-07T09:30:00Z`. A header is optional. With one, the
columns may be in any order and others are ignored: call them `timestamp`, `time`, `seconds` or
`secs`, and `power` or `watts`.

It exits with 1 for a bad ride, 2 for a bad command line or a file that it can't read, and 3 if it
can't save the picture. NOTES.md gives the recovery formula, and says what counts as one dip.

## What's proved
- The balance is never above the capacity or below zero, at any second. A second above critical
  power drains exactly the excess, down to zero, and a second below it never drains anything. The
  proof relies on one check that's made at run time: that the exponential is from 0 to 1.
- There's one balance and one color for each second from the first timestamp to the last. Each
  reading is used at its own second, and every other second is zero watts.
- A ride never takes a reading that has negative power, or isn't later than the one before it.
- Two seconds with the same balance get the same color.
- The chosen dips are the three deepest that were found, deepest first, and the first of them has
  the lowest balance of the whole ride.

## What's only tested
- That recovery follows the exponential curve, which is compared with its closed form.
- Reading the CSV and its numbers, and the line number in a rejection.
- Where one dip ends and the next starts, and the printed report.
- The choice of colors, and that the SVG draws each cell once and in order, for up to ten days.
- That the command passes each of these steps' results to the next.
- That the picture never replaces the ride file, and is saved whole or not at all.
