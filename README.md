# wprime

Shows when a ride drained a cyclist's anaerobic reserve (W′), and how well it refilled. It saves an
SVG strip with one cell per second, from pale green (full) to dark purple (empty), and prints the
three deepest dips. It can also debrief a session, dip by dip.

## Running it
Build it with `stet build`, which writes tmp/main. Then give it a ride, the rider's critical power
in watts, and their reserve capacity in joules. This makes up a ride with three ever harder efforts:

    awk 'BEGIN { print "time,power"
      for (t = 0; t < 1800; t++) print t "," (t % 600 < 180 ? 310 + int(t / 600) * 20 : 170) }' > tmp/ride.csv
    tmp/main tmp/ride.csv --cp 250 --capacity 20000 -o tmp/strip.svg

It prints the following, with times counted from the first reading:

    Deepest dips:
    1. starts at 0:20:00, lowest 0 J (0%) at 0:22:49
    2. starts at 0:10:00, lowest 3,587 J (17%) at 0:12:59
    3. starts at 0:00:00, lowest 9,200 J (46%) at 0:02:59

The ride file is CSV, with a timestamp and a power in watts in each row. Timestamps are either whole
seconds, or dates and times such as `2027-01-07T09:30:00Z`. A header is optional. With one, the
columns may be in any order and others are ignored: call them `timestamp`, `time`, `seconds` or
`secs`, and `power` or `watts`. A ride may last up to 21 days.

Each row must be on one line. CSV allows a line break in a quoted cell, but here such a row is
rejected, even if it's the header or otherwise blank, since two stray quotes would look the same and
hide the readings between them.

A second with no row or an empty power cell counts as rest. If a ride has at least 10 such gaps, and
one for every 20 seconds that have a power, a warning on standard error says that the dips may be
too shallow. So does a ride whose power cells are all empty. A meter that dies partway through is
just one gap, so it gets no warning, and the remainder of the ride counts as rest. More than a day
with no rows gets a warning of its own.

If any power is above 3,000 W, a last warning says in how many of the ride's seconds, and when the
first was, since the power meter is probably at fault. The readings are still used as written.

It exits with 1 for a bad ride, 2 for a bad command line or a file that it can't read, and 3 if it
can't save the picture or print the dips. NOTES.md gives the recovery formula, and says what counts
as one dip.

The picture's name must end in `.svg`, in any mix of capitals, or be exactly `/dev/null`. Any other
name is a bad command line. Only the name is checked, so a link is still followed, and the file that
it leads to is replaced, unless that's the ride that's being read.

The picture is written to a hidden file beside it, which is then renamed. If you stop a run partway,
that file stays until the next time that you save a picture of the same name.

## Starting with a part-spent reserve
A ride starts full, unless `--start JOULES` gives the balance just before its first second. That
suits a climb that's cut out of a longer file. It's written as `--capacity` is, and may be from 0 to
the capacity. With `--start 8000`, the ride above prints:

    Deepest dips:
    1. starts at 0:00:00, lowest 0 J (0%) at 0:02:13
    2. starts at 0:20:00, lowest 0 J (0%) at 0:22:46
    3. starts at 0:10:00, lowest 1,872 J (9%) at 0:12:59

Percentages and colors are still shares of the capacity. The start has no cell, but the line under
the picture's title gives it.

Easy riding before the first effort isn't part of it: the dip that opens the ride starts just after
the balance was last at its highest before that dip's lowest, counting `--start`. An easy opening is
only a dip of its own if its first second leaves the rider part-spent, and no later one ends lower.

## Debriefing a session
Add `--debrief PERCENT`, with a whole number from 1 to 100, to list every dip that went below that
percentage of the capacity. The cells have a tab between them, for pasting into a spreadsheet. With
`--debrief 40`, the ride above prints this after its report:

    Dips below 40%:
    rank	start	effort	watts	from	lowest	empty	rest	watts	to	half
    2	0:10:00	0:03:00	330	89%	17%	0:00:00	0:07:00	170	84%	0:02:54
    1	0:20:00	0:03:00	350	84%	0%	0:00:11	0:07:00	170	81%	0:02:54
    Time empty: 0:00:11
    Work on empty: 1,059 J
    Capacity that fits: 21,489 J

A row covers the time from its dip's start until the next row's, or until the ride ends. The effort
runs through the last second at the lowest balance. The remainder is the rest, with any unlisted
dips.

| Column | Meaning |
|-|-|
| rank | the dip's place among all dips, deepest first |
| start, lowest | as in the report |
| effort, rest | their lengths, each followed by its mean watts, with gaps as zero |
| from | the balance just before the effort, which at 0:00:00 is the starting balance |
| empty | the time that the balance was exactly zero |
| to | the highest balance in the rest |
| half | how long the rest took to win back half of what was missing, or `-` if it never did |

The totals cover the whole ride, whatever PERCENT is. Work on empty is the work above critical power
that the reserve couldn't cover. If there's any, the capacity is set too low, and the last line gives
the smallest that leaves none, or `none` if even the largest that `--capacity` accepts is too small.
With `--start`, it may be the start that's too low. Each capacity is tried from those same joules, so
a larger one only helps by refilling faster, and often the answer is `none`.

## What's proved
The proofs are about runs that finish. They don't rule out a crash, or running out of memory or disk.
They cover what's worked out from the ride and the options. Reading those from text, and writing the
answers as text or SVG, are only tested.

- **The balance** is never above the capacity or below zero, at any second. A second above critical
  power drains exactly the excess, down to zero, and a second below it never drains anything.
- **The start.** The first second begins from `--start`, or from the capacity without it. On the same
  ride, with the same critical power and capacity, a rider who starts with more never has less at any
  second.
- **Recovery** keeps to the rider's own rate. Let r be the watts below critical power, divided by the
  capacity. An easy second leaves between 1 - r and 1 / (1 + r) of what was missing, apart from
  rounding. For a capacity of up to 100 million joules, it always wins something back, and at most a
  millionth of a joule more than the rider had to spare. This rests on the run-time check below. That
  the curve between those bounds is the exponential is only tested.
- **The ride file.** Every row but a header or a blank one becomes one reading, in order. A file
  with a bad row is rejected with the line of the first one, and any other file that has a reading
  is accepted. A row is bad if it can't be read, has a line break in any cell, or has a negative
  power. It's also bad if its timestamp isn't later than the one before, mixes seconds with dates, or
  is more than 21 days after the first. Splitting the file into rows, and numbering its lines, are
  only tested.
- **The strip** has one balance, one color and one drawn cell for each second from the first
  timestamp to the last, in order. Each power is used at its own second, and every other second is
  zero watts. Two seconds with the same balance get the same color. Each cell's place is inside the
  picture, at least two pixels wide, and clear of the other cells.
- **The dips** start, bottom out and end just where NOTES.md says, and none is missed. The report's
  are the three deepest, deepest first, with ties going to the earlier. The first of them has the
  lowest balance that any second ends with. `--start` itself doesn't count, so it may be lower still.
- **A sparse recording,** as NOTES.md defines it, always gets its warning, once, after any warnings
  of long gaps. No other ride does, and nor does a rejected one. The warning's counts of seconds are
  exact, and a written 0 counts as a power where an empty cell doesn't. The warning is lost if
  standard error can't be written.
- **A power above 3,000 W** always gets its warning, once, after any warning of a sparse recording.
  No other ride gets it, and nor does a rejected one. Its two counts and its first second are exact.
  It too is lost if standard error can't be written.
- **The debrief** has one row for each dip below PERCENT, in time order, and no other. A row's rank
  is the dip's place among all dips, so it agrees with the report. Each row ends just where the next
  starts. The `empty` column adds up to the time empty, which counts every second that ends at zero.
  If a row starts at 0:00:00, its `from` is the starting balance. An effort's first second is above
  critical power, unless it's the ride's first and no second ends lower.
- **Work on empty** is the exact sum, rounded up to a joule.
- **The capacity that fits** is given just when there's work on empty. Run the ride again with it and
  the same `--start`, and there's no work on empty. With a joule less there is some, or the command
  line is refused. It's `none` just when the largest capacity, 9,223,372,036,854 J, doesn't fit.
  That no still smaller capacity fits is only tested, and rounding can make it false, even after
  `none`. NOTES.md has an absurd ride that shows this. So can an ordinary ride whose `--start` is
  barely enough, where the capacities in question are far beyond any rider's.
- **The command** uses the ride, rider and start on its command line for the picture, the report and
  the debrief. It only succeeds once the picture is saved and the report is printed. Standard output
  has just the report, and then the debrief if one was asked for. It saves no file but the picture,
  and only after it has accepted the ride and found that the two are different files. The picture's
  name ends in `.svg` or is `/dev/null`, and a run that exits with 1 or 2 changes no file. It only
  exits with 1, 2 or 3 for the reasons under "Running it". A signal or a closed pipe can end it too.

## What's checked at run time
The prover can't follow the exponential. So on every call the program checks that exp(-r) is from 0
to 1, and from 1 - r to 1 / (1 + r) apart from rounding, and it panics if not. Tests try that check
across the whole range of rates.

## What's only tested
- That recovery follows the exponential curve, which is compared with its closed form for riders of
  up to 1,000 W and a million joules.
- Recognizing a header, reading a timestamp, and reading and rounding a power or an option.
- That each line of an accepted ride is one row, that lines are counted as an editor counts them, and
  that a rejection is printed with its line and the right reason.
- The words and numbers of the report, the wording of the warnings, and when a long gap gets one.
- The debrief's effort, rest, watts, to and half columns, its from after 0:00:00, and writing its
  rows and totals as text. These are compared with a slow model on generated rides, with and without
  a start. A script debriefs 21 days, which takes a few seconds.
- Which color a balance gets, each cell's SVG text, and all of the picture around the strip. Tests
  read the SVG back, and check that its badges and captions agree with the printed report, and that
  each time label stands at the time that it names.
- That the drawn picture reaches the file, for up to 21 days, and is saved whole or not at all.
- That every name that ends in `.svg` is accepted, and so is `/dev/null`.
- That another path or a link to the ride file is seen to be the same file.
