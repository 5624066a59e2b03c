# wprime

This command shows cyclists and coaches when a ride drained the rider's anaerobic reserve, and how
well it refilled.

A rider's *critical power* is the highest power that they can keep up for a long time. Riding harder
than that spends a limited *reserve* of energy, known as W′, and riding easier refills it. The
*balance* is what's left of the reserve. A *dip* is a stretch in which the balance falls, and it
ends once the rider has won back a fifth of what was missing.

The command saves a picture with one cell for each second, from pale green (full) to dark purple
(empty), and prints the three deepest dips.

## Running it
Give it a ride as a CSV file, with a timestamp and a power in each row. It also needs the rider's
critical power in watts, and the capacity of their reserve in joules. These lines build the program,
make up a ride with three ever harder efforts, and save its picture as tmp/strip.svg:

    stet build
    awk 'BEGIN { print "time,power"
      for (t = 0; t < 1800; t++) print t "," (t % 600 < 180 ? 310 + int(t / 600) * 20 : 170) }' > tmp/ride.csv
    tmp/main tmp/ride.csv --cp 250 --capacity 20000 -o tmp/strip.svg

It prints this report, with times counted from the first reading:

    Deepest dips:
    1. starts at 0:20:00, lowest 0 J (0%) at 0:22:49
    2. starts at 0:10:00, lowest 3,587 J (17%) at 0:12:59
    3. starts at 0:00:00, lowest 9,200 J (46%) at 0:02:59

### Starting with a part-spent reserve
A ride starts full, unless `--start JOULES` gives the balance just before its first second, from 0
to the capacity. That suits a climb that's cut out of a longer file. Percentages and colors are
still shares of the capacity. With `--start 8000`, the ride above prints:

    Deepest dips:
    1. starts at 0:00:00, lowest 0 J (0%) at 0:02:13
    2. starts at 0:20:00, lowest 0 J (0%) at 0:22:46
    3. starts at 0:10:00, lowest 1,872 J (9%) at 0:12:59

### Debriefing a session
Add `--debrief PERCENT`, with a whole number from 1 to 100, to list every dip that went below that
percentage of the capacity. The columns have tabs between them, for pasting into a spreadsheet. With
`--debrief 40` and no `--start`, the ride above prints this after its report:

    Dips below 40%:
    rank	start	effort	watts	from	lowest	empty	rest	watts	to	half
    2	0:10:00	0:03:00	330	89%	17%	0:00:00	0:07:00	170	84%	0:02:54
    1	0:20:00	0:03:00	350	84%	0%	0:00:11	0:07:00	170	81%	0:02:54
    Time empty: 0:00:11
    Work on empty: 1,059 J
    Capacity that fits: 21,489 J

A row lasts until the next row's start, or until the ride ends. Its effort runs through its last
second at the lowest balance, and the remainder is its rest.

| Column | Meaning |
|-|-|
| rank | the dip's place among all dips, deepest first |
| start, lowest | as in the report |
| effort, rest | their lengths, each followed by its mean watts |
| from | the balance just before the effort |
| empty | the time that the balance was exactly zero |
| to | the highest balance in the rest |
| half | how long the rest took to win back half of what was missing, or `-` if it never did |

The totals cover the whole ride. Work on empty is the work above critical power that the reserve
couldn't cover. If there's any, the capacity or the start is set too low, and the last line gives
the smallest capacity that would leave none, or `none` if even the largest wouldn't. With
`--start` it's often `none`, since a larger capacity then only helps by refilling faster.

## The fine print
**The ride file.** Timestamps are either whole seconds, or dates and times such as
`2027-01-07T09:30:00Z`. A header is optional. With one, the columns may be in any order and others
are ignored. Call them `timestamp`, `time`, `seconds` or `secs`, and `power` or `watts`. A ride may
last up to 21 days. Each row must be on one line, so a line break in a quoted cell is rejected,
although CSV allows it.

**Warnings.** A second with no row or an empty power cell counts as rest. Three things get a warning
on standard error, in this order, and the warning changes nothing else:
1. Each *gap* of more than a day with no rows gets one, since a timestamp is probably wrong.
2. A *sparse* recording gets one, since its dips may be too shallow. It has no power at all, or else
   has at least 10 dropouts and at least one for every 20 seconds that have a power. A *dropout* is
   an unbroken run of seconds with no power. So a meter that dies partway is just one dropout, and
   the remainder of the ride counts as rest with no warning.
3. A ride with a power above 3,000 W gets one, since the meter is probably at fault.

**The picture's name** must end in `.svg`, or be `/dev/null`. Only the name is checked, so a link is
still followed, and the file that it leads to is replaced, unless that's the ride.

**The exit code** is 1 for a bad ride, 2 for a bad command line or a file that can't be read, and 3
if the picture can't be saved or the report can't be printed.

NOTES.md has the recovery formula, the exact rule for a dip, and the smaller rules.

## What's proved
The proofs cover what's worked out from the ride and the options, in runs that finish. They don't
rule out a crash, or running out of memory or disk.

- **The balance** is never above the capacity or below zero. A second above critical power drains
  exactly the excess, down to zero, and an easier one never drains anything. The first second begins
  from `--start`, or else full, and a rider who starts with more never has less.
- **Recovery** stays between two bounds on either side of the rider's exponential curve, apart from
  rounding. This rests on a check of the exponential that runs on every call, and panics if it
  fails.
- **The ride file's rows** each become one reading, in order, apart from a header and blank rows. A
  file is rejected at the first row that breaks a rule, such as a negative power or a timestamp out
  of order, and any other file with a reading is accepted.
- **The strip** has one cell for each second from the first timestamp to the last, in order, inside
  the picture and clear of the others. Each power is used at its own second, and equal balances get
  the same color.
- **The dips** start, bottom out and end just where NOTES.md says, and none is missed. The report
  has the three deepest, in order, and the first has the lowest balance that any second ends with.
- **The warnings** of a sparse recording and of a power above 3,000 W are each given once, with
  exact numbers, to just the accepted rides that call for them. All warnings come in the order
  above, though they're lost if standard error can't be written.
- **The debrief** has one row for each dip below PERCENT, in time order, and its ranks agree with
  the report. Each row ends where the next starts, and the `empty` column adds up to the time empty.
  Work on empty is the exact sum, rounded up to a joule.
- **The capacity that fits** leaves no work on empty, while a joule less leaves some or is refused.
  It's `none` just when the largest capacity doesn't fit.
- **The command** uses the ride and rider on its command line, and only succeeds once the picture is
  saved and the report is printed. It saves no other file, and only saves under a picture's name
  once it has found that this isn't the ride. A run that exits with 1 or 2 changes no file.

## What's only tested
- Reading text is only tested. That covers the options, splitting a file into rows, numbering its
  lines, recognizing a header, and reading a timestamp or a power.
- So is writing text: the report, the debrief, the messages, each balance's color and the SVG. Tests
  read the picture back, and check that its marks and labels agree with the report.
- Tests compare recovery with the exponential curve itself, and the debrief's other columns with a
  slow model. Finding the gaps of more than a day is only tested too.
- Tests check that no still smaller capacity fits, but rounding can make that false, even after
  `none`. It takes an absurd ride, or a `--start` that's barely enough and a capacity far beyond any
  rider's.
- Tests check that the drawn picture reaches its file, whole or not at all, that any name ending in
  `.svg` is accepted, and that a link to the ride is seen to be the ride. Scripts run the built
  program on rides of 21 days.
