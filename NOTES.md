# Notes

## Rules that must always hold
1. The balance is never above the capacity and never below zero, at any second.
2. Riding above critical power drains the reserve by the excess, and riding below it never does.
   Below it the reserve refills, at a rate that comes from the rider's own two numbers.
3. The strip has exactly one cell for each second from the first timestamp to the last, and a
   second with no reading counts as rest at zero watts.
4. A reading that isn't later than the one before it, or whose power is negative, is rejected with
   its line number. Every line of an accepted ride, but for a header or a blank one, is one reading.
5. Two cells with the same balance get the same color.
6. The dips that are printed are the deepest, and the ride's lowest balance is never missed.
7. The picture never replaces the ride file, and is only saved under a name that ends in `.svg`, in
   any mix of capitals, or is exactly `/dev/null`. A run that's refused changes no file.
8. A reading that's more than 21 days (1,814,400 seconds) after the first is rejected with its line
   number.
9. A sparse recording always gets its warning, and a ride with a power for every second never does.
10. The picture's marks and labels agree with the printed report.
11. `--debrief` prints more after the usual report, and changes nothing else.
12. A run with the capacity that fits has no work on empty, and one with a joule less has some.
    Both runs keep any `--start`, and the second is refused if that puts the capacity below it.
13. The debrief lists every dip below PERCENT once, and its rank, start and lowest agree with the
    report if it's there.
14. No second belongs to two rows, and the empty column adds up to the time empty.
15. `--start` changes no report or picture of a run that doesn't give it.
16. On the same ride, a rider who starts with more never has less at any second.
17. An accepted ride with any power above 3,000 W gets one warning of that, after any others, and no
    other ride does. The readings are still used as written.

## Other rules
The owner has settled these, which SPEC.md leaves open:
- **Recovery** follows Skiba's differential model (2015): each second below critical power
  multiplies what's missing from the reserve by exp(-(critical power - power) / capacity).
- **A dip** ends once the rider has won back a fifth of what was missing at its lowest point. A
  later fall is a new dip once it accounts for a fifth of what's then missing. Any fall from a full
  reserve is a dip. So a set of intervals with short rests is one dip, and a small surge, an hour at
  exactly critical power and then a sprint is one dip that starts at the surge.
- **The dip that opens a ride** is found as if the reserve had been full just before. It then starts
  in the second after the last time that the balance was at its highest before the dip's lowest,
  where `--start` is the balance just before 0:00:00. It's no dip at all if its lowest is in the
  ride's first second, that second is at or below critical power, and some later second ends lower.
- **Dips rank** by their lowest balance, and ties go to the earlier, even at zero.
- **The file** is CSV with commas, and a date and time needs its Z or offset. Semicolons, and times
  such as `2027-01-07 09:30:00`, are rejected.
- **A row is on one line.** One with a line break in a quoted cell is rejected with the line on which
  it starts, even if it's the header or otherwise blank. A lone CR counts as a line break.
- **A ride may last 21 days,** so a reading exactly 1,814,400 seconds after the first is accepted.
- **A recording is sparse** if it has at least 10 gaps, and at least one for every 20 seconds that
  have a power. Here a gap is an unbroken run of seconds whose rows are missing or whose power cells
  are empty, and it may open or close the ride. A written 0 is a power. The warning is printed once
  on standard error, after any of long gaps, and changes nothing else. A rejected ride gets none.
  A ride whose power cells are all empty is sparse too, but a meter that dies partway is one gap.
  The rule is the same for a short clip, and however long the gaps are.
- **Badges** stay above their own seconds, even if they overlap. The deeper one is on top.
- **The debrief** lists the dips whose lowest balance is strictly below PERCENT of the capacity. A
  row has the seconds from its dip's start until the next row's, or through the ride's last. Its
  effort runs through the last of those at its lowest balance, and the remainder is its rest.
- **Work on empty** adds up, for each second, the excess over critical power that the balance before
  it couldn't cover. The sum is rounded up to a joule.
- **The capacity that fits** is the smallest whole number of joules that leaves no work on empty at
  the same critical power, or `none` if no capacity that the program accepts would.
  It keeps `--start` at the same joules, even one that equals the capacity, so it's never below it.
  On an absurd ride, rounding in recovery may leave it slightly above the smallest. The ride
  `0,10000000250` then `200001,1045352832`, at 250 W, prints 11,000,001,191 J. A joule less doesn't
  fit, but two joules less does. The same allowance covers rides with `--start`, and `none`.
- **`--start`** is the balance just before the first second. It's written as `--capacity` is, but
  may be 0, and one that's above the capacity is a bad command line. Percentages and colors are
  still shares of the capacity. It's the `from` of a row that starts at 0:00:00, and the line under
  the picture's title gives it, rounded down.

And the rest:
- Without `--start`, a ride starts with a full reserve.
- A cell shows the balance at the end of its second. The starting balance has no cell, so it's never
  a dip's lowest or part of the time empty, and a first second that refills it completely is no dip.
- At exactly critical power the balance holds. Effort on an empty reserve leaves no debt.
- A dip starts at the first second of its fall from the highest balance since the dip before.
  Unless it opens the ride, the first starts at the first second that doesn't end full.
- A dip's lowest is at its first second at the bottom. So a ride whose first second ends empty opens
  with a dip from 0:00:00, even if easy riding comes before the climb.
- A ride may have fewer than three dips.
- The picture marks each printed dip with its printed rank, and gives it a caption on a line of its
  own. Each time label stands at the time that it names.
- Each stretch of more than a day (86,400 seconds) with no rows gets a warning of a long gap.
- An easy second rounds the balance up to the next millionth of a joule, so that a long rest fills
  the reserve. That adds less than 0.004 J in an hour.
- Printed balances, percentages and mean watts are rounded down.
- The capacity that fits is at least 1 J, and may be at most 9,223,372,036,854 J.
- PERCENT may be written `+60` or `060`, but not `60.0` or `60%`.
- An empty power cell is a gap in the recording, so it counts as zero watts.
- A power below zero is rejected however small it is, but -0 is zero.
- Blank rows are skipped, but they and the header count toward line numbers.
- A quote that's still open at a line break is said to run past the end of its line, even if it's
  never closed. One in a last line that has no line ending is said to be out of place.
- The first bad line rejects the whole ride, and so does a file with no readings.
- A timestamp with a fraction of a second is rejected, and so is a mix of seconds and dates.
- A leap second counts as the second after it, so a file that has both is rejected at the latter.
- Critical power and capacity must be above zero. Power is rounded to a millionth of a watt, before
  it's compared with 3,000 W.
- To fit their types, watts and joules stop at about 9 trillion, and timestamps at a trillion.
- The strip wraps every ten minutes, and a cell's color goes by its share of the capacity.
