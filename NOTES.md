# Notes

## Rules that must always hold
1. The balance is never above the capacity and never below zero, at any second.
2. Riding above critical power drains the reserve by the excess, and riding below it never does.
   Below it the reserve refills, at a rate that comes from the rider's own two numbers.
3. On the same ride, a rider who starts with more never has less at any second.
4. The strip has exactly one cell for each second from the first timestamp to the last, and a
   second with no reading counts as rest at zero watts.
5. Two cells with the same balance get the same color.
6. A reading is rejected with its line number if it isn't later than the one before it, if its power
   is negative, or if it's more than 21 days (1,814,400 seconds) after the first. Every line of an
   accepted ride, but for a header or a blank one, is one reading.
7. The dips that are printed are the deepest, and the ride's lowest balance is never missed.
8. The picture's marks and labels agree with the printed report.
9. The picture never replaces the ride file, and is only saved under a name that ends in `.svg`, in
   any mix of capitals, or is exactly `/dev/null`. A run that's refused changes no file.
10. A sparse recording always gets its warning, and a ride with a power for every second never does.
11. An accepted ride with any power above 3,000 W gets one warning of that, after any others, and no
    other ride does. The readings are still used as written.
12. `--debrief` prints more after the usual report, and changes nothing else.
13. The debrief lists every dip that's strictly below PERCENT once, and its rank, start and lowest
    agree with the report if it's there.
14. No second belongs to two rows, and the empty column adds up to the time empty.
15. The capacity that fits is a whole number of joules, from 1 to 9,223,372,036,854. A run with it
    has no work on empty, and one with a joule less has some. Both runs keep any `--start` at the
    same joules, even one that equals the capacity, and the second is refused if that puts the
    capacity below it. Rounding in recovery may leave it slightly above the smallest that fits, and
    the same allowance covers rides with `--start`, and `none`. The ride `0,10000000250` then
    `200001,1045352832`, at 250 W, prints 11,000,001,191 J, though two joules less fits too.

## Other rules
### The balance
- Recovery follows Skiba's differential model (2015): each second below critical power multiplies
  what's missing from the reserve by exp(-(critical power - power) / capacity).
- An easy second rounds the balance up to the next millionth of a joule, so that a long rest fills
  the reserve. That adds less than 0.004 J in an hour.
- At exactly critical power the balance holds. Effort on an empty reserve leaves no debt.
- A second's balance is the one at its end. The starting balance has no cell, and is never a dip's
  lowest or part of the time empty.
- Work on empty adds up, for each second, the excess over critical power that the balance before it
  couldn't cover.

### Dips
- The ride is cut into **falls**, as if the reserve had been full just before it. The first starts
  at the first second that doesn't end full. A fall ends once the rider has won back a fifth of what
  was missing at its lowest, which is at its first second at the bottom. A later drop is a new fall
  once it accounts for a fifth of what's then missing, and starts just after the balance was last at
  its highest since the fall before. So any drop from full is a fall, and a set of intervals with
  short rests is just one. So is a small surge, an hour at exactly critical power and then a sprint.

  Each fall is a **dip**, but one that starts at 0:00:00 is mended. It's no dip at all if its lowest
  is in the ride's first second, that second is at or below critical power, and a later one ends
  lower. Otherwise it starts just after the balance was last at its highest before that lowest,
  counting `--start`. So a ride whose first second ends empty opens with a dip from 0:00:00, even if
  easy riding comes before the climb.
- Dips rank by their lowest balance, and ties go to the earlier, even at zero. A ride may have fewer
  than three.

### The ride file
- Cells have commas between them, and a date and time needs its Z or offset. Semicolons, and times
  such as `2027-01-07 09:30:00`, are rejected.
- A timestamp with a fraction of a second is rejected, and so is a mix of seconds and dates.
- A leap second counts as the second after it, so a file that has both is rejected at the latter.
- A power below zero is rejected however small it is, but -0 is zero.
- Blank rows are skipped, but they and the header count toward line numbers.
- A row with a line break in a quoted cell is rejected at the line where it starts, even if it's the
  header or otherwise blank. A lone CR counts as a line break.
- A quote that's still open at a line break is said to run past the end of its line, even if it's
  never closed. One in a last line that has no line ending is said to be out of place.
- The first bad line rejects the whole ride, and so does a file with no readings.

### Warnings
- A rejected ride gets none.
- A dropout may open or close the ride, and a written 0 is a power. The rule for a sparse recording
  is the same for a short clip, and however long the dropouts are.
- The warning of powers above 3,000 W counts those seconds and the ride's, and names the first.

### Numbers
- Critical power and capacity must be above zero. `--start` is written as `--capacity` is, and one
  that's above the capacity is a bad command line.
- PERCENT may be written `+60` or `060`, but not `60.0` or `60%`.
- Power is rounded to a millionth of a watt, before it's compared with 3,000 W.
- Printed balances, percentages and mean watts are rounded down.
- To fit their types, watts and joules stop at about 9 trillion, and timestamps at a trillion.

### The picture
- The strip wraps every ten minutes, and each time label stands at the time that it names.
- Each printed dip has a badge with its printed rank, and a caption on a line of its own. Badges
  stay above their own seconds, even if they overlap, and the deeper one is on top.
- The line under the title gives any `--start`, rounded down.
- The picture is written to a hidden file beside it, which is then renamed. If a run is stopped
  partway, that file stays until the next time that a picture of the same name is saved.
