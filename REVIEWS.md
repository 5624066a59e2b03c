# Reviews

## 2027-01-07, at 87504bd, after `--start`
**No bug found.** Question 1 below is the nearest thing to one.

### What was tried
- 2,500 generated rides, with gaps, ties and starts from 0 to full, against a model written apart
  from the program. The reports, debriefs, sparse warnings and cell counts all agreed, and equal
  balances had equal colors. One capacity that fits wasn't the smallest, as in question 1.
- About 80 odd files: byte-order marks, other line endings and encodings, quotes, time zones, leap
  seconds, odd numbers, a ride given twice and a file cut short. Also the edges of each option.
- The ride through a pipe or a link, the picture as the ride, and the ride's other names as the
  picture. Also a full standard output, two saves at once, and a run killed as it saved. No ride or
  old picture was harmed.
- 21 days with dates and seven columns (108 MB), which took about 2 s and 250 MB with `--debrief`.
- A picture with `--start`, looked at in a browser.

### For the owner to decide
Each example is at `--cp 250 --capacity 20000`, with `--debrief 50` where it has a debrief.

1. **Does your answer on rounding also cover ordinary rides with `--start`, and `none`?** Take 120 s
   at 150 W, then 100 s at 450 W. With `--start 8000`, the capacity that fits is `none`, though
   `--capacity 39081673330` leaves no work on empty. NOTES.md says that `none` means that no accepted
   capacity would. But in exact arithmetic `none` is right, and no rider has such a capacity, so
   this isn't counted as a bug. With `--start 8001` it prints 167,995,907 J, and 59 J less fits too.
2. **Should a climb be timed from 0:00:00 when easy riding comes before it?** NOTES.md asks this, and
   here is what it costs. With `--start 8000`, 45 s at 150 W and then 60 s at 450 W is one effort of
   0:01:45 at 321 W. With 50 s at 150 W, the climb is rightly 0:01:00 at 450 W, but the easy riding
   gets a dip and a row of its own: an "effort" of one second at 150 W. A coach who cuts out a climb
   with a little lead-in gets one or the other.
3. **Should a `--start` that equals the capacity change the capacity that fits?** NOTES.md says that
   it does. 220 s at 350 W prints 22,000 J, but `none` with `--start 20000`, though the balances are
   the same. A script that always passes `--start` would lose that answer.
4. **Should one long gap still go without a warning?** You settled that a meter that dies gets none.
   An hour whose power cells are empty after a minute at 200 W prints "No dips: the reserve stayed
   full", and nothing else. Two stray quotes in a column that isn't read do the same. With the note
   `"hill` at second 59 and `top"` at second 240, the rows between are one CSV cell, so three minutes
   at 450 W count as rest and it prints "No dips". A single stray quote is rejected.
