# Reviews
The owner has since answered questions 1 to 7 below. NOTES.md has the rules as they stand.

## 2027-01-07, at 87504bd, after `--start`
**No bug found.** Question 1 below is the nearest thing to one.

### What was tried
- 2,500 generated rides, with gaps, ties and starts from 0 to full, against a model written apart
  from the program. The reports, debriefs, sparse warnings and cell counts all agreed, and equal
  balances had equal colors. One capacity that fits wasn't the smallest, as in question 1.
- About 80 odd files: byte-order marks, other line endings and encodings, quotes, time zones, leap
  seconds, odd numbers, a ride given twice and a file cut short. Also the edges of each option.
- The ride through a pipe or a link, the picture as the ride, and the ride's other names as the
  picture. Also a full standard output, two saves at once, and a run killed as it saved. No ride or
  old picture was harmed.
- 21 days with dates and seven columns (108 MB), which took about 2 s and 250 MB with `--debrief`.
- A picture with `--start`, looked at in a browser.

### For the owner to decide
Each example is at `--cp 250 --capacity 20000`, with `--debrief 50` where it has a debrief.

1. **Does your answer on rounding also cover ordinary rides with `--start`, and `none`?** Take 120 s
   at 150 W, then 100 s at 450 W. With `--start 8000`, the capacity that fits is `none`, though
   `--capacity 39081673330` leaves no work on empty. NOTES.md says that `none` means that no accepted
   capacity would. But in exact arithmetic `none` is right, and no rider has such a capacity, so
   this isn't counted as a bug. With `--start 8001` it prints 167,995,907 J, and 59 J less fits too.
2. **Should a climb be timed from 0:00:00 when easy riding comes before it?** NOTES.md asks this, and
   here is what it costs. With `--start 8000`, 45 s at 150 W and then 60 s at 450 W is one effort of
   0:01:45 at 321 W. With 50 s at 150 W, the climb is rightly 0:01:00 at 450 W, but the easy riding
   gets a dip and a row of its own: an "effort" of one second at 150 W. A coach who cuts out a climb
   with a little lead-in gets one or the other.
3. **Should a `--start` that equals the capacity change the capacity that fits?** NOTES.md says that
   it does. 220 s at 350 W prints 22,000 J, but `none` with `--start 20000`, though the balances are
   the same. A script that always passes `--start` would lose that answer.
4. **Should one long gap still go without a warning?** You settled that a meter that dies gets none.
   An hour whose power cells are empty after a minute at 200 W prints "No dips: the reserve stayed
   full", and nothing else. Two stray quotes in a column that isn't read do the same. With the note
   `"hill` at second 59 and `top"` at second 240, the rows between are one CSV cell, so three minutes
   at 450 W count as rest and it prints "No dips". A single stray quote is rejected.

## 2027-01-07, at 4ad076b, where the review above didn't look
**No bug found.** The four questions above are still open, and these add three.

### What was tried
- 1,200 generated rides, a third of them with a critical power and a capacity drawn from a millionth
  to 9 trillion. None panicked. Without `--start`, each report, debrief and picture was byte for
  byte that of the build from before `--start` (52266e6).
- The same rides with `--start`. `--debrief` changed neither the report nor the picture, and nor did
  writing the ride with dates in mixed time zones, across a leap day. Each picture was well-formed
  XML, and its badges, captions and time labels agreed with the report and the cells.
- 1,500 files with one bad row among blank rows, notes of several lines, and notes that look like
  rows. Each was rejected with the right line.
- Options in other orders, repeated or missing their value, and 27 ways to write `--start`. Odd file
  names, and a picture that's a folder, a pipe, a dangling link or a loop of links. Closed standard
  streams, a save that hits a file size limit, and a ride that's replaced while it's read.
- Input meant to be slow: a million columns, ten million blank rows, numbers of ten million digits,
  and 21 days of ever deeper dips or a start that's barely enough. None took over 2 s.
- The ramp at every joule from full to empty, which has no jump, and five hours in a browser. The
  picture of 21 days is 115 MB, and took a browser 41 s to open.

### For the owner to decide
Each example is at `--cp 250 --capacity 20000`.

5. **Should a short clip need 10 gaps to count as sparse?** You settled on 10 before `--start` made
   cut-out climbs a normal input. With `--start 8000`, 600 W from second 0 to second 45 is empty at
   0:00:22. Saved every fifth second, it has only 9 gaps, so it prints a lowest of 7,650 J (38%) and
   no warning, though 36 of its 46 seconds have no power. The rule also ignores how long gaps are:
   an hour with nine dropouts of three minutes each gets no warning.
6. **Should `-o` replace a file that isn't a picture?** Only the ride that's being read is protected.
   In a folder with mon.csv and tue.csv, leaving out the picture's name in `-o *.csv` reads tue.csv,
   replaces mon.csv with the SVG, and exits with 0. So does `cat ride.csv | tmp/main /dev/stdin -o
   ride.csv` to ride.csv, since the program can't see where a pipe comes from. Neither is counted as
   a bug, because the command line names that file as the output.
7. **Should an impossible power get a warning?** Take ten minutes at 200 W, with one reading of
   65535, which some recorders write for "no value". It prints a dip to 0 J, and `--debrief 50` adds
   a capacity that fits of 65,285 J, with no warning. The spec only rejects a negative power.
