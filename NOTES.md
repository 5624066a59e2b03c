# Notes

## Open questions
- **Which recovery formula?** SPEC.md only says "exponentially". We use Skiba's differential model
  (2015), which needs nothing but the two numbers that the coach gives: each second below critical
  power multiplies what's missing from the reserve by exp(-(critical power - power) / capacity).
- **What is one dip?** The reserve seldom refills between efforts, and real power crosses critical
  power every few seconds, so neither makes a useful boundary. We say that a dip ends once the rider
  has won back a fifth of what was missing at its lowest point. A later fall is a new dip once it
  accounts for a fifth of what's then missing. Any fall from a full reserve is a dip. So a set of
  intervals with short rests is one dip, and a small surge, an hour at exactly critical power and
  then a sprint is one dip that starts at the surge.
- **Which dips are deepest when several empty the reserve?** They tie at zero, so we print the first
  three. Ranking them by their time at zero would show a later, harder effort.
- **Should a sparse recording get a warning?** SPEC.md counts every gap as rest, and we do so
  silently. Ten minutes at 400 W empty a reserve of 20,000 J at a critical power of 250 W, but
  bottom out at 84% if the recorder only saves every fifth second. Milliseconds that count from zero
  are read as seconds, with the same effect. We could warn when most seconds have no reading.
- **Which file format?** SPEC.md names none. We read CSV with commas, and a date and time needs its
  Z or offset. Semicolons, and times such as `2027-01-07 09:30:00`, are rejected.
- **How long may a ride be?** SPEC.md wants a cell for every second and gives no limit, but each day
  adds about 5.5 MB to the picture, and decades use up the memory or the disk. We reject a reading
  that's more than 366 days after the first. Within that, a gap of more than a day only gets a
  warning, so a date that's a year out still makes a picture of 2 GB. A lower limit would stop that.

## Rules that must always hold
1. The balance is never above the capacity and never below zero, at any second.
2. Riding above critical power drains the reserve by the excess, and riding below it never does.
   Below it the reserve refills, at a rate that comes from the rider's own two numbers.
3. The strip has exactly one cell for each second from the first timestamp to the last, and a
   second with no reading counts as rest at zero watts.
4. A reading that isn't later than the one before it, or whose power is negative, is rejected with
   its line number. No reading is ever dropped from a ride that's accepted.
5. Two cells with the same balance get the same color.
6. The dips that are printed are the deepest, and the ride's lowest balance is never missed.
7. The picture never replaces the ride file, and a run that's refused leaves an old picture alone.
8. A reading that's more than 366 days after the first is rejected with its line number.

## Other rules
- A ride starts with a full reserve, and a cell shows the balance at the end of its second.
- At exactly critical power the balance holds. Effort on an empty reserve leaves no debt.
- A dip starts at the first second of its fall from the highest balance since the dip before.
- Dips rank by their lowest balance, and ties go to the earlier. A ride may have fewer than three.
- An easy second rounds the balance up to the next millionth of a joule, so that a long rest fills
  the reserve. That adds less than 0.004 J in an hour.
- Printed joules and percentages are rounded down.
- An empty power cell is a gap in the recording, so it counts as zero watts.
- A power below zero is rejected however small it is, but -0 is zero.
- Blank rows are skipped, but they and the header count toward line numbers.
- The first bad line rejects the whole ride, and so does a file with no readings.
- A timestamp with a fraction of a second is rejected, and so is a mix of seconds and dates.
- A leap second counts as the second after it, so a file that has both is rejected at the latter.
- Critical power and capacity must be above zero. Power is rounded to a millionth of a watt.
- To fit their types, watts and joules stop at about 9 trillion, and timestamps at a trillion.
- The strip wraps every ten minutes, and a cell's color goes by its share of the capacity.
