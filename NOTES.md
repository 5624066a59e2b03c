# Notes

## Open questions
- **Which recovery formula?** SPEC.md only says "exponentially". We use Skiba's differential model
  (2015), which needs nothing but the two numbers that the coach gives: each second below critical
  power multiplies what's missing from the reserve by exp(-(critical power - power) / capacity).
- **What is one dip?** The reserve seldom refills between efforts, and real power crosses critical
  power every few seconds, so neither makes a useful boundary. We say that a dip ends once the rider
  has won back a fifth of what was missing at its lowest point. A later fall is a new dip once it
  accounts for a fifth of what's then missing. Any fall from a full reserve is a dip.
- **Which file format?** SPEC.md names none. We read CSV.

## Rules that must always hold
1. The balance is never above the capacity and never below zero, at any second.
2. Riding above critical power drains the reserve by the excess, and riding below it never does.
3. The strip has exactly one cell for each second from the first timestamp to the last, and a
   second with no reading counts as rest at zero watts.
4. A reading that isn't later than the one before it, or whose power is negative, is rejected with
   its line number.
5. Two cells with the same balance get the same color.
6. The dips that are printed are the deepest, and the ride's lowest balance is never missed.
7. The picture never replaces the ride file, and a run that's refused leaves an old picture alone.
