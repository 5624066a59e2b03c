// The work that a ride asked of an empty reserve, which shows that the capacity or the start is too
// low.
import ./reserve { Rider }
import ./timeline { Timeline }
import ./units { Amount, Joules, Watts, units_per_whole }

// The largest whole number that `--capacity` accepts.
const max_capacity = Int.max_value() / units_per_whole
pub type WholeCapacity = Int where 1 <= it <= max_capacity

// The millionths of a joule that the reserve couldn't cover, in the seconds before `end`.
spec fn uncovered_before(end: Int, powers: [Watts], balances: [Joules], rider: Rider) -> Int {
  range_list(0, end).sum(second => {
    before = balances.get(second - 1) else rider.start else rider.capacity
    max((powers.get(second) else 0).units - rider.critical_power.units - before.units, 0)
  })
}

// Returns the joules above critical power that the reserve couldn't cover, rounded up. A long ride
// at the largest powers adds up to more than an Int holds.
pub fn work_on_empty(timeline: Timeline) -> i128 {
  spec exact =
    uncovered_before(timeline.powers.size, timeline.powers, timeline.balances, timeline.rider)
  claim (result - 1) * 1_000_000 < exact <= result * 1_000_000

  var uncovered: i128 = 0
  for second, power in timeline.powers {
    before = timeline.balance_before(second)
    excess = power - timeline.rider.critical_power
    if excess > before { uncovered += (excess - before).units }
  }

  (uncovered + units_per_whole - 1) / units_per_whole
}

// Whether `--capacity` accepts this many joules, beside that `--start`.
spec fn is_accepted(joules: Int, start: Joules?) -> Bool {
  1 <= joules <= 9_223_372_036_854 and (start else 0).units <= joules * 1_000_000
}

spec fn is_enough(joules: Int, powers: [Watts], rider: Rider) -> Bool {
  if not is_accepted(joules, rider.start) { return false }

  capacity = Amount.units(joules * 1_000_000)
  work_on_empty(Timeline(powers, Rider { ..rider, capacity })) == 0
}

// Returns the smallest capacity, in whole joules, that leaves no work on empty at the rider's
// critical power and start. Recovery depends on the capacity, so each one that's tried takes a pass
// over the ride. A larger reserve never has a lower balance, apart from rounding, which lets the
// search halve its range each time.
pub fn capacity_that_fits(powers: [Watts], rider: Rider) -> Int? {
  // What's printed can be given as `--capacity`, and then there's no work on empty. With a joule
  // less, there is, or else the command line is refused.
  claim if result is some(joules) {
    is_enough(joules, powers, rider) and not is_enough(joules - 1, powers, rider)
  }

  claim (result is none) == not is_enough(9_223_372_036_854, powers, rider)

  if not fits(max_capacity, powers, rider) { return none }

  var too_small = 0, large_enough = max_capacity
  while large_enough - too_small > 1 {
    // A real capacity is tiny beside the largest, so climbing from below saves half of the passes.
    guess = min((too_small + large_enough) / 2, 256 * (too_small + 1))
    if fits(guess, powers, rider) { large_enough = guess } else { too_small = guess }
  }

  large_enough
}

fn fits(joules: WholeCapacity, powers: [Watts], rider: Rider) -> Bool {
  capacity = Amount.units(joules * units_per_whole)
  if rider.start is some(start) and start > capacity { return false }
  work_on_empty(Timeline(powers, Rider { ..rider, capacity })) == 0
}
