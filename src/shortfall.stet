// The work that a ride asked of an empty reserve, which shows that the capacity is set too low.
import ./reserve { Rider }
import ./units { Watts, units_per_whole }

// Returns the joules above critical power that the reserve couldn't cover, rounded up. A long ride
// at the largest powers adds up to more than an Int holds.
pub fn work_on_empty(powers: [Watts], rider: Rider) -> i128 {
  balances = rider.balances(powers)
  var uncovered: i128 = 0
  for second, power in powers {
    before = if second == 0 { rider.capacity } else { balances[second - 1] }
    excess = power - rider.critical_power
    if excess > before { uncovered += (excess - before).units }
  }

  (uncovered + units_per_whole - 1) / units_per_whole
}
