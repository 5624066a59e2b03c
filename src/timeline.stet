// A ride as one rider rode it, second by second.
import ./reserve { Rider }
import ./units { Joules, Watts }

// Each second has a power, and the balance at its end. Only `new` can make one of these, so the
// balances are always this rider's, for these powers.
pub type Timeline {
  pub readonly powers: [Watts],
  pub readonly rider: Rider,
  pub readonly balances: List<Joules>,
}
  claim @balances == @rider.balances(@powers)

pub fn Timeline.new(powers: [Watts], rider: Rider) -> Timeline {
  claim result.powers == powers and result.rider == rider

  Timeline { powers, rider, balances: rider.balances(powers) }
}

// Returns the balance just before a second. For the ride's first, that's the starting balance.
pub fn Timeline.balance_before(self, second: Size) -> Joules {
  require second <= @balances.size

  if second == 0 { @rider.starting_balance() } else { @balances[second - 1] }
}
