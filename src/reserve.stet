// The rider's anaerobic reserve (W′), and how each second of riding changes it.
import ./units { Amount, Joules, Watts }

pub type CriticalPower = Amount where it > 0, "must be above zero"
pub type Capacity = Amount where it > 0, "must be above zero"
pub data Rider { critical_power: CriticalPower, capacity: Capacity }

// A fraction from 0 to 1, counted in parts of `whole`.
const whole = 1_000_000_000_000_000
type Share = Int where 0 <= it <= whole

// Returns the balance at the end of each second, for a ride that begins with a full reserve.
pub fn Rider.balances(self, powers: [Watts]) -> List<Joules> {
  claim result.size == powers.size
  claim every balance in result { 0 <= balance <= @capacity }
  claim every second in 0..powers.size {
    result[second]
      == @after_second(if second == 0 { @capacity } else { result[second - 1] }, powers[second])
  }

  var balances = List<Joules>(), balance: Joules = @capacity
  for power in powers {
    balance = @after_second(balance, power)
    balances.push(balance)
  }

  balances
}

// A watt for a second is a joule. Effort on an empty reserve leaves no debt to pay back.
fn Rider.after_second(self, balance: Joules, power: Watts) -> Joules {
  require balance <= @capacity

  claim 0 <= result <= @capacity
  claim if power >= @critical_power { result == max(balance - (power - @critical_power), 0) }
  claim if power < @critical_power { result >= balance }

  if power >= @critical_power { return max(balance - (power - @critical_power), 0) }

  // Rounding down lets a long rest fill the reserve completely.
  missing = (@capacity - balance).mul_div(@share_still_missing(power), whole, :floor)
    else panic("a share is no more than the whole")
  @capacity - missing
}

// Returns how much of the spent reserve is still missing after a second at an easy power.
fn Rider.share_still_missing(self, power: Watts) -> Share {
  require power < @critical_power

  rate = F64((@critical_power - power).units) / F64(@capacity.units)
  ((-rate).exp() * F64(whole)).to_int(0, whole) else panic("exp(-rate) is from 0 to 1")
}
