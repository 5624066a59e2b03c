// The rider's anaerobic reserve (W′), and how each second of riding changes it.
import ./units { Amount, Joules, Watts }

pub type CriticalPower = Amount where it > 0, "must be above zero"
pub type Capacity = Amount where it > 0, "must be above zero"

// `start` is the balance just before the ride's first second, or none for a full reserve.
pub data Rider { critical_power: CriticalPower, capacity: Capacity, start: Joules? = none }
  where (start else capacity) <= capacity

pub fn Rider.starting_balance(self) -> Joules { @start else @capacity }

// A fraction from 0 to 1, counted in parts of `whole`.
const whole = 1_000_000_000_000_000
type Share = Int where 0 <= it <= whole

// How many parts a share that's worked out in floats can be off by. Dropping the fraction loses up
// to one, and the floats' own rounding less than half of one.
const max_error = 2

// Returns the balance at the end of each second.
pub fn Rider.balances(self, powers: [Watts]) -> List<Joules> {
  claim result.size == powers.size
  claim every balance in result { 0 <= balance <= @capacity }
  claim every second in 0..powers.size {
    before = if second == 0 { @start else @capacity } else { result[second - 1] }
    result[second] == @after_second(before, powers[second])
  }

  // The balance falls just in the seconds above critical power, for as long as there's any left.
  claim every second in 0..powers.size {
    before = if second == 0 { @start else @capacity } else { result[second - 1] }
    (result[second] < before) == (powers[second] > @critical_power and before > 0)
  }

  var balances = List<Joules>(), balance = @starting_balance()
  for power in powers {
    balance = @after_second(balance, power)
    balances.push(balance)
  }

  balances
}

// On the same ride, a rider who starts with more never has less. One with no start begins full.
pub proof fn more_is_never_less(rider: Rider, other: Rider, powers: [Watts], second: Size) {
  require rider.critical_power == other.critical_power, rider.capacity == other.capacity
  require (rider.start else rider.capacity) >= (other.start else other.capacity)
  require second < powers.size

  claim if rider.balances(powers) returns more {
    if other.balances(powers) returns less { more[second] >= less[second] }
  }

  if second > 0 { more_is_never_less(rider, other, powers, second - 1) }
}

// A watt for a second is a joule. Effort on an empty reserve leaves no debt to pay back.
fn Rider.after_second(self, balance: Joules, power: Watts) -> Joules {
  require balance <= @capacity

  claim 0 <= result <= @capacity
  claim if power >= @critical_power { result == max(balance - (power - @critical_power), 0) }
  claim if power < @critical_power { result >= balance }

  // An easy second multiplies what's missing by exp(-spare / capacity). A proof can't follow exp,
  // so this holds it between two fractions, which are 0.9875 and 0.9877 for 250 W and 20,000 J.
  // Each side allows for the share's error, and the lower one for rounding down to a millionth.
  spec capacity = @capacity.units
  spec spare = @critical_power.units - power.units
  spec was_missing = capacity - balance.units
  spec is_missing = capacity - result.units
  claim if spare > 0 {
    (is_missing + 1) * whole * capacity
      > was_missing * (whole * (capacity - spare) - max_error * capacity)
  }

  claim if spare > 0 {
    is_missing * whole * (capacity + spare)
      <= was_missing * (whole * capacity + max_error * (capacity + spare))
  }

  // Easy riding always wins something back, but not more energy than the rider had to spare. The
  // share's error only spoils that for a reserve thousands of times larger than any rider's.
  claim if spare > 0 and was_missing > 0 and @capacity <= 100_000_000 {
    0 < result.units - balance.units <= spare + 1
  }

  if power >= @critical_power { return max(balance - (power - @critical_power), 0) }

  // Rounding down lets a long rest fill the reserve completely.
  share = decay((@critical_power - power).units, @capacity.units)
  missing = (@capacity - balance).mul_div(share, whole, :floor)
    else panic("a share is no more than the whole")
  proof bounds_carry_over(was_missing, missing.units, share, spare, capacity)
  @capacity - missing
}

// The bounds on a share also bound that share of an amount, rounded down.
proof fn bounds_carry_over(amount: Int, part: Int, share: Int, spare: Int, capacity: Int) {
  require amount >= 0, spare > 0, capacity > 0
  require part * whole <= amount * share < (part + 1) * whole
  require (share + max_error) * capacity >= whole * (capacity - spare)
  require (share - max_error) * (capacity + spare) <= whole * capacity

  claim (part + 1) * whole * capacity > amount * (whole * (capacity - spare) - max_error * capacity)
  claim part * whole * (capacity + spare)
    <= amount * (whole * capacity + max_error * (capacity + spare))

  prove (part + 1) * whole * capacity > amount * share * capacity
}

// Returns exp(-rate), where the rate is `numerator / denominator`.
fn decay(numerator: Int, denominator: Int) -> Share {
  require numerator > 0, denominator > 0

  // It's from 1 - rate to 1 / (1 + rate). This is all that the proofs know about exp, and they only
  // know it because it's checked on every call.
  claim (result + max_error) * denominator >= whole * (denominator - numerator)
  claim (result - max_error) * (denominator + numerator) <= whole * denominator

  rate = F64(numerator) / F64(denominator)
  share = ((-rate).exp() * F64(whole)).to_int(0, whole) else panic("exp(-rate) is from 0 to 1")
  (top, bottom) = (i128(numerator), i128(denominator))
  if (share + max_error) * bottom < whole * (bottom - top) { panic("exp(-rate) >= 1 - rate") }
  if (share - max_error) * (bottom + top) > whole * bottom { panic("exp(-rate) <= 1 / (1 + rate)") }
  share
}
