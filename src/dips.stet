// Finds a ride's dips, which are its falls once the one that opens the ride has been mended.
import ./falls { Fall, is_in_ride }
import ./reserve { Rider }
import ./units { Joules }

// A dip is a fall as the coach is shown it. The two only differ at the ride's opening.
pub type Dip = Fall

// The dip's first second drains the reserve, unless it's the ride's first and none is lower.
pub spec fn opens_hard(dip: Dip, balances: [Joules], rider: Rider) -> Bool {
  before = balances.get(dip.start - 1) else rider.starting_balance()
  (balances.get(dip.start) is some(first) and first < before)
    or (dip.lowest_at == 0 and every balance in balances { dip.lowest <= balance })
}

// The fall's lowest is a first second at or below critical power, and a later second ends lower.
// The balance shows the power here: a harder second either lowers it or leaves it at zero, and no
// later one could end below zero.
spec fn is_lead_in(fall: Fall, balances: [Joules], rider: Rider) -> Bool {
  fall.lowest_at == 0
    and fall.lowest >= rider.starting_balance()
    and any balance in balances { balance < fall.lowest }
}

// The balance just before `start` is the highest yet, and doesn't get back there before `end`.
spec fn is_after_highest(start: Size, end: Size, balances: [Joules], opening: Joules) -> Bool {
  if not (start <= end <= balances.size) { return false }

  highest = if start == 0 { opening } else { balances[start - 1] }
  opening <= highest
    and (every second in 0..start { balances[second] <= highest })
    and every second in start..end { balances[second] < highest }
}

// Returns every dip, in the order that they happened. They're the ride's falls, but one that opens
// the ride may be no more than a part-spent start, or may have easy riding before its effort.
pub fn find(balances: [Joules], rider: Rider) -> List<Dip> {
  proved require every balance in balances { balance <= rider.capacity }

  spec found = falls.find(balances, rider.capacity)
  claim if found.first()?.start != 0 {
    result == found
  } else if is_lead_in(found[0], balances, rider) {
    result == found[1..]
  } else {
    result.size == found.size
      and result[1..] == found[1..]
      and result[0] == Dip { ..found[0], start: result[0].start }
      and is_after_highest(result[0].start, found[0].lowest_at, balances, rider.starting_balance())
  }

  claim every dip in result {
    is_in_ride(dip, balances) and opens_hard(dip, balances, rider)
  }

  claim every later in 0..result.size {
    every earlier in 0..later { result[earlier].lowest_at < result[later].start }
  }

  // Leaving out a lead-in loses neither the lowest balance nor an empty second.
  claim every second, balance in balances {
    balance == rider.capacity or any dip in result {
      dip.lowest <= balance and (balance > 0 or dip.start <= second)
    }
  }

  var dips = falls.find(balances, rider.capacity)
  first = dips.first() else return dips
  if first.start > 0 { return dips }

  opens_easy = first.lowest_at == 0 and first.lowest >= rider.starting_balance()
  if opens_easy and balances.any(balance => balance < first.lowest) {
    dips.remove(0)
  } else {
    dips[0].start = after_highest(balances[..first.lowest_at], rider.starting_balance())
  }

  dips
}

// Returns the second after the last time that the balance was at its highest. `opening` is the
// balance just before the first second.
fn after_highest(balances: [Joules], opening: Joules) -> Size {
  claim is_after_highest(result, balances.size, balances, opening)

  var highest = opening, after: Size = 0
  for second, balance in balances {
    // The answer is right for the seconds so far, and `highest` is the balance just before it.
    invariant is_after_highest(after, second, balances, opening)
    invariant highest == if after == 0 { opening } else { balances[after - 1] }

    if balance >= highest { (highest, after) = (balance, second + 1) }
  }

  after
}
