// Finds where the reserve dipped, and picks the deepest dips.
import ./falls { Fall, is_in_ride }
import ./reserve { Capacity, Rider }
import ./units { Joules }

const reported_dips = 3

// A dip is a fall as the coach is shown it. The two only differ at the ride's opening.
pub type Dip = Fall

// `rank` is the dip's place among all of the ride's dips, where 1 is the deepest.
pub data RankedDip { rank: Size, dip: Dip }

pub type Percent = Int where 1 <= it <= 100, "must be from 1 to 100"

spec fn outranks(dip: Dip, other: Dip) -> Bool {
  dip.lowest < other.lowest or (dip.lowest == other.lowest and dip.lowest_at < other.start)
}

// The dip's first second drains the reserve, unless it's the ride's first and none is lower.
spec fn opens_hard(dip: Dip, balances: [Joules], rider: Rider) -> Bool {
  before = balances.get(dip.start - 1) else rider.starting_balance()
  (balances.get(dip.start) is some(first) and first < before)
    or (dip.lowest_at == 0 and every balance in balances { dip.lowest <= balance })
}

// Returns up to three dips, deepest first. Of two that are equally deep, the earlier comes first.
pub fn deepest(balances: [Joules], rider: Rider) -> List<Dip> {
  proved require every balance in balances { balance <= rider.capacity }

  spec all = find_all(balances, rider)
  claim result.size == min(all.size, 3)
  claim result == ranking(balances, rider)[..result.size]
  claim every dip in result { all.has(dip) and is_in_ride(dip, balances) }
  claim every dip in result {
    result.count(each => each == dip) <= all.count(each => each == dip)
  }

  claim every rank in 1..result.size { outranks(result[rank - 1], result[rank]) }
  claim every dip in all {
    result.has(dip) or every shown in result { outranks(shown, dip) }
  }

  // However the ride is cut into dips, the coach sees its worst moment.
  claim every balance in balances {
    if balance < rider.capacity { result.size > 0 and result[0].lowest <= balance }
  }

  var dips = ranking(balances, rider)
  prove every dip in dips {
    dips.count(each => each == dip) == all.count(each => each == dip)
  }

  dips.truncate(reported_dips)
  dips
}

spec fn is_below(dip: Dip, capacity: Capacity, percent: Percent) -> Bool {
  100 * dip.lowest.units < percent * capacity.units
}

// Returns the dips whose lowest balance is strictly below `percent` of the capacity, in the order
// that they happened.
pub fn below(balances: [Joules], rider: Rider, percent: Percent) -> List<RankedDip> {
  proved require every balance in balances { balance <= rider.capacity }

  // Every dip that's deep enough is listed once, and nothing else is.
  spec all = find_all(balances, rider)
  claim every listed in result {
    all.has(listed.dip)
      and is_below(listed.dip, rider.capacity, percent)
      and is_in_ride(listed.dip, balances)
      and opens_hard(listed.dip, balances, rider)
  }

  claim every dip in all {
    if is_below(dip, rider.capacity, percent) {
      any listed in result { listed.dip == dip }
    }
  }

  claim every later in 0..result.size {
    every earlier in 0..later { result[earlier].dip.lowest_at < result[later].dip.start }
  }

  // A rank is the dip's place among them all, so it's the report's if the dip is in the report.
  claim every listed in result { ranking(balances, rider).get(listed.rank - 1) == listed.dip }

  claim every listed in result {
    every index, shown in deepest(balances, rider) {
      (listed.rank == index + 1) == (listed.dip == shown)
    }
  }

  // However the ride is cut into dips, the list starts no later than its first empty second.
  claim every second, balance in balances {
    if balance == 0 { result.size > 0 and result[0].dip.start <= second }
  }

  by_depth = ranking(balances, rider)
  var found = List<RankedDip>()
  for index, dip in by_depth {
    invariant every listed in found { listed.rank <= index }
    invariant every listed in found { by_depth.get(listed.rank - 1) == listed.dip }
    invariant every at in 0..index {
      if is_below(by_depth[at], rider.capacity, percent) {
        any listed in found { listed.rank == at + 1 }
      }
    }

    if 100 * i128(dip.lowest.units) < percent * i128(rider.capacity.units) {
      found.push(RankedDip { rank: index + 1, dip })
    }
  }

  found.sort_by(listed => listed.dip.start)
  prove every later in 0..found.size {
    every earlier in 0..later { found[earlier].rank != found[later].rank }
  }

  found
}

// Returns every dip, deepest first.
fn ranking(balances: [Joules], rider: Rider) -> List<Dip> {
  proved require every balance in balances { balance <= rider.capacity }

  claim is_permutation(result, find_all(balances, rider))
  claim every later in 0..result.size {
    every earlier in 0..later { outranks(result[earlier], result[later]) }
  }

  var dips = find_all(balances, rider)
  dips.sort_by(dip => (dip.lowest, dip.start))
  dips
}

// The fall's lowest is a first second at or below critical power, and a later second ends lower.
// The balance shows the power here: a harder second either lowers it or leaves it at zero, and no
// later one could end below zero.
spec fn is_lead_in(fall: Fall, balances: [Joules], rider: Rider) -> Bool {
  fall.lowest_at == 0
    and fall.lowest >= rider.starting_balance()
    and any balance in balances { balance < fall.lowest }
}

// The balance just before `start` is the highest yet, and doesn't get back there before `end`.
spec fn is_after_highest(start: Size, end: Size, balances: [Joules], opening: Joules) -> Bool {
  if not (start <= end <= balances.size) { return false }

  highest = if start == 0 { opening } else { balances[start - 1] }
  opening <= highest
    and (every second in 0..start { balances[second] <= highest })
    and every second in start..end { balances[second] < highest }
}

// Returns every dip, in the order that they happened. They're the ride's falls, but one that opens
// the ride may be no more than a part-spent start, or may have easy riding before its effort.
fn find_all(balances: [Joules], rider: Rider) -> List<Dip> {
  proved require every balance in balances { balance <= rider.capacity }

  spec found = falls.find(balances, rider.capacity)
  claim if found.first()?.start != 0 {
    result == found
  } else if is_lead_in(found[0], balances, rider) {
    result == found[1..]
  } else {
    result.size == found.size
      and result[1..] == found[1..]
      and result[0] == Dip { ..found[0], start: result[0].start }
      and is_after_highest(result[0].start, found[0].lowest_at, balances, rider.starting_balance())
  }

  claim every dip in result {
    is_in_ride(dip, balances) and opens_hard(dip, balances, rider)
  }

  claim every later in 0..result.size {
    every earlier in 0..later { result[earlier].lowest_at < result[later].start }
  }

  // Leaving out a lead-in loses neither the lowest balance nor an empty second.
  claim every second, balance in balances {
    balance == rider.capacity or any dip in result {
      dip.lowest <= balance and (balance > 0 or dip.start <= second)
    }
  }

  var dips = falls.find(balances, rider.capacity)
  first = dips.first() else return dips
  if first.start > 0 { return dips }

  opens_easy = first.lowest_at == 0 and first.lowest >= rider.starting_balance()
  if opens_easy and balances.any(balance => balance < first.lowest) {
    dips.remove(0)
  } else {
    dips[0].start = after_highest(balances[..first.lowest_at], rider.starting_balance())
  }

  dips
}

// Returns the second after the last time that the balance was at its highest. `opening` is the
// balance just before the first second.
fn after_highest(balances: [Joules], opening: Joules) -> Size {
  claim is_after_highest(result, balances.size, balances, opening)

  var highest = opening, after: Size = 0
  for second, balance in balances {
    // The answer is right for the seconds so far, and `highest` is the balance just before it.
    invariant is_after_highest(after, second, balances, opening)
    invariant highest == if after == 0 { opening } else { balances[after - 1] }

    if balance >= highest { (highest, after) = (balance, second + 1) }
  }

  after
}
