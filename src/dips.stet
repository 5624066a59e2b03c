// Finds where the reserve dipped, and picks the deepest dips.
import ./reserve { Capacity }
import ./units { Joules }

const reported_dips = 3

// `start` is the first second of the fall, and `lowest_at` is the first second at the bottom. Both
// count from the start of the ride.
pub data Dip { start: Size, lowest_at: Size, lowest: Joules }

// `rank` is the dip's place among all of the ride's dips, where 1 is the deepest.
pub data RankedDip { rank: Size, dip: Dip }

pub type Percent = Int where 1 <= it <= 100, "must be from 1 to 100"

spec fn is_in_ride(dip: Dip, balances: [Joules]) -> Bool {
  dip.start <= dip.lowest_at < balances.size and balances[dip.lowest_at] == dip.lowest
}

spec fn outranks(dip: Dip, other: Dip) -> Bool {
  dip.lowest < other.lowest or (dip.lowest == other.lowest and dip.lowest_at < other.start)
}

// Returns up to three dips, deepest first. Of two that are equally deep, the earlier comes first.
pub fn deepest(balances: [Joules], capacity: Capacity) -> List<Dip> {
  proved require every balance in balances { balance <= capacity }

  spec all = find_all(balances, capacity)
  claim result.size == min(all.size, 3)
  claim result == ranking(balances, capacity)[..result.size]
  claim every dip in result { all.has(dip) and is_in_ride(dip, balances) }
  claim every dip in result {
    result.count(each => each == dip) <= all.count(each => each == dip)
  }

  claim every rank in 1..result.size { outranks(result[rank - 1], result[rank]) }
  claim every dip in all {
    result.has(dip) or every shown in result { outranks(shown, dip) }
  }

  // However the ride is cut into dips, the coach sees its worst moment.
  claim every balance in balances {
    if balance < capacity { result.size > 0 and result[0].lowest <= balance }
  }

  var dips = ranking(balances, capacity)
  prove every dip in dips {
    dips.count(each => each == dip) == all.count(each => each == dip)
  }

  dips.truncate(reported_dips)
  dips
}

spec fn is_below(dip: Dip, capacity: Capacity, percent: Percent) -> Bool {
  100 * dip.lowest.units < percent * capacity.units
}

// Returns the dips whose lowest balance is strictly below `percent` of the capacity, in the order
// that they happened.
pub fn below(balances: [Joules], capacity: Capacity, percent: Percent) -> List<RankedDip> {
  proved require every balance in balances { balance <= capacity }

  // Every dip that's deep enough is listed once, and nothing else is.
  spec all = find_all(balances, capacity)
  claim every listed in result {
    all.has(listed.dip)
      and is_below(listed.dip, capacity, percent)
      and is_in_ride(listed.dip, balances)
  }

  claim every dip in all {
    if is_below(dip, capacity, percent) {
      any listed in result { listed.dip == dip }
    }
  }

  claim every later in 0..result.size {
    every earlier in 0..later { result[earlier].dip.lowest_at < result[later].dip.start }
  }

  // A rank is the dip's place among them all, so it's the report's if the dip is in the report.
  claim every listed in result {
    ranking(balances, capacity).get(listed.rank - 1) == listed.dip
  }

  claim every listed in result {
    every index, shown in deepest(balances, capacity) {
      (listed.rank == index + 1) == (listed.dip == shown)
    }
  }

  // However the ride is cut into dips, the list starts no later than its first empty second.
  claim every second, balance in balances {
    if balance == 0 { result.size > 0 and result[0].dip.start <= second }
  }

  by_depth = ranking(balances, capacity)
  var found = List<RankedDip>()
  for index, dip in by_depth {
    invariant every listed in found { listed.rank <= index }
    invariant every listed in found { by_depth.get(listed.rank - 1) == listed.dip }
    invariant every later in 0..found.size {
      every earlier in 0..later { found[earlier].rank < found[later].rank }
    }

    invariant every at in 0..index {
      if is_below(by_depth[at], capacity, percent) {
        any listed in found { listed.rank == at + 1 }
      }
    }

    if 100 * i128(dip.lowest.units) < percent * i128(capacity.units) {
      found.push(RankedDip { rank: index + 1, dip })
    }
  }

  found.sort_by(listed => listed.dip.start)
  prove every later in 0..found.size {
    every earlier in 0..later { found[earlier].rank != found[later].rank }
  }

  prove every later in 0..found.size {
    every earlier in 0..later { found[earlier].dip != found[later].dip }
  }

  prove every one in all {
    every other in all {
      one == other or one.lowest_at < other.start or other.lowest_at < one.start
    }
  }

  found
}

// Returns every dip, deepest first.
fn ranking(balances: [Joules], capacity: Capacity) -> List<Dip> {
  proved require every balance in balances { balance <= capacity }

  claim is_permutation(result, find_all(balances, capacity))
  claim every later in 0..result.size {
    every earlier in 0..later { outranks(result[earlier], result[later]) }
  }

  var dips = find_all(balances, capacity)
  dips.sort_by(dip => (dip.lowest, dip.start))
  dips
}

// Whether a move between two balances is at least a fifth of what's missing at the lower one.
spec fn is_swing(low: Joules, high: Joules, capacity: Capacity) -> Bool {
  low < high and 5 * (high.units - low.units) >= capacity.units - low.units
}

// A part-spent start counts as a fall from full, so that the ride opens in a dip. Otherwise its
// lowest balance could be in none.
spec fn balance_before(second: Size, balances: [Joules], capacity: Capacity) -> Joules {
  if 0 < second <= balances.size { balances[second - 1] } else { capacity }
}

// The dip swings down from the balance before it, never gets back there, and ends at its first
// second at the bottom. It has no swing up on the way, which would make it two dips.
spec fn is_one_fall(dip: Dip, balances: [Joules], capacity: Capacity) -> Bool {
  peak = balance_before(dip.start, balances, capacity)
  is_in_ride(dip, balances)
    and is_swing(dip.lowest, peak, capacity)
    and (every second in dip.start..dip.lowest_at { dip.lowest < balances[second] < peak })
    and every later in dip.start..dip.lowest_at {
      every earlier in dip.start..later {
        not is_swing(balances[earlier], balances[later], capacity)
      }
    }
}

// From the dip's bottom until `end`, nothing is lower, and there's no swing down that was missed.
spec fn recovers_until(dip: Dip, end: Size, balances: [Joules], capacity: Capacity) -> Bool {
  dip.lowest_at < end <= balances.size
    and (every second in dip.lowest_at..end { dip.lowest <= balances[second] })
    and every later in dip.lowest_at..end {
      every earlier in dip.lowest_at..later {
        not is_swing(balances[later], balances[earlier], capacity)
      }
    }
}

// The balance swings up from the dip, and is at its highest since then just before `start`.
spec fn peaks_before(dip: Dip, start: Size, balances: [Joules], capacity: Capacity) -> Bool {
  peak = balance_before(start, balances, capacity)
  recovers_until(dip, start, balances, capacity)
    and is_swing(dip.lowest, peak, capacity)
    and every second in dip.lowest_at..start { balances[second] <= peak }
}

// Returns every dip, in the order that they happened.
fn find_all(balances: [Joules], capacity: Capacity) -> List<Dip> {
  proved require every balance in balances { balance <= capacity }

  // The reserve is full until the first dip, and from there on the ride is a fall and a recovery by
  // turns. That leaves only one way to cut it up.
  claim every second in 0..(result.first()?.start else balances.size) {
    balances[second] == capacity
  }

  claim every dip in result { is_one_fall(dip, balances, capacity) }
  claim every next in 1..result.size {
    peaks_before(result[next - 1], result[next].start, balances, capacity)
  }

  claim if result.last() is some(dip) { recovers_until(dip, balances.size, balances, capacity) }

  claim every later in 0..result.size {
    every earlier in 0..later { result[earlier].lowest_at < result[later].start }
  }

  claim every second, balance in balances {
    balance == capacity or any dip in result { dip.start <= second and dip.lowest <= balance }
  }

  var dips = List<Dip>(), is_in_dip = false

  // The highest balance since the last dip, and the second after the latest time it was reached.
  var peak: Joules = capacity, after_peak: Size = 0

  for second, balance in balances {
    // The peak is a real swing above the last dip, so any fall back to that depth is noticed.
    invariant if not is_in_dip and peak != capacity {
      dips.size > 0 and is_real_swing(dips[dips.size - 1].lowest, peak, capacity)
    }

    invariant every dip in dips {
      dip.lowest_at < if is_in_dip { second } else { after_peak }
    }

    invariant every dip in dips { is_one_fall(dip, balances, capacity) }
    invariant after_peak <= second and peak == balance_before(after_peak, balances, capacity)
    invariant dips.size > 0 or (not is_in_dip and peak == capacity and after_peak == second)

    // What's known of the seconds since the latest dip's bottom. In the dip, none has swung up from
    // it. After the dip, none has swung down from the peak.
    invariant if dips.last() is some(dip) {
      if is_in_dip {
        every at in dip.lowest_at..second {
          dip.lowest <= balances[at] and not is_swing(dip.lowest, balances[at], capacity)
        }
      } else {
        peaks_before(dip, after_peak, balances, capacity) and every at in after_peak..second {
          balances[at] < peak and not is_swing(balances[at], peak, capacity)
        }
      }
    }

    if is_in_dip {
      edit dip = dips[dips.size - 1]
      if balance < dip.lowest {
        dip = Dip { ..dip, lowest_at: second, lowest: balance }
      } else if is_real_swing(dip.lowest, balance, capacity) {
        is_in_dip = false
        peak = balance
        after_peak = second + 1
      }
    } else if balance >= peak {
      peak = balance
      after_peak = second + 1
    } else if is_real_swing(balance, peak, capacity) {
      dips.push(Dip { start: after_peak, lowest_at: second, lowest: balance })
      is_in_dip = true
    }
  }

  dips
}

// A rise or a fall only counts if it's at least a fifth of what's missing at its low end. Otherwise
// every pause in the pedaling would split one effort into dips of nearly the same depth.
fn is_real_swing(low: Joules, high: Joules, capacity: Capacity) -> Bool {
  high - low >= (capacity - low).div(5, :ceiling)
}
