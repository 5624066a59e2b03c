// Finds where the reserve dipped, and picks the deepest dips.
import ./reserve { Capacity }
import ./units { Joules }

const reported_dips = 3

// `start` is the first second of the fall, and `lowest_at` is the first second at the bottom. Both
// count from the start of the ride.
pub data Dip { start: Size, lowest_at: Size, lowest: Joules }

spec fn is_in_ride(dip: Dip, balances: [Joules]) -> Bool {
  dip.start <= dip.lowest_at < balances.size and balances[dip.lowest_at] == dip.lowest
}

spec fn outranks(dip: Dip, other: Dip) -> Bool {
  dip.lowest < other.lowest or (dip.lowest == other.lowest and dip.lowest_at < other.start)
}

// Returns up to three dips, deepest first. Of two that are equally deep, the earlier comes first.
pub fn deepest(balances: [Joules], capacity: Capacity) -> List<Dip> {
  proved require every balance in balances { balance <= capacity }

  spec all = find_all(balances, capacity)
  claim result.size == min(all.size, 3)
  claim every dip in result { all.has(dip) and is_in_ride(dip, balances) }
  claim every dip in result {
    result.count(each => each == dip) <= all.count(each => each == dip)
  }

  claim every rank in 1..result.size { outranks(result[rank - 1], result[rank]) }
  claim every dip in all {
    result.has(dip) or every shown in result { outranks(shown, dip) }
  }

  // However the ride is cut into dips, the coach sees its worst moment.
  claim every balance in balances {
    if balance < capacity { result.size > 0 and result[0].lowest <= balance }
  }

  var dips = find_all(balances, capacity)
  dips.sort_by(dip => (dip.lowest, dip.start))
  dips.truncate(reported_dips)
  dips
}

// Returns every dip, in the order that they happened.
fn find_all(balances: [Joules], capacity: Capacity) -> List<Dip> {
  proved require every balance in balances { balance <= capacity }

  claim every dip in result { is_in_ride(dip, balances) }
  claim every later in 0..result.size {
    every earlier in 0..later { result[earlier].lowest_at < result[later].start }
  }

  claim every balance in balances {
    balance == capacity or any dip in result { dip.lowest <= balance }
  }

  var dips = List<Dip>(), is_in_dip = false

  // The highest balance since the last dip, and the second after the latest time it was reached.
  var peak: Joules = capacity, after_peak: Size = 0

  for second, balance in balances {
    // The peak is a real swing above the last dip, so any fall back to that depth is noticed.
    invariant if not is_in_dip and peak != capacity {
      dips.size > 0 and is_real_swing(dips[dips.size - 1].lowest, peak, capacity)
    }

    invariant every dip in dips {
      dip.lowest_at < if is_in_dip { second } else { after_peak }
    }

    if is_in_dip {
      edit dip = dips[dips.size - 1]
      if balance < dip.lowest {
        dip = Dip { ..dip, lowest_at: second, lowest: balance }
      } else if is_real_swing(dip.lowest, balance, capacity) {
        is_in_dip = false
        peak = balance
        after_peak = second + 1
      }
    } else if balance >= peak {
      peak = balance
      after_peak = second + 1
    } else if is_real_swing(balance, peak, capacity) {
      dips.push(Dip { start: after_peak, lowest_at: second, lowest: balance })
      is_in_dip = true
    }
  }

  dips
}

// A rise or a fall only counts if it's at least a fifth of what's missing at its low end. Otherwise
// every pause in the pedaling would split one effort into dips of nearly the same depth.
fn is_real_swing(low: Joules, high: Joules, capacity: Capacity) -> Bool {
  high - low >= (capacity - low).div(5, :ceiling)
}
