// Cuts a ride into the falls of its balance, with a recovery between each and the next.
import ./reserve { Capacity }
import ./units { Joules }

// `start` is the fall's first second, and `lowest_at` is its first second at the bottom. Both count
// from the start of the ride.
pub data Fall { start: Size, lowest_at: Size, lowest: Joules }

pub spec fn is_in_ride(fall: Fall, balances: [Joules]) -> Bool {
  fall.start <= fall.lowest_at < balances.size and balances[fall.lowest_at] == fall.lowest
}

// Whether a move between two balances is at least a fifth of what's missing at the lower one.
spec fn is_swing(low: Joules, high: Joules, capacity: Capacity) -> Bool {
  low < high and 5 * (high.units - low.units) >= capacity.units - low.units
}

// The balance from which a fall at `start` comes down. A part-spent start counts as a fall from
// full, since otherwise the ride's lowest balance could be in no fall.
spec fn top_of_fall(start: Size, balances: [Joules], capacity: Capacity) -> Joules {
  if 0 < start <= balances.size { balances[start - 1] } else { capacity }
}

// The fall swings down from the balance before it, never gets back there, and ends at its first
// second at the bottom. It has no swing up on the way, which would make it two falls.
spec fn is_one_fall(fall: Fall, balances: [Joules], capacity: Capacity) -> Bool {
  peak = top_of_fall(fall.start, balances, capacity)
  is_in_ride(fall, balances)
    and is_swing(fall.lowest, peak, capacity)
    and (every second in fall.start..fall.lowest_at { fall.lowest < balances[second] < peak })
    and every later in fall.start..fall.lowest_at {
      every earlier in fall.start..later {
        not is_swing(balances[earlier], balances[later], capacity)
      }
    }
}

// From the fall's bottom until `end`, nothing is lower, and there's no swing down that was missed.
spec fn recovers_until(fall: Fall, end: Size, balances: [Joules], capacity: Capacity) -> Bool {
  fall.lowest_at < end <= balances.size
    and (every second in fall.lowest_at..end { fall.lowest <= balances[second] })
    and every later in fall.lowest_at..end {
      every earlier in fall.lowest_at..later {
        not is_swing(balances[later], balances[earlier], capacity)
      }
    }
}

// The balance swings up from the fall, and is at its highest since then just before `start`.
spec fn peaks_before(fall: Fall, start: Size, balances: [Joules], capacity: Capacity) -> Bool {
  peak = top_of_fall(start, balances, capacity)
  recovers_until(fall, start, balances, capacity)
    and is_swing(fall.lowest, peak, capacity)
    and every second in fall.lowest_at..start { balances[second] <= peak }
}

// Returns every fall of the balance, in order, as if the reserve were full just before the ride.
pub fn find(balances: [Joules], capacity: Capacity) -> List<Fall> {
  proved require every balance in balances { balance <= capacity }

  // The reserve is full until the first fall, and from there on the ride is a fall and a recovery
  // by turns. That leaves only one way to cut it up.
  claim every second in 0..(result.first()?.start else balances.size) {
    balances[second] == capacity
  }

  claim every fall in result { is_one_fall(fall, balances, capacity) }
  claim every next in 1..result.size {
    peaks_before(result[next - 1], result[next].start, balances, capacity)
  }

  claim if result.last() is some(fall) { recovers_until(fall, balances.size, balances, capacity) }

  claim every later in 0..result.size {
    every earlier in 0..later { result[earlier].lowest_at < result[later].start }
  }

  claim every second, balance in balances {
    balance == capacity or any fall in result { fall.start <= second and fall.lowest <= balance }
  }

  var falls = List<Fall>(), is_falling = false

  // The highest balance since the last fall, and the second after the latest time it was reached.
  var peak: Joules = capacity, after_peak: Size = 0

  for second, balance in balances {
    // The peak is a real swing above the last fall, so any drop back to that depth is noticed.
    invariant if not is_falling and peak != capacity {
      falls.size > 0 and is_real_swing(falls[falls.size - 1].lowest, peak, capacity)
    }

    invariant every fall in falls {
      fall.lowest_at < if is_falling { second } else { after_peak }
    }

    invariant every fall in falls { is_one_fall(fall, balances, capacity) }
    invariant after_peak <= second and peak == top_of_fall(after_peak, balances, capacity)
    invariant falls.size > 0 or (not is_falling and peak == capacity and after_peak == second)

    // What's known of the seconds since the latest fall's bottom. In the fall, none has swung up
    // from it. After the fall, none has swung down from the peak.
    invariant if falls.last() is some(fall) {
      if is_falling {
        every at in fall.lowest_at..second {
          fall.lowest <= balances[at] and not is_swing(fall.lowest, balances[at], capacity)
        }
      } else {
        peaks_before(fall, after_peak, balances, capacity) and every at in after_peak..second {
          balances[at] < peak and not is_swing(balances[at], peak, capacity)
        }
      }
    }

    if is_falling {
      edit fall = falls[falls.size - 1]
      if balance < fall.lowest {
        fall = Fall { ..fall, lowest_at: second, lowest: balance }
      } else if is_real_swing(fall.lowest, balance, capacity) {
        is_falling = false
        peak = balance
        after_peak = second + 1
      }
    } else if balance >= peak {
      peak = balance
      after_peak = second + 1
    } else if is_real_swing(balance, peak, capacity) {
      falls.push(Fall { start: after_peak, lowest_at: second, lowest: balance })
      is_falling = true
    }
  }

  falls
}

// A rise or a fall only counts if it's at least a fifth of what's missing at its low end. Otherwise
// every pause in the pedaling would split one effort into falls of nearly the same depth.
fn is_real_swing(low: Joules, high: Joules, capacity: Capacity) -> Bool {
  high - low >= (capacity - low).div(5, :ceiling)
}
