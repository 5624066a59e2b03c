// Finds a ride's dips. They're its falls, except that one that opens the ride needs mending.
import ./falls { Fall, is_in_ride }
import ./timeline { Timeline }
import ./units { Joules }

// A dip is a fall as the coach is shown it.
pub type Dip = Fall

// The dip's first second drains the reserve, unless it's the ride's first and none is lower.
pub spec fn opens_hard(dip: Dip, timeline: Timeline) -> Bool {
  balances = timeline.balances
  before = balances.get(dip.start - 1) else timeline.rider.starting_balance()
  (balances.get(dip.start) is some(first) and first < before)
    or (dip.lowest_at == 0 and every balance in balances { dip.lowest <= balance })
}

// The fall's lowest is a first second at or below critical power, and a later second ends lower.
spec fn is_lead_in(fall: Fall, timeline: Timeline) -> Bool {
  fall.lowest_at == 0
    and (timeline.powers.first() is some(power) and power <= timeline.rider.critical_power)
    and any balance in timeline.balances { balance < fall.lowest }
}

// The balance just before `start` is the highest yet, and doesn't get back there before `end`.
spec fn is_after_highest(start: Size, end: Size, balances: [Joules], opening: Joules) -> Bool {
  if not (start <= end <= balances.size) { return false }

  highest = if start == 0 { opening } else { balances[start - 1] }
  opening <= highest
    and (every second in 0..start { balances[second] <= highest })
    and every second in start..end { balances[second] < highest }
}

// Returns every dip, in the order that they happened.
pub fn find(timeline: Timeline) -> List<Dip> {
  spec balances = timeline.balances
  spec rider = timeline.rider
  spec all_falls = falls.find(balances, rider.capacity)
  claim if all_falls.first()?.start != 0 {
    result == all_falls
  } else if is_lead_in(all_falls[0], timeline) {
    result == all_falls[1..]
  } else {
    result.size == all_falls.size
      and result[1..] == all_falls[1..]
      and result[0] == Dip { ..all_falls[0], start: result[0].start }
      and is_after_highest(result[0].start, result[0].lowest_at, balances, rider.starting_balance())
  }

  claim every dip in result { is_in_ride(dip, balances) and opens_hard(dip, timeline) }
  claim every later in 0..result.size {
    every earlier in 0..later { result[earlier].lowest_at < result[later].start }
  }

  // Leaving out a lead-in loses neither the lowest balance nor an empty second.
  claim every second, balance in balances {
    balance == rider.capacity or any dip in result {
      dip.lowest <= balance and (balance > 0 or dip.start <= second)
    }
  }

  var dips = falls.find(timeline.balances, timeline.rider.capacity)
  if dips.first() is some(fall) and fall.start == 0 {
    if opening_dip(fall, timeline) is some(dip) { dips[0] = dip } else { dips.remove(0) }
  }

  dips
}

// Falls are found as if the ride began full, so the one that opens it may be no more than a
// part-spent start, or may have easy riding before its effort. Returns the dip that's left of it.
fn opening_dip(fall: Fall, timeline: Timeline) -> Dip? {
  // An easy opening is only kept if it has the ride's lowest balance, which must never be missed.
  is_only_easy = fall.lowest_at == 0 and timeline.powers[0] <= timeline.rider.critical_power
  if is_only_easy and timeline.balances.any(balance => balance < fall.lowest) { return none }

  Dip { ..fall, start: after_highest(fall.lowest_at, timeline) }
}

// Returns the second after the last time that the balance was at its highest before `end`, counting
// the starting balance.
fn after_highest(end: Size, timeline: Timeline) -> Size {
  require end <= timeline.balances.size

  spec opening = timeline.rider.starting_balance()
  claim is_after_highest(result, end, timeline.balances, opening)

  var after: Size = 0
  for second in 0..end {
    // The answer is right for the seconds so far.
    invariant is_after_highest(after, second, timeline.balances, opening)

    if timeline.balances[second] >= timeline.balance_before(after) { after = second + 1 }
  }

  after
}
