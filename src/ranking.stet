// Ranks a ride's dips, and picks those for the report and for the debrief.
import ./dips { Dip, opens_hard }
import ./falls { is_in_ride }
import ./reserve { Capacity }
import ./timeline { Timeline }

const reported_dips = 3

// `rank` is the dip's place among all of the ride's dips, where 1 is the deepest.
pub data RankedDip { rank: Size, dip: Dip }

pub type Percent = Int where 1 <= it <= 100, "must be from 1 to 100"

spec fn outranks(dip: Dip, other: Dip) -> Bool {
  dip.lowest < other.lowest or (dip.lowest == other.lowest and dip.lowest_at < other.start)
}

// Returns up to three dips, deepest first. Of two that are equally deep, the earlier comes first.
pub fn deepest(timeline: Timeline) -> List<Dip> {
  // They're the first in the ranking, whose own claims say that it has every dip once, in order.
  claim result.size == min(dips.find(timeline).size, 3)
  claim result == by_depth(timeline)[..result.size]
  claim every dip in result { is_in_ride(dip, timeline.balances) }

  // However the ride is cut into dips, the coach sees its worst moment.
  claim every balance in timeline.balances {
    if balance < timeline.rider.capacity { result.size > 0 and result[0].lowest <= balance }
  }

  var ranked = by_depth(timeline)
  ranked.truncate(reported_dips)
  ranked
}

spec fn is_below(dip: Dip, capacity: Capacity, percent: Percent) -> Bool {
  100 * dip.lowest.units < percent * capacity.units
}

// Returns the dips whose lowest balance is strictly below `percent` of the capacity, in the order
// that they happened.
pub fn below(timeline: Timeline, percent: Percent) -> List<RankedDip> {
  // Every dip that's deep enough is listed once, and nothing else is.
  spec all = dips.find(timeline)
  claim every listed in result {
    all.has(listed.dip)
      and is_below(listed.dip, timeline.rider.capacity, percent)
      and is_in_ride(listed.dip, timeline.balances)
      and opens_hard(listed.dip, timeline)
  }

  claim every dip in all {
    if is_below(dip, timeline.rider.capacity, percent) {
      any listed in result { listed.dip == dip }
    }
  }

  claim every later in 0..result.size {
    every earlier in 0..later { result[earlier].dip.lowest_at < result[later].dip.start }
  }

  // A rank is the dip's place among them all, so it's the report's if the dip is in the report.
  claim every listed in result { by_depth(timeline).get(listed.rank - 1) == listed.dip }

  claim every listed in result {
    every index, shown in deepest(timeline) { (listed.rank == index + 1) == (listed.dip == shown) }
  }

  // However the ride is cut into dips, the list starts no later than its first empty second.
  claim every second, balance in timeline.balances {
    if balance == 0 { result.size > 0 and result[0].dip.start <= second }
  }

  ranked = by_depth(timeline)
  var found = List<RankedDip>()
  for index, dip in ranked {
    invariant every listed in found { listed.rank <= index }
    invariant every listed in found { ranked.get(listed.rank - 1) == listed.dip }
    invariant every at in 0..index {
      if is_below(ranked[at], timeline.rider.capacity, percent) {
        any listed in found { listed.rank == at + 1 }
      }
    }

    if 100 * i128(dip.lowest.units) < percent * i128(timeline.rider.capacity.units) {
      found.push(RankedDip { rank: index + 1, dip })
    }
  }

  found.sort_by(listed => listed.dip.start)
  prove every later in 0..found.size {
    every earlier in 0..later { found[earlier].rank != found[later].rank }
  }

  found
}

// Returns every dip, deepest first.
fn by_depth(timeline: Timeline) -> List<Dip> {
  claim is_permutation(result, dips.find(timeline))
  claim every later in 0..result.size {
    every earlier in 0..later { outranks(result[earlier], result[later]) }
  }

  var ranked = dips.find(timeline)
  ranked.sort_by(dip => (dip.lowest, dip.start))
  ranked
}
