// Goes through a ride dip by dip, splitting each into an effort and the rest that follows it.
import ./dips { Dip }
import ./ranking { Percent, RankedDip }
import ./reserve { Capacity }
import ./shortfall
import ./timeline { Timeline }
import ./units { Joules, Watts, units_per_whole }

// The totals cover the whole ride, whatever the percentage is.
pub data Debrief {
  percent: Percent,
  rows: List<Row>,
  empty_seconds: Size,
  joules_on_empty: i128,
  fit: Fit,
}

// The capacity that fits is only looked for if there was work on empty.
pub type Fit = not_needed | joules(Int) | out_of_range

// `rest` is none if the effort runs through the ride's last second.
pub data Row { rank: Size, dip: Dip, effort: Effort, rest: Rest?, empty_seconds: Size }

// `from` is the balance just before the effort.
pub data Effort { seconds: Size, mean_watts: Int, from: Joules }

// `to` is the rest's highest balance. `half_seconds` is how long it took to win back half of what
// was missing, if it ever did.
pub data Rest { seconds: Size, mean_watts: Int, to: Joules, half_seconds: Size? }

// The second after the row's last.
spec fn Row.end(self) -> Int { @dip.start + @effort.seconds + (@rest?.seconds else 0) }

pub fn analyze(timeline: Timeline, percent: Percent) -> Debrief {
  spec powers = timeline.powers
  spec rider = timeline.rider
  spec below = ranking.below(timeline, percent)
  claim result.percent == percent and result.rows.size == below.size
  claim every index, row in result.rows {
    row.rank == below[index].rank and row.dip == below[index].dip
  }

  // Each row ends just where the next one starts, so no second belongs to two.
  claim every index, row in result.rows {
    row.dip.start < row.end() == (result.rows.get(index + 1)?.dip.start else powers.size)
  }

  claim every row in result.rows {
    if row.dip.start == 0 { row.effort.from == (rider.start else rider.capacity) }
  }

  // Easy riding never opens an effort, except to show that the first second was the ride's lowest.
  claim every row in result.rows {
    powers[row.dip.start] > rider.critical_power
      or (row.dip.lowest_at == 0
        and every balance in timeline.balances { row.dip.lowest <= balance })
  }

  claim result.empty_seconds == timeline.balances.count(balance => balance == 0)
  claim result.rows.sum(row => row.empty_seconds) == result.empty_seconds

  claim result.joules_on_empty == shortfall.work_on_empty(timeline)
  spec fitting = shortfall.capacity_that_fits(powers, rider)
  claim match result.fit {
    :not_needed => result.joules_on_empty == 0
    :joules(joules) => result.joules_on_empty > 0 and fitting == joules
    :out_of_range => result.joules_on_empty > 0 and fitting is none
  }

  balances = timeline.balances
  listed = ranking.below(timeline, percent)
  var rows = List<Row>()
  for index, ranked in listed {
    invariant rows.size == index
    invariant every at, row in rows {
      row.rank == listed[at].rank
        and row.dip == listed[at].dip
        and row.dip.start < row.end() == (listed.get(at + 1)?.dip.start else balances.size)
        and (row.dip.start > 0 or row.effort.from == rider.starting_balance())
    }

    invariant rows.sum(row => row.empty_seconds)
      == balances[..(listed.get(index)?.dip.start else balances.size)].count(
        balance => balance == 0
      )

    end = listed.get(index + 1)?.dip.start else balances.size
    rows.push(row_until(end, ranked, timeline))
  }

  joules_on_empty = shortfall.work_on_empty(timeline)
  fit: Fit = if joules_on_empty == 0 {
    :not_needed
  } else if shortfall.capacity_that_fits(timeline.powers, timeline.rider) is some(joules) {
    :joules(joules)
  } else {
    :out_of_range
  }

  Debrief { percent, rows, empty_seconds: count_empty(balances), joules_on_empty, fit }
}

// Returns the row for the seconds from the dip's start until `end`.
fn row_until(end: Size, ranked: RankedDip, timeline: Timeline) -> Row {
  require ranked.dip.start < end <= timeline.balances.size

  claim result.rank == ranked.rank and result.dip == ranked.dip
  claim result.effort.seconds > 0 and result.end() == end
  claim if ranked.dip.start == 0 { result.effort.from == timeline.rider.starting_balance() }
  claim result.empty_seconds
    == timeline.balances[ranked.dip.start..end].count(balance => balance == 0)

  // The effort runs through the row's last second at the lowest balance.
  spec effort_end = ranked.dip.start + result.effort.seconds
  claim timeline.balances[effort_end - 1] == ranked.dip.lowest
  claim every second in effort_end..end { timeline.balances[second] != ranked.dip.lowest }

  powers = timeline.powers
  balances = timeline.balances
  (start, lowest) = (ranked.dip.start, ranked.dip.lowest)
  last_at_lowest = balances[start..end].find_last_where(balance => balance == lowest)
    else panic("a dip reaches its lowest balance before the next one starts")
  rest_start = start + last_at_lowest + 1

  effort = Effort {
    seconds: rest_start - start,
    mean_watts: mean_watts(powers[start..rest_start]),
    from: timeline.balance_before(start),
  }

  capacity = timeline.rider.capacity
  rest = rest_after(lowest, powers[rest_start..end], balances[rest_start..end], capacity)
  empty_seconds = count_empty(balances[start..end])
  Row { rank: ranked.rank, dip: ranked.dip, effort, rest, empty_seconds }
}

// `powers` and `balances` are those of the rest alone.
fn rest_after(lowest: Joules, powers: [Watts], balances: [Joules], capacity: Capacity) -> Rest? {
  highest = try balances.max()
  half = (capacity - lowest).div(2, :ceiling)
  half_seconds = balances.find_where(balance => balance - lowest >= half).map(index => index + 1)
  Rest { seconds: balances.size, mean_watts: mean_watts(powers), to: highest, half_seconds }
}

fn count_empty(balances: [Joules]) -> Size { balances.count(balance => balance == 0) }

// Rounds down to a whole watt.
fn mean_watts(powers: [Watts]) -> Int {
  require powers.size > 0

  Int(powers.sum(power => i128(power.units)) / powers.size / units_per_whole)
}
