import ./ranking
import ./reserve { Rider }
import ./units { Amount, Watts }

// A second at rest refills this rider completely, so any balance can follow any other.
pub const rider = Rider { critical_power: 5000, capacity: 100 }

// The powers that leave the rider with just these balances.
pub fn powers_for(balances: [Joules], someone: Rider) -> List<Watts> {
  powers = List.filled_by(balances.size, second => {
    before = balances.get(second - 1) else someone.starting_balance()
    power_to_reach(balances[second], Rider { ..someone, start: before })
  })

  expect someone.balances(powers) == balances
  powers
}

fn power_to_reach(balance: Joules, someone: Rider) -> Watts {
  before = someone.starting_balance()
  if balance <= before { return someone.critical_power + (before - balance) }

  var easy_enough = 0, too_hard = someone.critical_power.units
  while too_hard - easy_enough > 1 {
    guess = (easy_enough + too_hard) / 2
    reached = someone.balances([Amount.units(guess)])[0]
    if reached >= balance { easy_enough = guess } else { too_hard = guess }
  }

  Amount.units(easy_enough)
}

// Each dip of the report as (start, lowest_at, lowest), for a reserve of 100 J.
pub fn dips_in(balances: [Joules], start: Joules? = none) -> List<(Int, Int, Joules)> {
  someone = Rider { ..rider, start }
  powers = powers_for(balances, someone)
  ranking.deepest(Timeline(powers, someone)).map(dip => (dip.start, dip.lowest_at, dip.lowest))
}

test "a reserve that stays full has no dips" { expect dips_in([100, 100]) == [] }

test "any fall from full is a dip, even in the first or last second" {
  expect dips_in([99.999999, 100, 100, 99]) == [(3, 3, 99), (0, 0, 99.999999)]
}

test "a dip starts where the fall does, and not where it becomes large enough to count" {
  expect dips_in([20, 60, 60, 59, 58, 10]) == [(3, 5, 10), (0, 0, 20)]
}

test "a dip ends once a fifth of what's missing has been won back" {
  expect dips_in([50, 59.999999, 40]) == [(0, 2, 40)]
  expect dips_in([50, 60, 40]) == [(2, 2, 40), (0, 0, 50)]
}

test "a wobble during recovery doesn't crowd out a real dip" {
  expect dips_in([0, 30, 29, 50, 48, 100, 70]) == [(0, 0, 0), (6, 6, 70)]
}

test "the opening dip starts after the last of its highest balances, counting the start" {
  expect dips_in([42, 45, 45, 30], start: 40) == [(3, 3, 30)]
  expect dips_in([35, 45, 41, 44, 30], start: 40) == [(2, 4, 30)]
  expect dips_in([35, 40, 30], start: 40) == [(2, 2, 30)]
  expect dips_in([35, 39.999999, 30], start: 40) == [(0, 2, 30)]
}

test "a higher balance after the opening dip's first second at the bottom doesn't move it" {
  expect dips_in([0, 15, 0], start: each(0, 5)) == [(0, 0, 0)]
}

test "an easy opening is no dip just if a later second ends lower" {
  expect dips_in([each(40, 41), 60, 39.999999], start: 40) == [(2, 2, 39.999999)]
  expect dips_in([41, 60, 41], start: 40) == [(0, 0, 41), (2, 2, 41)]
  expect dips_in([39.999999, 60, 30], start: 40) == [(2, 2, 30), (0, 0, 39.999999)]
}

test "an easy opening that's no dip leaves its place to the next deepest" {
  expect dips_in([41, 100, 70, 100, 30, 100, 80], start: 40) == [(4, 4, 30), (2, 2, 70), (6, 6, 80)]
}

type Level = Int where 0 <= it <= 100

test "each dip is a separate fall, to the lowest point since it began" (levels: List<Level>) {
  balances: List<Joules> = levels.map(level => Amount.units(level * 1_000_000))
  dips = dips_in(balances).sorted()
  for index, (start, lowest_at, lowest) in dips {
    before: Joules = if start == 0 { 100 } else { balances[start - 1] }
    expect balances[start..=lowest_at].all(balance => lowest <= balance < before)
    expect index == 0 or dips[index - 1].1 + 1 < start
  }
}
