import ./dips { dips_in, powers_for, rider }
import ./reserve { Rider }
import ./units { Joules }

test "only the three deepest are kept, and ties go to the earlier" {
  expect dips_in([70, 100, 0, 0, 100, 30, 100, 0, 100, 30]) == [(2, 2, 0), (7, 7, 0), (5, 5, 30)]
}

// Each dip below the percentage as (rank, start). The reserve is 100 J unless one is given.
fn ranks_below(balances: [Joules], percent: Percent, capacity: Capacity = 100) -> List<(Int, Int)> {
  someone = Rider { ..rider, capacity }
  powers = powers_for(balances, someone)
  below(Timeline(powers, someone), percent).map(ranked => (ranked.rank, ranked.dip.start))
}

test "every dip below a percentage is listed in time order, and ranked as in the report" {
  balances: List<Joules> = [70, 100, 0, 0, 100, 30, 100, 0, 100, 30]
  expect ranks_below(balances, 100) == [(5, 0), (1, 2), (3, 5), (2, 7), (4, 9)]
  expect ranks_below(balances, 31) == [(1, 2), (3, 5), (2, 7), (4, 9)]
  expect ranks_below(balances, 1) == [(1, 2), (2, 7)]
}

test "a dip to exactly the percentage isn't below it" {
  expect ranks_below([60, 100, 59.999999], 60) == [(1, 2)]
  expect ranks_below([100, 99.999999], 100) == [(1, 1)]

  // Half of this capacity falls between two millionths.
  expect ranks_below([0.000001], 50, capacity: 0.000003) == [(1, 0)]
  expect ranks_below([0.000002], 50, capacity: 0.000003) == []
}
