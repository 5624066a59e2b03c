import ./dips { dips_in, rider }

test "only the three deepest are kept, and ties go to the earlier" {
  expect dips_in([70, 100, 0, 0, 100, 30, 100, 0, 100, 30]) == [(2, 2, 0), (7, 7, 0), (5, 5, 30)]
}

// Each dip below the percentage as (rank, start), for a reserve of 100 J.
fn ranks_below(balances: [Joules], percent: Percent) -> List<(Int, Int)> {
  below(balances.map(balance => min(balance, 100)), rider, percent)
    .map(ranked => (ranked.rank, ranked.dip.start))
}

test "every dip below a percentage is listed in time order, and ranked as in the report" {
  balances: List<Joules> = [70, 100, 0, 0, 100, 30, 100, 0, 100, 30]
  expect ranks_below(balances, 100) == [(5, 0), (1, 2), (3, 5), (2, 7), (4, 9)]
  expect ranks_below(balances, 31) == [(1, 2), (3, 5), (2, 7), (4, 9)]
  expect ranks_below(balances, 1) == [(1, 2), (2, 7)]
}

test "a dip to exactly the percentage isn't below it" {
  expect ranks_below([60, 100, 59.999999], 60) == [(1, 2)]
  expect ranks_below([100, 99.999999], 100) == [(1, 1)]

  // Half of this capacity falls between two millionths.
  tiny = Rider { ..rider, capacity: 0.000003 }
  expect below([0.000001], tiny, 50).size == 1 and below([0.000002], tiny, 50).size == 0
}
