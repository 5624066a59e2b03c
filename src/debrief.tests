const rider = Rider { critical_power: 250, capacity: 1000 }

fn rows_of(powers: [Watts], percent: Percent) -> List<Row> { analyze(powers, rider, percent).rows }

test "an effort runs through its last second at the lowest, even past a small recovery" {
  [row] = rows_of([0, 1250, 250, 200, 1250, 0, 0], 50) else panic("expected one row")
  expect row.dip == Dip { start: 1, lowest_at: 1, lowest: 0 }
  expect row.effort == Effort { seconds: 4, mean_watts: 737, from: 1000 }
  expect row.empty_seconds == 3 and row.rest?.seconds == 2
}

test "a rest includes unlisted dips, and its highest balance needn't be its last" {
  [row] = rows_of([1250] + List.filled(200, 0) + [350], 50) else panic("expected one row")
  expect row.rest == Rest { seconds: 201, mean_watts: 1, to: 1000, half_seconds: 3 }
}

test "a row that opens the ride is from the starting balance, even if it only refills" {
  [row] = analyze([each(300, 250, 0)], Rider { ..rider, start: 200 }, 50).rows
    else panic("expected one row")
  expect row.dip.start == 0 and row.effort.from == 200
}

test "the time on an empty start has its row" {
  [row] = analyze([250, 250, 0], Rider { ..rider, start: 0 }, 1).rows else panic("expected one row")
  expect row.dip == Dip { start: 0, lowest_at: 0, lowest: 0 } and row.empty_seconds == 2
}

test "an effort after a part-spent start has the only row, whether or not a fifth is won back first" {
  spent = Rider { ..rider, start: 500 }
  expect analyze([200, 650], spent, 100).rows.map(row => row.dip.start) == [1]
  expect analyze([200, 0, 650], spent, 100).rows.map(row => row.dip.start) == [2]
}

test "exactly half of what was missing counts as half, and a millionth less doesn't" {
  expect rest_after(200, [0, 0, 0], [599.999999, 600, 700], 1000)?.half_seconds == 2
  expect rest_after(0.000001, [0, 0], [500, 500.000001], 1000)?.half_seconds == 2
}

test "a mean is rounded down, and the largest powers don't overflow it" {
  expect mean_watts([100, 101.999999]) == 100
  expect mean_watts([100, 102]) == 101
  expect mean_watts(List.filled(3, 9_000_000_000_000)) == 9_000_000_000_000
}
