const rider = Rider { critical_power: 250, capacity: 1000 }

fn rows_of(powers: [Watts], percent: Percent) -> List<Row> { analyze(powers, rider, percent).rows }

test "an effort runs through its last second at the lowest, even past a small recovery" {
  [row] = rows_of([0, 1250, 250, 200, 1250, 0, 0], 50) else panic("expected one row")
  expect row.dip == Dip { start: 1, lowest_at: 1, lowest: 0 }
  expect row.effort == Effort { seconds: 4, mean_watts: 737, from: 1000 }
  expect row.empty_seconds == 3 and row.rest?.seconds == 2
}

test "a rest includes unlisted dips, and its highest balance needn't be its last" {
  [row] = rows_of([1250] + List.filled(200, 0) + [350], 50) else panic("expected one row")
  expect row.rest == Rest { seconds: 201, mean_watts: 1, to: 1000, half_seconds: 3 }
}

test "exactly half of what was missing counts as half, and a millionth less doesn't" {
  expect rest_after(200, [0, 0, 0], [599.999999, 600, 700], 1000)?.half_seconds == 2
  expect rest_after(0.000001, [0, 0], [500, 500.000001], 1000)?.half_seconds == 2
}

test "a mean is rounded down, and the largest powers don't overflow it" {
  expect mean_watts([100, 101.999999]) == 100
  expect mean_watts([100, 102]) == 101
  expect mean_watts(List.filled(3, 9_000_000_000_000)) == 9_000_000_000_000
}
