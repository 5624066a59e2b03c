test "the balance before a second is the one that the previous second left, or else the start" {
  (start, expected): (Joules?, List<Joules>) = each((none, [1000, 900, 700]), (250, [250, 150, 0]))
  powers: List<Watts> = [350, 450]
  timeline = Timeline(powers, Rider { critical_power: 250, capacity: 1000, start })
  expect List.filled_by(3, second => timeline.balance_before(second)) == expected
}
