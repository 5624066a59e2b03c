const rider = Rider { critical_power: 250, capacity: 20_000 }

fn steady(power: Watts, seconds: Size) -> List<Watts> { List.filled(seconds, power) }

fn is_near(balance: Joules, expected: F64) -> Bool {
  (F64(balance.units) / 1e6 - expected).abs() < 0.01
}

test "the reserve drains by the power above critical power" {
  expect rider.balances([350, 250, 250.5, 1250]) == [19_900, 19_900, 19_899.5, 18_899.5]
}

test "a full reserve stays full" { expect rider.balances([0, 249]) == [20_000, 20_000] }

test "an empty reserve stays at zero, and starts to refill at once" {
  balances = rider.balances(steady(10_250, 5) + [0])
  expect balances[..5] == [10_000, 0, 0, 0, 0]
  expect is_near(balances[5], 248.444)
}

test "one time constant refills all but 1/e of what's missing" {
  // The time constant is the capacity over the watts to spare: 80 s at rest, and 400 s at 200 W.
  expect is_near(rider.balances(steady(20_250, 1) + steady(0, 80))[80], 12_642.411)
  expect is_near(rider.balances(steady(10_250, 1) + steady(200, 400))[400], 16_321.206)
}

test "the time constant is the rider's own" {
  // 9,000 J over 180 W is 50 s, and 30,000 J over the 200 W that 100 W leaves to spare is 150 s.
  light = Rider { critical_power: 180, capacity: 9000 }
  expect is_near(light.balances(steady(9180, 1) + steady(0, 50))[50], 5689.085)

  strong = Rider { critical_power: 300, capacity: 30_000 }
  expect is_near(strong.balances(steady(30_300, 1) + steady(100, 150))[150], 18_963.617)
}

test "a long rest fills the reserve completely" {
  expect rider.balances(steady(20_250, 1) + steady(0, 3600))[3600] == 20_000
}

test "the first second drains or refills from the starting balance" {
  spent = Rider { ..rider, start: 8000 }
  expect spent.balances([350, 250]) == [7900, 7900]
  expect spent.balances([250]) == [8000] and spent.balances([9000]) == [0]
  expect is_near(spent.balances([0])[0], 8149.066)
  expect is_near(Rider { ..rider, start: 0 }.balances(steady(0, 80))[79], 12_642.411)
}

test "any rider and any powers stay in bounds" (anyone: Rider, powers: List<Watts>) {
  expect anyone.balances(powers).all(balance => 0 <= balance <= anyone.capacity)
}

type WholeWatts = Int where 0 <= it <= 1000
type Stretches = List<(WholeWatts, u8)>

fn expect_closed_form(someone: Rider, stretches: Stretches) {
  capacity = F64(someone.capacity.units) / 1e6
  start = F64((someone.start else someone.capacity).units) / 1e6
  var powers = List<Watts>(), expected = List<F64>()
  for (watts, seconds) in stretches {
    from = expected.last() else start
    excess = F64(watts) - F64(someone.critical_power.units) / 1e6
    for second in 1..=Int(seconds) {
      powers.push(Amount.units(watts * 1_000_000))
      expected.push(
        if excess > 0.0 {
          max(from - excess * F64(second), 0.0)
        } else {
          capacity - (capacity - from) * (excess * F64(second) / capacity).exp()
        }
      )
    }
  }

  // Each second may round the balance up by a millionth. The floats add a hundredth of that.
  for second, balance in someone.balances(powers) {
    millionths_over = F64(balance.units) - expected[second] * 1e6
    expect -0.01 <= millionths_over / F64(second + 1) <= 1.01
  }
}

test "rounding adds at most a millionth of a joule a second, even where it does so every second" {
  someone = Rider { critical_power: 0.000001, capacity: 5778.796863 }
  expect_closed_form(someone, [(1000, 30), (0, 30), (0, 64)] + List.filled(78, (0, 127)))
}

test "matches the closed form for each steady stretch" (stretches: Stretches) {
  expect_closed_form(rider, stretches)
}

type Start = Amount where 0 <= it <= 20_000

test "matches the closed form from any start" (start: Start, stretches: Stretches) {
  expect_closed_form(Rider { ..rider, start }, stretches)
}

test "a rider who starts with more never has less" (a: Start, b: Start, stretches: Stretches) {
  powers =
    stretches.flat_map(((watts, seconds)) => steady(Amount.units(watts * 1_000_000), seconds))
  less = Rider { ..rider, start: min(a, b) }.balances(powers)
  more = Rider { ..rider, start: max(a, b) }.balances(powers)
  for second, from_full in rider.balances(powers) {
    expect less[second] <= more[second] <= from_full
  }
}

type LikelyCriticalPower = Amount where 0 < it <= 1000
type LikelyCapacity = Amount where 0 < it <= 1_000_000

test "matches the closed form for other riders" (
  critical_power: LikelyCriticalPower,
  capacity: LikelyCapacity,
  stretches: Stretches,
) {
  // The sprint and the rest give every run something to recover from.
  expect_closed_form(Rider { critical_power, capacity }, [(1000, 30), (0, 30)] + stretches)
}

// The two bounds are closest at tiny rates, where rounding could most easily cross one.
test "exp passes its check at every scale" {
  sizes = List.filled_by(63, bits => 1 << bits).flat_map(size => [size, size + 1, size + size / 3])
    + [Int.max_value()]
  for numerator in sizes {
    for denominator in sizes {
      exact = (-F64(numerator) / F64(denominator)).exp()
      expect (F64(decay(numerator, denominator)) / F64(whole) - exact).abs() <= 2e-15
    }
  }
}
