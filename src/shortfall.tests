const rider = Rider { critical_power: 250, capacity: 1000 }

fn work_of(powers: [Watts], someone: Rider) -> i128 { work_on_empty(Timeline(powers, someone)) }

test "only the excess that the balance can't cover is work on empty" {
  expect work_of([1250, 250], rider) == 0
  expect work_of([1350], rider) == 100
  expect work_of([850, 850, 300], rider) == 250
}

test "the sum is rounded up, and not each second" {
  expect work_of([1250.000001], rider) == 1
  expect work_of([1250.25, 250.25, 250.5], rider) == 1
  expect work_of([1250.25, 250.25, 250.500001], rider) == 2
}

test "work on empty leaves no debt" {
  // A second at rest wins back 221.2 J, however much was asked of the reserve before it.
  expect work_of([6250, 0, 471], rider) == 5000
}

test "the first second can only draw on the starting balance" {
  expect work_of([650], Rider { ..rider, start: 400 }) == 0
  expect work_of([750, 300], Rider { ..rider, start: 400 }) == 150
  expect work_of([350], Rider { ..rider, start: 0 }) == 100
}

test "a capacity that's used up exactly fits, and a millionth more takes another joule" {
  expect capacity_that_fits([850, 850], rider) == 1200
  expect capacity_that_fits([850, 850.000001], rider) == 1201
  expect capacity_that_fits([250.5], rider) == 1
}

test "the largest capacity can fit, and beyond it none does" {
  expect capacity_that_fits([9_223_372_036_854, 500], rider) == 9_223_372_036_854
  expect capacity_that_fits([9_223_372_036_854, 500.000001], rider) is none
}

test "the start stays put, so a larger capacity only helps by refilling faster" {
  // A second at rest takes 400 J to 550 J once the capacity is 1,195 J.
  spent = Rider { ..rider, start: 400 }
  expect capacity_that_fits([0, 800], spent) == 1195
  expect capacity_that_fits([650.000001], spent) is none
  expect capacity_that_fits([0, 901], spent) is none
}

test "no capacity below the start fits" {
  expect capacity_that_fits([300], Rider { ..rider, start: 400 }) == 400
  expect capacity_that_fits([300], Rider { ..rider, start: 400.000001 }) == 401

  beyond_whole: Joules = 9_223_372_036_854.5
  expect capacity_that_fits([300], Rider { ..rider, capacity: beyond_whole, start: beyond_whole })
    is none
}

type SmallPower = Amount where 0 <= it <= 20

test "it's the capacity that trying each in turn finds first" (powers: List<SmallPower>) {
  ride: List<Watts> = powers.map(power => power)
  var joules = 1
  while work_of(ride, Rider { critical_power: 10, capacity: Amount.units(joules * 1_000_000) })
      > 0 {
    joules += 1
  }

  expect capacity_that_fits(ride, Rider { ..rider, critical_power: 10 }) == joules
}

test "from a start too, no capacity before it fits" (powers: List<SmallPower>, start: SmallPower) {
  ride: List<Watts> = powers.map(power => power)
  spent = Rider { critical_power: 10, capacity: 20, start }
  first = List.filled_by(500, index => index + 1).first_where(joules => {
    capacity = Amount.units(joules * 1_000_000)
    start <= capacity and work_of(ride, Rider { ..spent, capacity }) == 0
  })

  // A start that's barely enough can take billions of joules, which are too many to try in turn.
  fitting = capacity_that_fits(ride, spent)
  expect if first is none { (fitting else 501) > 500 } else { fitting == first }
}
