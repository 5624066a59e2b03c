const rider = Rider { critical_power: 250, capacity: 1000 }

test "only the excess that the balance can't cover is work on empty" {
  expect work_on_empty([1250, 250], rider) == 0
  expect work_on_empty([1350], rider) == 100
  expect work_on_empty([850, 850, 300], rider) == 250
}

test "the sum is rounded up, and not each second" {
  expect work_on_empty([1250.000001], rider) == 1
  expect work_on_empty([1250.25, 250.25, 250.5], rider) == 1
  expect work_on_empty([1250.25, 250.25, 250.500001], rider) == 2
}

test "work on empty leaves no debt" {
  // A second at rest wins back 221.2 J, however much was asked of the reserve before it.
  expect work_on_empty([6250, 0, 471], rider) == 5000
}
