import ../ride { ride_of }

expect gaps_longer_than(2, ride_of([(10, 1.0), (13, 1.0), (17, 1.0)]))
  == [Gap { start: 4, seconds: 3 }]
