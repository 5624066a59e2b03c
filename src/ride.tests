pub fn ride_of(readings: [(Timestamp, F64?)]) -> Ride {
  var ride = Ride()
  for (timestamp, watts) in readings { ride.add(timestamp, watts) }
  ride
}

expect ride_of([(7, 200.0)]).power_by_second() == [200]
expect ride_of([(-1, 200.0), (0, 0.0), (3, 310.5)]).power_by_second() == [200, 0, 0, 0, 310.5]
expect ride_of([(0, 250.33333333333)]).power_by_second() == [250.333333]
expect ride_of([(0, -0.0), (1, 1e12)]).power_by_second() == [0, 1_000_000_000_000]
expect ride_of([(0, none), (1, 200.0), (2, none)]).power_by_second() == [0, 200, 0]

expect ride_of([(5, 200.0), (5, 200.0)]) fails :not_later
expect ride_of([(5, 200.0), (9, 200.0), (8, 200.0)]) fails :not_later
expect ride_of([(5, none), (5, none)]) fails :not_later
expect ride_of([(5, -1.0)]) fails :negative_power
expect ride_of([(5, -1e-9)]) fails :negative_power
expect ride_of([(5, 1e13)]) fails :power_too_large
