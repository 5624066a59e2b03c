// A ride's readings, and the power at each second from the first of them to the last.
import ./units { Amount, Watts }

// Seconds on the recorder's clock, which may start anywhere. The range is far wider than any clock
// needs, and keeps the time between two readings from overflowing.
pub type Timestamp = Int where -1_000_000_000_000 <= it <= 1_000_000_000_000

// Each second takes memory and about 65 bytes of the picture, even in a gap, so one wrong timestamp
// could otherwise use up the memory or the disk.
pub const max_days = 21
pub const max_seconds = max_days * 24 * 60 * 60

// A reading has no power if the meter dropped out, which isn't the same as a written 0.
pub data Reading { timestamp: Timestamp, power: Watts? }

pub type Refusal = not_later | too_late | negative_power | power_too_large

pub type Ride { pub readonly readings: List<Reading> = [] }
  claim every later in 0..@readings.size {
    every earlier in 0..later { @readings[earlier].timestamp < @readings[later].timestamp }
  }

  claim every reading in @readings { reading.timestamp - @readings[0].timestamp <= 1_814_400 }

pub fn Ride.new() -> Ride { Ride {} }

pub fn Ride.add(edit self, timestamp: Timestamp, watts: F64?) {
  spec is_later = every reading in old @readings { reading.timestamp < timestamp }
  spec is_in_time = (old self).has_room_for(timestamp)
  spec power = if watts is some(number) { to_watts(number) } else { none }
  claim if not is_later or not is_in_time or (watts is some(number) and number < 0.0) { fails }
  claim if is_later and is_in_time {
    if watts is none or (watts is some(number) and number >= 0.0 and power is not none) { succeeds }
  }

  claim if fails { @readings == old @readings }
  claim if succeeds {
    (power is none) == (watts is none)
      and @readings == old @readings + [Reading { timestamp, power }]
  }

  if @readings.last() is some(previous) and timestamp <= previous.timestamp {
    fail Refusal.not_later
  }

  if not @has_room_for(timestamp) { fail Refusal.too_late }

  @readings.push(Reading { timestamp, power: watts.map(number => checked_power(number)) })
}

fn checked_power(watts: F64) -> Watts {
  // The sign is tested before rounding, which would turn a tiny negative power into zero.
  if watts < 0.0 { fail Refusal.negative_power }
  to_watts(watts) else fail Refusal.power_too_large
}

pub fn Ride.has_room_for(self, timestamp: Timestamp) -> Bool {
  @readings.is_empty() or timestamp - @readings[0].timestamp <= max_seconds
}

pub fn to_watts(watts: F64) -> Watts? { Watts.of(try Amount.from_float(watts, :half_even)) }

// Returns the power for each second of the ride. A second with none is rest, at zero watts.
pub fn Ride.power_by_second(self) -> List<Watts> {
  require @readings.size > 0

  spec start = @readings[0].timestamp
  claim result.size == @readings[@readings.size - 1].timestamp - start + 1
  claim every reading in @readings { result[reading.timestamp - start] == (reading.power else 0) }
  claim every second, power in result {
    power == 0 or any reading in @readings { reading.timestamp == start + second }
  }

  // No file can ask for more than 21 days, which is about 120 MB of picture.
  claim result.size <= 1_814_401

  first = @readings[0].timestamp
  last = @readings[@readings.size - 1].timestamp
  rest: Watts = 0
  var powers = List.filled(last - first + 1, rest)
  for reading in @readings { powers[reading.timestamp - first] = reading.power else rest }

  powers
}

pub spec fn Ride.seconds(self) -> Int {
  last = @readings.last() else return 0
  last.timestamp - @readings[0].timestamp + 1
}

pub spec fn Ride.has_power_at(self, second: Int) -> Bool {
  any reading in @readings {
    reading.timestamp == @readings[0].timestamp + second and reading.power is not none
  }
}

// Returns whether each second of the ride has a power. A written 0 is one.
pub fn Ride.has_power_by_second(self) -> List<Bool> {
  require @readings.size > 0

  claim result.size == @seconds()
  claim every second in 0..result.size { result[second] == @has_power_at(second) }

  first = @readings[0].timestamp
  last = @readings[@readings.size - 1].timestamp
  var has_power = List.filled(last - first + 1, false)
  for reading in @readings {
    has_power[reading.timestamp - first] = reading.power is not none
  }

  has_power
}
