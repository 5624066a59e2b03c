// How much of a ride the recorder caught, and whether that's too little to trust the dips.
import ./ride { Ride }

const min_gaps = 10
const max_recorded_seconds_per_gap = 20

// A gap is an unbroken run of seconds with no power, and may open or close the ride.
pub data Coverage { seconds: Size, missing_seconds: Size, gaps: Size }

pub spec fn missing_before(ride: Ride, end: Int) -> Int {
  range_list(0, end).count(second => not ride.has_power_at(second))
}

// Each gap is counted at its first second.
spec fn gaps_before(ride: Ride, end: Int) -> Int {
  range_list(0, end).count(second => {
    not ride.has_power_at(second) and (second == 0 or ride.has_power_at(second - 1))
  })
}

// The owner's rule, with its numbers written out so that the proof also checks the constants.
pub spec fn needs_warning(ride: Ride) -> Bool {
  gaps = gaps_before(ride, ride.seconds())
  recorded = ride.seconds() - missing_before(ride, ride.seconds())
  recorded == 0 or (gaps >= 10 and 20 * gaps >= recorded)
}

pub fn measure(ride: Ride) -> Coverage {
  require ride.readings.size > 0

  claim result.seconds == ride.seconds()
  claim result.missing_seconds == missing_before(ride, ride.seconds())
  claim result.gaps == gaps_before(ride, ride.seconds())
  claim result.is_sparse() == needs_warning(ride)

  has_power = ride.has_power_by_second()
  var missing_seconds = 0, gaps = 0
  for second, is_recorded in has_power {
    if is_recorded { continue }

    missing_seconds += 1
    if second == 0 or has_power[second - 1] { gaps += 1 }
  }

  Coverage { seconds: has_power.size, missing_seconds, gaps }
}

// This goes by the number of gaps and not their length, since a long stop really is rest. But a
// ride with no power at all says nothing about the reserve.
pub fn Coverage.is_sparse(self) -> Bool {
  recorded_seconds = @seconds - @missing_seconds
  recorded_seconds == 0
    or (@gaps >= min_gaps and recorded_seconds <= @gaps * max_recorded_seconds_per_gap)
}
