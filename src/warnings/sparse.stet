// How much of a ride the recorder caught, and whether that's too little to trust the dips.
import ../ride { Ride }

const min_dropouts = 10
const max_recorded_seconds_per_dropout = 20

// A dropout is an unbroken run of seconds with no power, whether their rows are missing or their
// power cells are empty. It may open or close the ride.
pub data Coverage { seconds: Size, missing_seconds: Size, dropouts: Size }

pub spec fn missing_before(ride: Ride, end: Int) -> Int {
  range_list(0, end).count(second => not ride.has_power_at(second))
}

// Each dropout is counted at its first second.
spec fn dropouts_before(ride: Ride, end: Int) -> Int {
  range_list(0, end).count(second => {
    not ride.has_power_at(second) and (second == 0 or ride.has_power_at(second - 1))
  })
}

// The owner's rule, with its numbers written out so that the proof also checks the constants.
pub spec fn needs_warning(ride: Ride) -> Bool {
  dropouts = dropouts_before(ride, ride.seconds())
  recorded = ride.seconds() - missing_before(ride, ride.seconds())
  recorded == 0 or (dropouts >= 10 and 20 * dropouts >= recorded)
}

// Returns the ride's coverage if it's sparse.
pub fn find(ride: Ride) -> Coverage? {
  require ride.readings.size > 0

  claim (result is not none) == needs_warning(ride)
  claim if result is some(coverage) { coverage == measure(ride) }

  coverage = measure(ride)
  if coverage.is_sparse() { coverage } else { none }
}

pub fn measure(ride: Ride) -> Coverage {
  require ride.readings.size > 0

  claim result.seconds == ride.seconds()
  claim result.missing_seconds == missing_before(ride, ride.seconds())
  claim result.dropouts == dropouts_before(ride, ride.seconds())
  claim result.is_sparse() == needs_warning(ride)

  has_power = ride.has_power_by_second()
  var missing_seconds = 0, dropouts = 0
  for second, is_recorded in has_power {
    if is_recorded { continue }

    missing_seconds += 1
    if second == 0 or has_power[second - 1] { dropouts += 1 }
  }

  Coverage { seconds: has_power.size, missing_seconds, dropouts }
}

// This goes by the number of dropouts and not their length, since a long stop really is rest. But a
// ride with no power at all says nothing about the reserve.
fn Coverage.is_sparse(self) -> Bool {
  recorded_seconds = @seconds - @missing_seconds
  recorded_seconds == 0
    or (@dropouts >= min_dropouts
      and recorded_seconds <= @dropouts * max_recorded_seconds_per_dropout)
}
