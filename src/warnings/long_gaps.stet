// Finds long stretches with no rows. One wrong timestamp can add weeks of cells, and the strip has
// to include them, so this only tells the coach why the run is taking so long.
import ../ride { Ride }

const seconds_per_day = 24 * 60 * 60

// A stretch with no rows, so even a row with an empty power cell ends it. `start` counts from the
// start of the ride.
pub data Gap { start: Size, seconds: Size }

// Rounds down.
pub fn Gap.days(self) -> Int { @seconds / seconds_per_day }

// Returns each gap of more than a day, in order.
pub fn find(ride: Ride) -> List<Gap> { gaps_longer_than(seconds_per_day, ride) }

fn gaps_longer_than(limit: Size, ride: Ride) -> List<Gap> {
  readings = ride.readings
  var gaps = List<Gap>()
  for index in 1..readings.size {
    start = readings[index - 1].timestamp + 1
    seconds = readings[index].timestamp - start
    if seconds > limit {
      gaps.push(Gap { start: start - readings[0].timestamp, seconds })
    }
  }

  gaps
}
