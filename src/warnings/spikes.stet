// Finds powers that no rider could produce, which point to a fault in the power meter. The
// readings are still used as written, since only the coach can tell what they should have been.
import ../units { Watts }

pub const max_watts: Watts = 3000

// `first` counts from the start of the ride, and `ride_seconds` includes those with no power.
pub data Spikes { count: Size, first: Size, ride_seconds: Size }

// The owner's limit is written out in the claims, so that the proof also checks the constant.
pub fn find(powers: [Watts]) -> Spikes? {
  claim (result is none) == every power in powers { power <= 3000 }
  claim if result is some(spikes) {
    spikes.ride_seconds == powers.size
      and spikes.count == powers.count(power => power > 3000)
      and powers[spikes.first] > 3000
      and every second in 0..spikes.first { powers[second] <= 3000 }
  }

  first = try powers.find_where(power => power > max_watts)
  Spikes { count: powers.count(power => power > max_watts), first, ride_seconds: powers.size }
}
