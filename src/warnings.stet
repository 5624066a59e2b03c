// What the coach is warned of about an accepted ride, and in what order.
//
// Each warning has a module in warnings/ with its limit and its `find`, a case here, and its
// wording in `report.warning_text`.
import ./ride { Ride }
import ./units { Watts }
import ./warnings/long_gaps { Gap }
import ./warnings/sparse { Coverage }
import ./warnings/spikes { Spikes }

pub type Warning = long_gap(Gap) | sparse(Coverage) | spikes(Spikes)

spec fn place_in_order(warning: Warning) -> Int {
  match warning {
    :long_gap(_) => 1
    :sparse(_) => 2
    :spikes(_) => 3
  }
}

// Returns the ride's warnings, in the order in which they're printed.
pub fn find(ride: Ride, powers: [Watts]) -> List<Warning> {
  proved require ride.readings.size > 0 and powers == ride.power_by_second()

  claim every later in 0..result.size {
    every earlier in 0..later {
      place_in_order(result[earlier]) <= place_in_order(result[later])
    }
  }

  // Each warning is given once if it's called for, and otherwise not at all.
  claim every index, gap in long_gaps.find(ride) { result.get(index) == :long_gap(gap) }
  claim result.count(warning => warning is :sparse(_)) == Int(sparse.needs_warning(ride))
  claim result.count(warning => warning is :spikes(_))
    == Int(any reading in ride.readings { (reading.power else 0) > 3000 })

  // Its numbers are this ride's.
  claim every index, warning in result {
    match warning {
      :long_gap(gap) => long_gaps.find(ride).get(index) == gap
      :sparse(coverage) => coverage == sparse.measure(ride)
      :spikes(found) => spikes.find(powers) == found
    }
  }

  // A coach is never told to doubt a complete recording.
  claim if every second in 0..ride.seconds() { ride.has_power_at(second) } {
    every warning in result { warning is not :sparse(_) }
  }

  var warnings = long_gaps.find(ride).map(gap => Warning.long_gap(gap))
  if sparse.find(ride) is some(coverage) { warnings.push(:sparse(coverage)) }
  if spikes.find(powers) is some(found) { warnings.push(:spikes(found)) }
  warnings
}
