// Compares the printed debrief with a slow model that's written from the owner's words. The model
// is given the balances and their falls from full, and works out everything else a second at a
// time.
import ./falls { Fall }
import ./ranking
import ./reserve { Rider }
import ./timeline { Timeline }
import ./units { Amount, Watts }

const critical_watts = 250
const million = 1_000_000

// In millionths. `before` and `after` are the balances at the second's two ends.
data Second { power: Int, before: Int, after: Int }

fn rider_with(capacity: Int, starting: Int?) -> Rider {
  Rider {
    critical_power: Amount.units(critical_watts * million),
    capacity: Amount.units(capacity),
    start: starting.map(units => Amount.units(units)),
  }
}

fn seconds_of(powers: [Watts], capacity: Int, starting: Int?) -> List<Second> {
  balances = [starting else capacity]
    + rider_with(capacity, starting).balances(powers).map(balance => balance.units)
  List.filled_by(powers.size, at => {
    Second { power: powers[at].units, before: balances[at], after: balances[at + 1] }
  })
}

fn uncovered(seconds: [Second]) -> Int {
  seconds.sum(second => max(second.power - critical_watts * million - second.before, 0))
}

fn time_empty(seconds: [Second]) -> Text { elapsed(seconds.count(second => second.after == 0)) }

fn mean(seconds: [Second]) -> Int {
  seconds.sum(second => second.power) / (seconds.size * million)
}

fn model_row(rank: Int, start: Size, seconds: [Second], capacity: Int) -> Text {
  lowest = seconds.map(second => second.after).min() else panic("a row has a second")
  var split = seconds.size
  while seconds[split - 1].after != lowest { split -= 1 }
  (effort, rest) = (seconds[..split], seconds[split..])

  var watts = "-", to = "-", half = "-", highest = 0
  for index, second in rest {
    highest = max(highest, second.after)
    watts = "{mean(rest[..=index])}"
    to = "{100 * highest / capacity}%"
    if half == "-" and 2 * (second.after - lowest) >= capacity - lowest {
      half = elapsed(index + 1)
    }
  }

  "{rank}\t{elapsed(start)}\t{elapsed(effort.size)}\t{mean(effort)}"
    + "\t{100 * effort[0].before / capacity}%\t{100 * lowest / capacity}%\t{time_empty(effort)}"
    + "\t{elapsed(rest.size)}\t{watts}\t{to}\t{half}"
}

// Only the dip that opens the ride can differ from its fall.
fn model_dip(fall: Fall, seconds: [Second]) -> Dip? {
  if fall.start > 0 { return fall }

  opens_easy = seconds[0].power <= critical_watts * million
  goes_lower = seconds.any(second => second.after < seconds[0].after)
  if fall.lowest_at == 0 and opens_easy and goes_lower { return none }

  highest = seconds[..=fall.lowest_at].map(second => second.before).max()
  var start = fall.lowest_at
  while seconds[start].before != highest { start -= 1 }
  Dip { ..fall, start }
}

fn model_rows(powers: [Watts], capacity: Int, starting: Int?, percent: Int) -> List<Text> {
  balances = rider_with(capacity, starting).balances(powers)
  seconds = seconds_of(powers, capacity, starting)
  all = falls.find(balances, Amount.units(capacity)).filter_map(fall => model_dip(fall, seconds))
  listed = all.filter(dip => 100 * dip.lowest.units < percent * capacity)
  List.filled_by(listed.size, index => {
    dip = listed[index]
    rank = 1 + all.count(other => (other.lowest, other.start) < (dip.lowest, dip.start))
    end = if index + 1 < listed.size { listed[index + 1].start } else { seconds.size }
    model_row(rank, dip.start, seconds[dip.start..end], capacity)
  })
}

type Pace = stopped | easy | critical | hard | sprint
type Length = Int where 1 <= it <= 8
type Stretches = List<(Pace, Length)>
type HalfJoules = Int where 1 <= it <= 6000

table watts_at(pace: Pace) -> Watts {
  :stopped  => 0
  :easy     => 210.5
  :critical => 250
  :hard     => 300
  :sprint   => 650.25
}

fn expect_model(stretches: Stretches, capacity: Int, starting: Int?, percent: ranking.Percent) {
  powers = stretches.flat_map(((pace, length)) => List.filled(length, watts_at(pace)))
  rider = rider_with(capacity, starting)
  text = debrief_text(debrief.analyze(Timeline(powers, rider), percent), rider.capacity)
  lines = text.lines().map(line => "{line}")

  rows = model_rows(powers, capacity, starting, percent)
  expect lines[0] == "Dips below {percent}%:{if rows.is_empty() { " none" } else { "" }}"
  totals_start = if rows.is_empty() { 1 } else { 2 + rows.size }
  expect lines[totals_start - rows.size..totals_start] == rows

  seconds = seconds_of(powers, capacity, starting)
  work = uncovered(seconds).ceil_div(million)
  totals = lines[totals_start..]
  expect totals[0] == "Time empty: {time_empty(seconds)}"
  expect totals[1] == "Work on empty: {work.with_commas()} J"
  expect totals.size == if work == 0 { 2 } else { 3 }
  if work == 0 { return }

  // On a ride this small, only a start can be too low for every capacity.
  if starting is not none and totals[2] == "Capacity that fits: none" {
    expect uncovered(seconds_of(powers, 9_223_372_036_854 * million, starting)) > 0
    return
  }

  digits = totals[2].trim_prefix("Capacity that fits: ").trim_suffix(" J").replace(",", "")
  fitting = digits.to_int() else panic("no capacity")
  expect uncovered(seconds_of(powers, fitting * million, starting)) == 0

  less = (fitting - 1) * million
  expect less == 0 or less < (starting else 0) or uncovered(seconds_of(powers, less, starting)) > 0
}

test "the debrief agrees with the model" (
  stretches: Stretches,
  half_joules: HalfJoules,
  percent: ranking.Percent,
) {
  expect_model(stretches, half_joules * million / 2, none, percent)
}

type Tenths = Int where 0 <= it <= 10

test "the debrief agrees with the model from any start" (
  stretches: Stretches,
  half_joules: HalfJoules,
  tenths_full: Tenths,
  percent: ranking.Percent,
) {
  capacity = half_joules * million / 2
  expect_model(stretches, capacity, capacity * tenths_full / 10, percent)
}
