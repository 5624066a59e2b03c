// Puts times, balances and dips into words.
import ./coverage { Coverage }
import ./dips { Dip }
import ./reserve { Capacity }
import ./units { Joules }

pub fn dips_text(deepest: [Dip], capacity: Capacity) -> Text {
  if deepest.is_empty() { return "No dips: the reserve stayed full.\n" }

  var text = "Deepest dips:\n"
  for index, dip in deepest { text.add("{index + 1}. {describe(dip, capacity)}\n") }
  text
}

pub fn describe(dip: Dip, capacity: Capacity) -> Text {
  percent = 100.mul_div(dip.lowest.units, capacity.units, :floor)
    else panic("a balance is no more than the capacity")
  "starts at {elapsed(dip.start)}, lowest {joules(dip.lowest)} ({percent}%) at {elapsed(dip.lowest_at)}"
}

pub fn sparse_warning(coverage: Coverage) -> Text {
  share = "{coverage.missing_seconds.with_commas()} of {coverage.seconds.with_commas()} seconds"
  "wprime: warning: {share} have no power and count as rest, so the dips may be too shallow"
}

// Rounds down, so that a rider is never shown more than they had.
pub fn joules(energy: Joules) -> Text { "{energy.to_int(:floor).with_commas()} J" }

// Writes a time since the first reading as H:MM:SS.
pub fn elapsed(seconds: Size) -> Text {
  "{seconds / 3600}:{(seconds / 60 % 60).zero_pad(2)}:{(seconds % 60).zero_pad(2)}"
}

expect elapsed(0) == "0:00:00"
expect elapsed(3599) == "0:59:59"
expect elapsed(90_061) == "25:01:01"

expect describe(Dip { start: 5, lowest_at: 61, lowest: 19_999.9 }, 20_000)
  == "starts at 0:00:05, lowest 19,999 J (99%) at 0:01:01"
