// Puts times, balances, dips and warnings into words.
import ./debrief { Debrief, Row }
import ./dips { Dip }
import ./reserve { Capacity }
import ./units { Joules }
import ./warnings { Warning }
import ./warnings/long_gaps { Gap }
import ./warnings/sparse { Coverage }
import ./warnings/spikes { Spikes }

pub fn dips_text(deepest: [Dip], capacity: Capacity) -> Text {
  if deepest.is_empty() { return "No dips: the reserve stayed full.\n" }

  var text = "Deepest dips:\n"
  for index, dip in deepest { text.add("{index + 1}. {describe(dip, capacity)}\n") }
  text
}

pub fn describe(dip: Dip, capacity: Capacity) -> Text {
  lowest = "{joules(dip.lowest)} ({percentage(dip.lowest, capacity)})"
  "starts at {elapsed(dip.start)}, lowest {lowest} at {elapsed(dip.lowest_at)}"
}

pub fn debrief_text(session: Debrief, capacity: Capacity) -> Text {
  var text = "Dips below {session.percent}%:"
  if session.rows.is_empty() {
    text.add(" none\n")
  } else {
    text.add("\nrank\tstart\teffort\twatts\tfrom\tlowest\tempty\trest\twatts\tto\thalf\n")
    for row in session.rows {
      text.add("{effort_cells(row, capacity)}\t{rest_cells(row, capacity)}\n")
    }
  }

  text.add("Time empty: {elapsed(session.empty_seconds)}\n")
  text.add("Work on empty: {session.joules_on_empty.text().with_commas()} J\n")
  match session.fit {
    :not_needed => {}
    :joules(fitting) => text.add("Capacity that fits: {fitting.with_commas()} J\n")
    :out_of_range => text.add("Capacity that fits: none\n")
  }

  text
}

fn effort_cells(row: Row, capacity: Capacity) -> Text {
  [
    "{row.rank}",
    elapsed(row.dip.start),
    elapsed(row.effort.seconds),
    "{row.effort.mean_watts}",
    percentage(row.effort.from, capacity),
    percentage(row.dip.lowest, capacity),
    elapsed(row.empty_seconds),
  ].join("\t")
}

fn rest_cells(row: Row, capacity: Capacity) -> Text {
  rest = row.rest else return "{elapsed(0)}\t-\t-\t-"
  half = rest.half_seconds.map(seconds => elapsed(seconds)) else "-"
  "{elapsed(rest.seconds)}\t{rest.mean_watts}\t{percentage(rest.to, capacity)}\t{half}"
}

pub fn warning_text(warning: Warning) -> Text {
  message = match warning {
    :long_gap(gap) => long_gap_message(gap)
    :sparse(coverage) => sparse_message(coverage)
    :spikes(found) => spikes_message(found)
  }

  "wprime: warning: {message}"
}

fn long_gap_message(gap: Gap) -> Text {
  days = gap.days().with_noun("day", "days")
  "a gap of {days} starts at {elapsed(gap.start)}, so check the timestamps"
}

fn sparse_message(coverage: Coverage) -> Text {
  share = "{coverage.missing_seconds.with_commas()} of {coverage.seconds.with_commas()} seconds"
  "{share} have no power and count as rest, so the dips may be too shallow"
}

fn spikes_message(found: Spikes) -> Text {
  limit = "{spikes.max_watts.to_int(:floor).with_commas()} W"
  share = "{found.count.with_commas()} of {found.ride_seconds.with_commas()} seconds"
  "power is above {limit} in {share}, first at {elapsed(found.first)}, so check the power meter"
}

// Rounds down, so that a rider is never shown more than they had.
pub fn joules(energy: Joules) -> Text { "{energy.to_int(:floor).with_commas()} J" }

fn percentage(balance: Joules, capacity: Capacity) -> Text {
  percent = 100.mul_div(balance.units, capacity.units, :floor)
    else panic("a balance is no more than the capacity")
  "{percent}%"
}

// Writes a length of time, or a time since the first reading as H:MM:SS.
pub fn elapsed(seconds: Size) -> Text {
  "{seconds / 3600}:{(seconds / 60 % 60).zero_pad(2)}:{(seconds % 60).zero_pad(2)}"
}

expect elapsed(0) == "0:00:00"
expect elapsed(3599) == "0:59:59"
expect elapsed(90_061) == "25:01:01"

expect describe(Dip { start: 5, lowest_at: 61, lowest: 19_999.9 }, 20_000)
  == "starts at 0:00:05, lowest 19,999 J (99%) at 0:01:01"
