// Writes ride files for the tests.

// The rows for a stretch at one power, which has a row every `step` seconds.
pub fn rows(start: Int, seconds: Int, watts: Int, step: Int = 1) -> Text {
  require step > 0

  var text = ""
  for second in start..start + seconds by step { text.add("{second},{watts}\n") }
  text
}

// A file with a header and no gaps, which has each (seconds, watts) in turn.
pub fn ride_of(stretches: [(Int, Int)]) -> Text {
  var text = "time,power\n", start = 0
  for (seconds, watts) in stretches {
    text.add(rows(start, seconds, watts))
    start += seconds
  }

  text
}

// The stretches for `ride_of` that repeat two stretches by turns.
pub fn intervals(count: Size, first: (Int, Int), second: (Int, Int)) -> List<(Int, Int)> {
  List.filled_by(2 * count, index => if index % 2 == 0 { first } else { second })
}
