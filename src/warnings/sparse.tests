import ../ride_file

fn coverage_of(text: Str) -> Coverage { measure(ride_file.parse(text)) }

test coverage_of {
  "7,200"              => Coverage { seconds: 1, missing_seconds: 0, dropouts: 0 }
  "7,0\n8,0"           => Coverage { seconds: 2, missing_seconds: 0, dropouts: 0 }
  "7,\n8,200\n9,"      => Coverage { seconds: 3, missing_seconds: 2, dropouts: 2 }
  "7,200\n9,\n12,200"  => Coverage { seconds: 6, missing_seconds: 4, dropouts: 1 }
  "7,200\n9,0\n12,200" => Coverage { seconds: 6, missing_seconds: 3, dropouts: 2 }
  "-7,\n-6,\n0,"       => Coverage { seconds: 8, missing_seconds: 8, dropouts: 1 }
  "0,200\n7200,200"    => Coverage { seconds: 7201, missing_seconds: 7199, dropouts: 1 }
}

test "a recording is sparse from 10 dropouts, if there's one for every 20 seconds with a power" {
  (dropouts, recorded_seconds, is_sparse) = each(
    (9, 10, false),
    (10, 11, true),
    (10, 200, true),
    (10, 201, false),
    (11, 220, true),
    (11, 221, false),
  )
  dropout_seconds = each(1, 100)
  var text = ""
  for index in 0..recorded_seconds {
    text.add("{index + min(index, dropouts) * dropout_seconds},200\n")
  }

  expect coverage_of(text).is_sparse() == is_sparse
}

type Second = no_row | empty_cell | zero | pedaling
type Length = Int where 1 <= it <= 25

test "agrees with the runs of dots in a drawing of the ride" (
  starts_with_power: Bool,
  runs: List<(Second, Length)>,
) {
  var text = if starts_with_power { "-5,200\n" } else { "-5,\n" }
  var drawing = if starts_with_power { "#" } else { "." }
  for (kind, length) in runs {
    for _ in 0..length {
      timestamp = drawing.size - 5
      match kind {
        :no_row => {}
        :empty_cell => text.add("{timestamp},\n")
        :zero => text.add("{timestamp},0\n")
        :pedaling => text.add("{timestamp},200\n")
      }

      drawing.add(match kind {
        :no_row => " "
        :empty_cell => "."
        :zero | :pedaling => "#"
      })
    }
  }

  // The ride ends at its last row.
  seconds = drawing.trim_end().replace(" ", ".")
  dropouts = seconds.split('#').filter(run => not run.is_empty()).size
  coverage = coverage_of(text)
  expect coverage
    == Coverage { seconds: seconds.size, missing_seconds: seconds.count("."), dropouts }
  expect coverage.is_sparse()
    == (not seconds.has('#') or (dropouts >= 10 and 20 * dropouts >= seconds.count("#")))
}
