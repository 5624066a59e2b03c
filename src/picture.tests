import server/scenarios { CommandResult, run_command }
import ./ranking
import ./readback { number, strip_lines }
import ./runs { command, saved_picture, with_ride }
import ./timeline { Timeline }
import ./units { Watts }
import ./warnings { spike_warning }

fn svg_of(cells: [Color], deepest: [Dip] = []) -> Text {
  svg = pieces(cells, deepest, Rider { critical_power: 250, capacity: 20_000 }).join("")
  svg.into_text() else panic("an SVG is text")
}

// No two seconds get the same color, so a cell that's out of place is noticed.
fn numbered(seconds: Size) -> List<Color> {
  List.filled_by(seconds, second => Color {
    red: u8(second / 256),
    green: u8(second % 256),
    blue: 1,
  })
}

test "each second has one cell, in reading order, inside the picture and clear of the others" {
  colors = numbered(each(1, 7, 599, 600, 601, 1200, 1801))
  svg = svg_of(colors)
  root = svg.lines()[0]
  cells = strip_lines(svg)
  expect readback.colors(svg) == colors.map(color => color.css())

  for second, line in cells {
    expect number(line, "width") == number(cells[0], "width") >= 2
    expect number(line, "x") + number(line, "width") <= number(root, "width")
    expect number(line, "y") + number(line, "height") <= number(root, "height")
    if second == 0 { continue }

    before = cells[second - 1]
    if second % 600 == 0 {
      expect number(line, "x") == number(cells[0], "x")
      expect number(line, "y") > number(before, "y") + number(before, "height")
    } else {
      expect number(line, "x") == number(before, "x") + number(before, "width")
      expect number(line, "y") == number(before, "y")
    }
  }
}

test "each row is labeled with its start time" {
  svg = svg_of(numbered(1200))
  expect svg.contains(">0:00:00<") and svg.contains(">0:10:00<") and not svg.contains(">0:20:00<")
}

test "each time label stands at the time that it names" {
  seconds = each(1, 59, 60, 61, 130, 599, 600, 601, 1200, 1801, 4000)
  readback.expect_times_match(svg_of(numbered(seconds)))
}

test "the legend runs from empty to full, and the heading names the rider's numbers" {
  svg = svg_of(numbered(1))
  (_, some(after_empty)) = svg.cut_text(ramp.color_at(0.0).css()) else panic("no empty color")
  expect after_empty.contains(ramp.color_at(1.0).css())
  expect svg.contains("Critical power 250 W") and svg.contains("full, 20,000 J")
}

test "a dip is marked from its start to its lowest point, across the end of a row" {
  svg = svg_of(numbered(1200), [Dip { start: 590, lowest_at: 610, lowest: 5000 }])
  cells = strip_lines(svg)
  marks = svg.lines().filter(line => line.contains(`stroke-width="2"`))
  expect marks.map(line => (number(line, "x1"), number(line, "x2"), number(line, "y1") + 3))
    == [(590, 599), (600, 610)].map(((first, last)) => {
      (number(cells[first], "x"), number(cells[last], "x") + 2, number(cells[first], "y"))
    })

  expect svg.contains(`<circle cx="` + "{number(cells[610], "x") + 1}")
  expect svg.contains(">starts at 0:09:50, lowest 5,000 J (25%) at 0:10:10<")
}

type Second = Int where 0 <= it < 1300
type Length = Int where 1 <= it <= 100
type Efforts = List<(Second, Length)> where it.size <= 6

test "the marks and captions agree with the report" (efforts: Efforts, last: Second) {
  var powers: List<Watts> = List.filled(last + 1, 0)
  for (start, length) in efforts {
    powers.grow_to(start + length, 0)
    for second in start..start + length { powers[second] = 500 }
  }

  rider = Rider { critical_power: 250, capacity: 20_000 }
  deepest = ranking.deepest(Timeline(powers, rider))
  svg = svg_of(numbered(powers.size), deepest)
  readback.expect_marks_match(svg, report.dips_text(deepest, rider.capacity))
}

// The remaining tests run the whole command.

test "paints one cell for each second, gaps included" with scenarios {
  with_ride("10,250\n11,10250\n12,20250\n3010,0\n3011,10250\n", () => {
    expect run_command(command()).exit_code == 0
    cells = readback.colors(saved_picture())
    expect cells.size == 3002
    expect cells[..3] == ["#a4e6c4", "#ee7624", "#2e0a30"]
    expect cells[3000..] == cells[..2]
  })
}

test "the picture is for the rider on the command line" with scenarios {
  // Each second spends a quarter of the reserve. The rest then wins back 1 - 1/e of it in 40 s.
  with_ride("0,2200\n1,2200\n2,2200\n3,2200\n43,0\n", () => {
    expect run_command("ride.csv --cp 200 --capacity 8000 -o strip.svg").exit_code == 0
    svg = saved_picture()
    cells = readback.colors(svg)
    expect cells[..4] == ["#eec04a", "#ee7624", "#b81e3c", "#2e0a30"]
    expect cells[43] == ramp.color_at(0.632121).css()
    expect svg.contains("Critical power 200 W") and svg.contains("full, 8,000 J")
    expect svg.contains(">starts at 0:00:00, lowest 0 J (0%) at 0:00:03<")
  })
}

test "the picture marks each printed dip with its rank, and has a caption for it" with scenarios {
  stdout = """
    Deepest dips:
    1. starts at 0:03:20, lowest 4,584 J (22%) at 0:03:20
    2. starts at 0:08:20, lowest 9,632 J (48%) at 0:08:20
    3. starts at 0:00:00, lowest 15,000 J (75%) at 0:00:00

    """
  stderr = spike_warning("3 of 521", "0:00:00")
  with_ride("0,5250\n200,15250\n500,10250\n520,0\n", () => {
    expect run_command(command()) == CommandResult { stdout, stderr }
    svg = saved_picture()
    expect readback.markers(svg).map(badge => badge.text) == ["3", "1", "2"]
    expect readback.captions(svg).map(caption => "{caption.text[..2]}") == ["1.", "2.", "3."]
    readback.expect_marks_match(svg, stdout)
  })
}

test "the picture's time labels stand at the times that they name" with scenarios {
  stdout = "Deepest dips:\n1. starts at 0:11:00, lowest 16,000 J (80%) at 0:11:00\n"
  stderr = spike_warning("1 of 1,301", "0:11:00")
  with_ride("0,250\n660,4250\n1300,0\n", () => {
    expect run_command(command()) == CommandResult { stdout, stderr }
    svg = saved_picture()
    expect readback.row_labels(svg).map(label => label.text) == ["0:00:00", "0:10:00", "0:20:00"]

    left = readback.number(readback.strip_lines(svg)[60], "x")
    expect readback.minute_labels(svg).any(label => label.text == "+1 min" and label.x == left)
    readback.expect_times_match(svg)
    readback.expect_marks_match(svg, stdout)
  })
}
