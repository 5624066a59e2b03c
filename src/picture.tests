import ./readback { number, strip_lines }
import ./units { Watts }

fn svg_of(cells: [Color], deepest: [Dip] = []) -> Text {
  svg = pieces(cells, deepest, Rider { critical_power: 250, capacity: 20_000 }).join("")
  svg.into_text() else panic("an SVG is text")
}

// No two seconds get the same color, so a cell that's out of place is noticed.
fn numbered(seconds: Size) -> List<Color> {
  List.filled_by(seconds, second => Color {
    red: u8(second / 256),
    green: u8(second % 256),
    blue: 1,
  })
}

test "each second has one cell, in reading order, inside the picture and clear of the others" {
  colors = numbered(each(1, 7, 599, 600, 601, 1200, 1801))
  svg = svg_of(colors)
  root = svg.lines()[0]
  cells = strip_lines(svg)
  expect readback.colors(svg) == colors.map(color => color.css())

  for second, line in cells {
    expect number(line, "width") == number(cells[0], "width") >= 2
    expect number(line, "x") + number(line, "width") <= number(root, "width")
    expect number(line, "y") + number(line, "height") <= number(root, "height")
    if second == 0 { continue }

    before = cells[second - 1]
    if second % 600 == 0 {
      expect number(line, "x") == number(cells[0], "x")
      expect number(line, "y") > number(before, "y") + number(before, "height")
    } else {
      expect number(line, "x") == number(before, "x") + number(before, "width")
      expect number(line, "y") == number(before, "y")
    }
  }
}

test "each row is labeled with its start time" {
  svg = svg_of(numbered(1200))
  expect svg.contains(">0:00:00<") and svg.contains(">0:10:00<") and not svg.contains(">0:20:00<")
}

test "each time label stands at the time that it names" {
  seconds = each(1, 59, 60, 61, 130, 599, 600, 601, 1200, 1801, 4000)
  readback.expect_times_match(svg_of(numbered(seconds)))
}

test "the legend runs from empty to full, and the heading names the rider's numbers" {
  svg = svg_of(numbered(1))
  (_, some(after_empty)) = svg.cut_text(ramp.color_at(0.0).css()) else panic("no empty color")
  expect after_empty.contains(ramp.color_at(1.0).css())
  expect svg.contains("Critical power 250 W") and svg.contains("full, 20,000 J")
}

test "a dip is marked from its start to its lowest point, across the end of a row" {
  svg = svg_of(numbered(1200), [Dip { start: 590, lowest_at: 610, lowest: 5000 }])
  cells = strip_lines(svg)
  marks = svg.lines().filter(line => line.contains(`stroke-width="2"`))
  expect marks.map(line => (number(line, "x1"), number(line, "x2"), number(line, "y1") + 3))
    == [(590, 599), (600, 610)].map(((first, last)) => {
      (number(cells[first], "x"), number(cells[last], "x") + 2, number(cells[first], "y"))
    })

  expect svg.contains(`<circle cx="` + "{number(cells[610], "x") + 1}")
  expect svg.contains(">starts at 0:09:50, lowest 5,000 J (25%) at 0:10:10<")
}

type Second = Int where 0 <= it < 1300
type Length = Int where 1 <= it <= 100
type Efforts = List<(Second, Length)> where it.size <= 6

test "the marks and captions agree with the report" (efforts: Efforts, last: Second) {
  var powers: List<Watts> = List.filled(last + 1, 0)
  for (start, length) in efforts {
    powers.grow_to(start + length, 0)
    for second in start..start + length { powers[second] = 500 }
  }

  rider = Rider { critical_power: 250, capacity: 20_000 }
  deepest = dips.deepest(rider.balances(powers), rider)
  svg = svg_of(numbered(powers.size), deepest)
  readback.expect_marks_match(svg, report.dips_text(deepest, rider.capacity))
}
