// Reads a picture back from its SVG, as a coach would see it. It finds each second by its cell, and
// shares no code with the drawing.

pub fn strip_lines(svg: Str) -> List<Text> {
  lines = svg.lines()
  start = lines.find_where(line => line.starts_with(`<g id="strip"`)) else panic("no strip")
  size = lines[start..].find_where(line => line == "</g>") else panic("the strip doesn't end")
  lines[start + 1..start + size].map(line => "{line}")
}

fn attribute(line: Str, name: Str) -> Str {
  (_, some(rest)) = line.cut_text(" {name}=\"") else panic("no such attribute")
  rest.cut('"').0
}

pub fn number(line: Str, name: Str) -> Int {
  attribute(line, name).to_int() else panic("not a number")
}

// Each cell's color, in order.
pub fn colors(svg: Str) -> List<Text> { strip_lines(svg).map(line => "{attribute(line, "fill")}") }

data Cell { left: Int, right: Int, top: Int, bottom: Int }

fn cells(svg: Str) -> List<Cell> {
  strip_lines(svg).map(line => {
    (left, top) = (number(line, "x"), number(line, "y"))
    Cell { left, right: left + number(line, "width"), top, bottom: top + number(line, "height") }
  })
}

fn strip_bottom(svg: Str) -> Int {
  cells(svg).map(cell => cell.bottom).max() else panic("no cells")
}

// A piece of text, and where it stands.
pub data Label { text: Text, x: Int, y: Int }

fn label_in(line: Str) -> Label {
  (_, some(rest)) = line.cut('>') else panic("not an element")
  Label { text: rest.cut('<').0, x: number(line, "x"), y: number(line, "y") }
}

// From the top down, and then from left to right.
fn labels(svg: Str) -> List<Label> {
  svg.lines()
    .filter(line => line.starts_with("<text "))
    .map(line => label_in(line))
    .sorted_by(label => (label.y, label.x))
}

// Each circle's center, with the text that's written on it.
fn badges(svg: Str) -> List<Label> {
  lines = svg.lines()
  var found = List<Label>()
  for index, line in lines {
    if not line.starts_with("<circle ") { continue }

    (x, y, label) = (number(line, "cx"), number(line, "cy"), label_in(lines[index + 1]))
    expect label.x == x and y < label.y < y + number(line, "r")
    found.push(Label { text: label.text, x, y })
  }

  found.sorted_by(badge => (badge.y, badge.x))
}

// The badges above the strip's cells, in reading order.
pub fn markers(svg: Str) -> List<Label> {
  bottom = strip_bottom(svg)
  badges(svg).filter(badge => badge.y < bottom)
}

// The badges below the strip from the top down, each joined to the text on its line.
pub fn captions(svg: Str) -> List<Label> {
  (bottom, texts) = (strip_bottom(svg), labels(svg))
  badges(svg).filter(badge => badge.y > bottom).map(badge => {
    beside = texts.filter(label => label.x > badge.x and (label.y - badge.y).abs() <= 8)
    Label { ..badge, text: "{badge.text}. {beside.map(label => label.text).join(" ")}" }
  })
}

// Reads H:MM:SS.
fn seconds_in(time: Str) -> Int {
  var seconds = 0
  for digits in time.split(':') {
    seconds = seconds * 60 + (digits.to_int() else panic("no time"))
  }

  seconds
}

// Whether a mark at this height is in the space between the cell's row and the row above.
fn is_just_above(y: Int, cell: Cell) -> Bool { cell.top - 20 < y < cell.top }

pub fn expect_marks_match(svg: Str, report: Str) {
  (strip, badges_on_strip, lines_below) = (cells(svg), markers(svg), captions(svg))
  printed = report.lines()[1..].map(line => "{line}")
  expect lines_below.map(caption => caption.text) == printed
  for index, caption in lines_below {
    expect caption.y + 8 <= number(svg.lines()[0], "height")
    if index > 0 { expect caption.y - lines_below[index - 1].y >= 16 }
  }

  expect badges_on_strip.size == printed.size
  var falling = Set<Int>()
  for line in printed {
    words = line.split(' ').list()
    start = seconds_in(words[3].trim_suffix(","))
    lowest_at = seconds_in(words[words.size - 1])
    for second in start..=lowest_at { falling.add(second) }

    cell = strip[lowest_at]
    expect badges_on_strip.any(badge => {
      "{badge.text}." == words[0]
        and cell.left < badge.x < cell.right
        and is_just_above(badge.y, cell)
    })
  }

  // A line runs above each second from a printed start to its lowest point, and above no other.
  var overlined = Set<Int>()
  for line in svg.lines().filter(line => line.contains(`stroke-width="2"`)) {
    (left, right, y) = (number(line, "x1"), number(line, "x2"), number(line, "y1"))
    expect number(line, "y2") == y
    for second, cell in strip {
      if left < cell.right and cell.left < right and is_just_above(y, cell) {
        overlined.add(second)
      }
    }
  }

  expect overlined == falling
}

// The labels to the left of the strip, from the top down.
pub fn row_labels(svg: Str) -> List<Label> {
  left = cells(svg)[0].left
  labels(svg).filter(label => label.x < left)
}

pub fn minute_labels(svg: Str) -> List<Label> {
  labels(svg).filter(label => label.text.ends_with(" min"))
}

pub fn expect_times_match(svg: Str) {
  (strip, bottom) = (cells(svg), strip_bottom(svg))
  rows = strip.chunks_by(cell => cell.top).map(row => copy row)

  // Each row has one label beside it, which names its first second.
  beside = row_labels(svg)
  expect beside.size == rows.size
  for index, row in rows {
    expect row[0].top < beside[index].y < row[0].bottom
    expect strip.get(seconds_in(beside[index].text)) == row[0]
  }

  // Each whole minute of a row has a tick and a label below the strip, at the edge where it starts.
  edges = [rows[0][0].left] + rows[0].map(cell => cell.right)
  below = minute_labels(svg)
  ticks = svg.lines().filter(line => line.contains(`stroke="#888"`))
  expect below.size == ticks.size == rows[0].size / 60 + 1
  for minute, label in below {
    expect label.text == "+{minute} min" and label.x == edges[minute * 60]
    expect number(ticks[minute], "x1") == number(ticks[minute], "x2") == label.x
    expect bottom <= number(ticks[minute], "y1") < label.y
  }
}
