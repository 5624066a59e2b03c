// Draws the strip as SVG. It wraps like text, so that a long ride still shows every second.
import markup
import ./ramp { Color }
import ./report

const seconds_per_row = 600

// In pixels.
const width = 1304
const strip_left = 80
const strip_top = 24
const strip_width = 1200
const row_height = 28
const row_gap = 20
const axis_height = 28

type Layout { seconds: Size } where seconds > 0

fn Layout.columns(self) -> Int { min(@seconds, seconds_per_row) }
fn Layout.rows(self) -> Int { @seconds.ceil_div(seconds_per_row) }

// A ride that doesn't fill a row gets wider cells. Whole pixels keep them all the same size.
fn Layout.cell_width(self) -> Int { strip_width / @columns() }

fn Layout.left_of(self, second: Size) -> Int {
  strip_left + second % seconds_per_row * @cell_width()
}

fn top_of(second: Size) -> Int {
  strip_top + second / seconds_per_row * (row_height + row_gap)
}

fn Layout.bottom(self) -> Int { top_of(@seconds - 1) + row_height }

// Passes the SVG to `add` a piece at a time, since it's far larger than the ride.
pub fn draw<E>(cells: [Color], add: fn([u8]) fails E) {
  require cells.size > 0

  layout = Layout { seconds: cells.size }
  height = layout.bottom() + axis_height + 12
  add("""
    <svg xmlns="http://www.w3.org/2000/svg" width="{width}" height="{height}" viewBox="0 0 {width} {height}" font-family="sans-serif" font-size="13" fill="#333">
    <rect width="100%" height="100%" fill="#fff"/>
    <g id="strip" shape-rendering="crispEdges">

    """)
  for second, color in cells { add(cell(layout, second, color).xml()) }
  add("</g>\n")

  for row in 0..layout.rows() { add(row_label(row * seconds_per_row).xml()) }
  for second in 0..=layout.columns() by 60 { add(minute_tick(layout, second).xml()) }
  add("</svg>\n")
}

fn cell(layout: Layout, second: Size, color: Color) -> Html {
  x = layout.left_of(second)
  y = top_of(second)
  """
    <rect x="{x}" y="{y}" width="{layout.cell_width()}" height="{row_height}" fill="{color.css()}"/>

    """
}

fn row_label(second: Size) -> Html {
  """
    <text x="{strip_left - 8}" y="{top_of(second) + 19}" text-anchor="end">{report.elapsed(second)}</text>

    """
}

fn minute_tick(layout: Layout, column: Size) -> Html {
  x = strip_left + column * layout.cell_width()
  y = layout.bottom() + 4
  """
    <line x1="{x}" y1="{y}" x2="{x}" y2="{y + 6}" stroke="#888"/>
    <text x="{x}" y="{y + 20}" text-anchor="middle" font-size="11">+{column / 60} min</text>

    """
}
