// Draws the strip as SVG. It wraps like text, so that a long ride still shows every second.
import markup
import ./dips { Dip }
import ./ramp { Color }
import ./report
import ./reserve { Rider }

const seconds_per_row = 600

// In pixels.
const width = 1304
const strip_left = 80
const strip_top = 100
const strip_width = 1200
const row_height = 28
const row_gap = 20
const axis_height = 28
const caption_height = 22
const legend_width = 300

type Layout { seconds: Size } where seconds > 0

fn Layout.columns(self) -> Int { min(@seconds, seconds_per_row) }
fn Layout.rows(self) -> Int { @seconds.ceil_div(seconds_per_row) }

// A ride that doesn't fill a row gets wider cells. Whole pixels keep them all the same size.
fn Layout.cell_width(self) -> Int { strip_width / @columns() }

fn Layout.left_of(self, second: Size) -> Int {
  strip_left + second % seconds_per_row * @cell_width()
}

fn top_of(second: Size) -> Int {
  strip_top + second / seconds_per_row * (row_height + row_gap)
}

fn Layout.bottom(self) -> Int { top_of(@seconds - 1) + row_height }
fn Layout.captions_top(self) -> Int { @bottom() + axis_height + 8 }
fn Layout.height(self, captions: Size) -> Int { @captions_top() + captions * caption_height + 16 }

// Every cell can be seen: it has a width, and is inside the picture.
pub proof fn cells_are_visible(seconds: Size, second: Size, captions: Size) {
  require second < seconds

  layout = Layout { seconds }
  claim layout.cell_width() >= 2
  claim 0 <= layout.left_of(second) <= width - layout.cell_width()
  claim 0 <= top_of(second) < top_of(second) + row_height <= layout.height(captions)
}

// No cell covers another: a later one is to the right in the same row, or in a row below.
pub proof fn cells_are_in_reading_order(seconds: Size, earlier: Size, later: Size) {
  require earlier < later < seconds

  layout = Layout { seconds }
  claim if top_of(earlier) == top_of(later) {
    layout.left_of(earlier) + layout.cell_width() <= layout.left_of(later)
  } else {
    top_of(earlier) + row_height <= top_of(later)
  }
}

// Passes the SVG to `add` a piece at a time, since it's far larger than the ride.
pub fn draw<E>(cells: [Color], deepest: [Dip], rider: Rider, add: fn([u8]) fails E) {
  require cells.size > 0

  layout = Layout { seconds: cells.size }
  captions_top = layout.captions_top()
  height = layout.height(deepest.size)
  add("""
    <svg xmlns="http://www.w3.org/2000/svg" width="{width}" height="{height}" viewBox="0 0 {width} {height}" font-family="sans-serif" font-size="13" fill="#333">
    <rect width="100%" height="100%" fill="#fff"/>
    <g id="strip" shape-rendering="crispEdges">

    """)
  for second, color in cells { add(cell(layout, second, color).xml()) }
  add("</g>\n")

  for row in 0..layout.rows() { add(row_label(row * seconds_per_row).xml()) }
  for second in 0..=layout.columns() by 60 { add(minute_tick(layout, second).xml()) }
  add(heading(rider).xml())
  add(legend(rider).xml())

  // The deepest goes last, so that it's on top if two markers overlap.
  for index, dip in reverse deepest {
    add(dip_marker(layout, dip, index + 1).xml())
    add(dip_caption(dip, index + 1, rider, captions_top + index * caption_height).xml())
  }

  add("</svg>\n")
}

// A claim can't describe what a callback is given, so this gathers what `draw` passes to `add`.
pub fn pieces(cells: [Color], deepest: [Dip], rider: Rider) -> List<List<u8>> {
  require cells.size > 0

  // After the piece that opens the strip come the cells, each once and in order, and then its end.
  spec layout = Layout { seconds: cells.size }
  claim result.size > cells.size + 1 and result[cells.size + 1] == "</g>\n"
  claim every second, color in cells { result[second + 1] == cell(layout, second, color).xml() }

  var drawn = List<List<u8>>()
  draw(cells, deepest, rider, piece => {
    invariant every second, color in cells {
      if second + 1 < drawn.size { drawn[second + 1] == cell(layout, second, color).xml() }
    }

    drawn.push(copy piece)
  })

  drawn
}

fn cell(layout: Layout, second: Size, color: Color) -> Html {
  x = layout.left_of(second)
  y = top_of(second)
  """
    <rect x="{x}" y="{y}" width="{layout.cell_width()}" height="{row_height}" fill="{color.css()}"/>

    """
}

fn row_label(second: Size) -> Html {
  """
    <text x="{strip_left - 8}" y="{top_of(second) + 19}" text-anchor="end">{report.elapsed(second)}</text>

    """
}

fn minute_tick(layout: Layout, column: Size) -> Html {
  x = strip_left + column * layout.cell_width()
  y = layout.bottom() + 4
  """
    <line x1="{x}" y1="{y}" x2="{x}" y2="{y + 6}" stroke="#888"/>
    <text x="{x}" y="{y + 20}" text-anchor="middle" font-size="11">+{column / 60} min</text>

    """
}

fn heading(rider: Rider) -> Html {
  watts = rider.critical_power.text().without_trailing_zeros()
  starting = rider.start.map(start => ", starting at {report.joules(start)}") else ""
  """
    <text x="{strip_left}" y="40" font-size="22" font-weight="bold">W′ balance</text>
    <text x="{strip_left}" y="62">Critical power {watts} W{starting}, one cell per second</text>

    """
}

// Drawn with the ramp itself, since an SVG gradient would blend the colors differently.
fn legend(rider: Rider) -> Html {
  left = strip_left + strip_width - legend_width
  swatches: List<Html> = List.filled_by(legend_width, x => {
    color = ramp.color_at(F64(x) / F64(legend_width - 1))
    "<line x1='{left + x}.5' y1='30' x2='{left + x}.5' y2='46' stroke='{color.css()}'/>"
  })

  """
    <g shape-rendering="crispEdges">{swatches}</g>
    <text x="{left}" y="62">empty</text>
    <text x="{left + legend_width}" y="62" text-anchor="end">full, {report.joules(rider.capacity)}</text>

    """
}

// A line above the strip from the start of the dip to its lowest point, where there's a badge.
fn dip_marker(layout: Layout, dip: Dip, rank: Int) -> Html {
  var lines = List<Html>()
  for row in dip.start / seconds_per_row..=dip.lowest_at / seconds_per_row {
    first = max(dip.start, row * seconds_per_row)
    last = min(dip.lowest_at, (row + 1) * seconds_per_row - 1)
    y = top_of(first) - 3
    lines.push("""
      <line x1="{layout.left_of(first)}" y1="{y}" x2="{layout.left_of(last) + layout.cell_width()}" y2="{y}" stroke="#333" stroke-width="2"/>

      """)
  }

  x = layout.left_of(dip.lowest_at) + layout.cell_width() / 2
  "{lines}{badge(rank, x, top_of(dip.lowest_at) - 9)}"
}

fn dip_caption(dip: Dip, rank: Int, rider: Rider, top: Int) -> Html {
  """
    {badge(rank, strip_left + 8, top + 11)}<text x="{strip_left + 24}" y="{top + 16}">{report.describe(dip, rider.capacity)}</text>

    """
}

fn badge(rank: Int, x: Int, y: Int) -> Html {
  """
    <circle cx="{x}" cy="{y}" r="8"/>
    <text x="{x}" y="{y + 4}" text-anchor="middle" font-size="11" font-weight="bold" fill="#fff">{rank}</text>

    """
}
