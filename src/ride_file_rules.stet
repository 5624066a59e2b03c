// What the claims on `parse` mean by a row, and by a good one. None of this runs.
part of ride_file

// A row that isn't well-formed CSV on one line has no cells, so it's never good, and it's the last
// row. Its line is the one on which it starts.
data Row { line: Size, cells: List<Text> }

type CsvStep = row(csv.Reader) | end | broken(line: Size)

// A proof can't edit a reader, so this moves a copy of it on by one row.
fn next_step(reader: csv.Reader) -> CsvStep? {
  var after = copy reader
  has_row = after.next() catch _ { return :broken(after.line) }
  if has_row { :row(after) } else { :end }
}

spec fn is_on_one_line(cells: [Text]) -> Bool {
  every cell in cells { not cell.has('\n') and not cell.has('\r') }
}

// The rows that the reader has yet to read, apart from blank ones.
spec fn rows_left(reader: csv.Reader) -> List<Row> {
  decreases reader.remaining().size

  match next_step(reader) {
    some(:row(after)) if not is_on_one_line(after.row) => [Row { line: after.line, cells: [] }]
    some(:row(after)) if after.row.all(cell => cell.is_blank()) => rows_left(after)
    some(:row(after)) => [Row { line: after.line, cells: after.row }] + rows_left(after)
    some(:broken(line)) => [Row { line, cells: [] }]
    some(:end) | none => []
  }
}

spec fn has_header(rows: [Row]) -> Bool { rows.size > 0 and is_header(rows[0].cells) }

// The position of the first row that should hold a reading.
spec fn first_reading(rows: [Row]) -> Int {
  if has_header(rows) { 1 } else { 0 }
}

// This is none if the header doesn't name each of the two columns exactly once. The columns of
// a file with no header are written out, so that the proof also checks the code's constant.
spec fn columns_of(rows: [Row]) -> Columns? {
  if not has_header(rows) { return Columns { timestamp: 0, power: 1, count: 2 } }
  named_columns(rows[0].cells)
}

fn named_columns(header: [Text]) -> Columns? {
  Columns {
    timestamp: try only_column(header, timestamp_names),
    power: try only_column(header, power_names),
    count: header.size,
  }
}

fn only_column(header: [Text], names: [Text]) -> Size? {
  if header.count(cell => is_named(cell, names)) != 1 { return none }
  header.find_where(cell => is_named(cell, names))
}

data Entry { timestamp: Timestamp, notation: Notation, power: Watts? }

// What a row's two cells say, or none if either can't be read or the power is negative.
fn entry_of(timestamp_cell: Str, power_cell: Str) -> Entry? {
  (timestamp, notation) = try parse_timestamp(timestamp_cell)
  written = parse_watts(power_cell) catch _ { return none }
  watts = written else return Entry { timestamp, notation, power: none }
  if watts < 0.0 { return none }
  Entry { timestamp, notation, power: try ride.to_watts(watts) }
}

spec fn entry_in(cells: [Text], columns: Columns) -> Entry? {
  if cells.size != columns.count { return none }
  entry_of(cells[columns.timestamp].trim(), cells[columns.power].trim())
}

spec fn entry_at(rows: [Row], at: Int) -> Entry? {
  entry_in((try rows.get(at)).cells, try columns_of(rows))
}

// The 21 days are written out, so that the proof also checks the code's own limit.
spec fn is_good(rows: [Row], at: Int) -> Bool {
  if at < first_reading(rows) { return columns_of(rows) is not none }

  entry = entry_at(rows, at) else return false
  if at == first_reading(rows) { return true }

  first = entry_at(rows, first_reading(rows)) else return false
  previous = entry_at(rows, at - 1) else return false
  previous.timestamp < entry.timestamp <= first.timestamp + 1_814_400
    and previous.notation == entry.notation
}

spec fn are_good_before(rows: [Row], end: Int) -> Bool {
  every at in 0..end { is_good(rows, at) }
}

// There's one reading for each row from the first reading's until `end`, and it's that row's.
spec fn are_read_before(rows: [Row], end: Int, readings: [Reading]) -> Bool {
  readings.size == end - first_reading(rows) and every index, reading in readings {
    entry_at(rows, first_reading(rows) + index) is some(entry)
      and reading.timestamp == entry.timestamp
      and reading.power == entry.power
  }
}

// The parser has taken the first `done` rows, and they were all good.
spec fn Parser.has_read(self, rows: [Row], done: Int) -> Bool {
  if done == 0 {
    return @header is none and @notation is none and @ride.readings.size == 0
  }

  are_good_before(rows, done)
    and are_read_before(rows, done, @ride.readings)
    and @header == (if has_header(rows) { columns_of(rows) } else { none })
    and @notation
      == (if done > first_reading(rows) { entry_at(rows, done - 1)?.notation } else { none })
}

// These two describe one step of the parser, in terms of its own state.
spec fn Parser.can_take(self, entry: Entry) -> Bool {
  (@notation is none or @notation == entry.notation)
    and @ride.has_room_for(entry.timestamp)
    and every reading in @ride.readings { reading.timestamp < entry.timestamp }
}

spec fn Parser.has_taken(self, entry: Entry, before: Parser) -> Bool {
  @ride.readings
      == before.ride.readings + [Reading { timestamp: entry.timestamp, power: entry.power }]
    and @notation == entry.notation
    and @header == before.header
}
