// Reads a ride from CSV. Each row is `timestamp,watts`, unless a header row names the columns.
import csv
import time
import ./ride { Reading, Ride, Timestamp }
import ./units { Watts }

part ride_file_rules

pub type ReadError = bad_line(line: Int, problem: Problem) | no_readings

pub table Problem | message: LogLine {
  not_csv         | "a quote or a line ending is out of place"
  past_line_end   | "a quoted cell runs past the end of its line"
  missing_column  | "a header has to name both a timestamp column and a power column"
  repeated_column | "the header names more than one timestamp column or power column"
  not_two_cells   | "expected a timestamp and a power, separated by a comma"
  unlike_header   | "the row doesn't have as many cells as the header"
  bad_timestamp   | "expected a timestamp in whole seconds, such as 90 or 2027-01-07T09:30:00Z"
  mixed_clocks    | "the timestamp isn't written in the same way as the first one"
  not_later       | "the timestamp isn't later than the one before it"
  too_late        | "the timestamp is more than {ride.max_days} days after the first one"
  bad_power       | "the power isn't a number"
  negative_power  | "the power is negative"
  power_too_large | "the power is too large"
}

const timestamp_names: List<Text> = ["timestamp", "time", "seconds", "secs"]
const power_names: List<Text> = ["power", "watts"]

// Where a row's timestamp and power are, and how many cells it has.
data Columns { timestamp: Size, power: Size, count: Size } where timestamp < count, power < count

const columns_without_header = Columns { timestamp: 0, power: 1, count: 2 }

// How a timestamp is written. A file keeps to one way, since 90 and a date are decades apart.
type Notation = seconds | date_and_time

type Parser { ride: Ride = Ride(), header: Columns? = none, notation: Notation? = none }

pub fn parse(text: Str) -> Ride {
  spec all = rows_left(csv.reader(text, ','))
  claim if succeeds { result.readings.size > 0 }

  // No row is dropped, made up or moved.
  claim if succeeds { are_read_before(all, all.size, result.readings) }

  // A file with a bad row is rejected, with the line of the first one. Any other file is accepted,
  // if it has a reading.
  claim every at, row in all {
    if are_good_before(all, at) and not is_good(all, at) {
      fails :bad_line(line, _) and line == row.line
    }
  }

  claim if are_good_before(all, all.size) {
    if all.size > first_reading(all) { succeeds } else { fails :no_readings }
  }

  var rows = csv.reader(text, ','), parser = Parser {}
  spec var done = 0
  while next_row(edit rows, text) {
    invariant 0 <= done <= all.size and all[done..] == rows_left(rows)
    invariant parser.has_read(all, done)

    spec is_blank = rows.row.all(cell => cell.is_blank())
    prove if not is_blank {
      done < all.size and all[done].cells == rows.row and all[done].line == rows.line
    }

    parser.add_row(rows.row) catch problem { fail ReadError.bad_line(rows.line, problem) }
    spec done += Int(not is_blank)
  }

  if parser.ride.readings.is_empty() { fail ReadError.no_readings }
  parser.ride
}

// Moves on to the next row, if there is one, and rejects it unless it's CSV on one line. CSV allows
// a line break in a quoted cell, but then two stray quotes would hide all the readings between
// them.
fn next_row(edit rows: csv.Reader, text: Str) -> Bool {
  has_row = rows.next() catch error {
    // A quote that's open at a line break only troubles the reader on a later line, or when the
    // text runs out.
    runs_past_line_end =
      error.line > rows.line or (error.kind is :unclosed_quote and has_line_ending(text, rows.line))
    fail ReadError.bad_line(rows.line, if runs_past_line_end { :past_line_end } else { :not_csv })
  }

  if has_row and rows.row.any(cell => has_line_break(cell)) {
    fail ReadError.bad_line(rows.line, :past_line_end)
  }

  has_row
}

// Every line has one, except perhaps the last. Lines count from 1.
fn has_line_ending(text: Str, line: Size) -> Bool { line <= text.count("\n") }

fn has_line_break(cell: Str) -> Bool { cell.has('\n') or cell.has('\r') }

fn Parser.add_row(edit self, cells: [Text]) {
  spec is_blank = cells.all(cell => cell.is_blank())
  spec names_columns = old @header is none and (old @ride.readings).size == 0 and is_header(cells)
  spec entry = entry_in(cells, old @header else columns_without_header)
  claim if is_blank { succeeds and self == old self }
  claim if not is_blank and names_columns {
    succeeds == (named_columns(cells) is not none)
      and if succeeds { self == Parser { ..old self, header: named_columns(cells) } }
  }

  claim if not is_blank and not names_columns {
    succeeds == (entry is some(next) and (old self).can_take(next))
      and if succeeds { entry is some(next) and @has_taken(next, old self) }
  }

  if cells.all(cell => cell.is_blank()) { return }

  is_first_row = @header is none and @ride.readings.is_empty()
  if is_first_row and is_header(cells) {
    timestamp = find_column(cells, timestamp_names)
    power = find_column(cells, power_names)
    @header = Columns { timestamp, power, count: cells.size }
    return
  }

  columns = @header else columns_without_header
  if cells.size != columns.count {
    fail if @header is none { Problem.not_two_cells } else { Problem.unlike_header }
  }

  @add_reading(cells[columns.timestamp].trim(), cells[columns.power].trim())
}

fn Parser.add_reading(edit self, timestamp_cell: Str, power_cell: Str) {
  spec entry = entry_of(timestamp_cell, power_cell)
  claim succeeds == (entry is some(next) and (old self).can_take(next))
  claim if succeeds { entry is some(next) and @has_taken(next, old self) }

  (timestamp, notation) = parse_timestamp(timestamp_cell) else fail Problem.bad_timestamp
  if @notation is some(earlier) and earlier != notation { fail Problem.mixed_clocks }
  @notation = notation

  watts = parse_watts(power_cell)
  @ride.add(timestamp, watts) catch refusal {
    fail match refusal {
      :not_later => Problem.not_later
      :too_late => Problem.too_late
      :negative_power => Problem.negative_power
      :power_too_large => Problem.power_too_large
    }
  }
}

fn is_header(cells: [Text]) -> Bool {
  cells.any(cell => is_named(cell, timestamp_names) or is_named(cell, power_names))
}

fn is_named(cell: Str, names: [Text]) -> Bool { names.has(cell.trim().lower_ascii()) }

fn find_column(header: [Text], names: [Text]) -> Size {
  if header.count(cell => is_named(cell, names)) > 1 { fail Problem.repeated_column }
  header.find_where(cell => is_named(cell, names)) else fail Problem.missing_column
}

type WholeSeconds = Decimal(0)  // Unlike an Int, this can be read from 90.0.

fn parse_timestamp(cell: Str) -> (Timestamp, Notation)? {
  if WholeSeconds.read(cell) is some(seconds) { return (try Timestamp.of(seconds.units), :seconds) }

  moment = try time.parse(cell)
  if has_fraction(cell) { return none }
  (try Timestamp.of(moment.seconds()), :date_and_time)
}

// This reads the text, since `time.parse` drops anything finer than a microsecond.
fn has_fraction(date_and_time: Str) -> Bool {
  (_, some(decimals)) = date_and_time.cut('.') else return false
  decimals.get(decimals.skip(0, "0")) is some('1'..='9')
}

// A recorder leaves the cell empty when the power meter drops out, so that second has no power.
fn parse_watts(cell: Str) -> F64? {
  claim if succeeds {
    if cell.is_empty() {
      result is none
    } else {
      result is some(watts) and cell.to_float() == watts
    }
  }

  if cell.is_empty() { return none }
  watts = cell.to_float() else fail Problem.bad_power

  // As a float, -1e-400 can't be told from -0.
  if watts == 0.0 and is_written_negative(cell) { fail Problem.negative_power }
  watts
}

fn is_written_negative(number: Str) -> Bool {
  number.starts_with("-") and number.lower_ascii().cut('e').0.bytes.any(byte => byte is '1'..='9')
}
