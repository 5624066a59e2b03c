import tasks
import server/scenarios { CommandResult, read_file, run_command, write_file }
import ./runs { command, expect_printed, with_ride }

fn powers(text: Str) -> List<Watts> { parse(text).power_by_second() }

test "reads rows with or without a header" {
  expect powers("0,200\n1,210.5\n4,300") == [200, 210.5, 0, 0, 300]
  expect powers("\u{feff}Time, Watts\r\n10.0, 200\r\n\r\n \r\n11.0,\"210\"\r\n") == [200, 210]
  expect powers("hr,power,secs\n140,200,1\n141,,2\n142,220,3\n") == [200, 0, 220]
}

test "an empty cell has no power, but a written zero is one" {
  ride = parse("0,\n1,0\n2, \n3,-0\n4,\"\"\n5,1e-9")
  expect ride.readings.map(reading => reading.power) == [none, 0, none, 0, none, 0]
}

test "reads dates and times, across midnight and a change of offset" {
  expect powers("2026-12-31T23:59:59Z,100\n2027-01-01T01:00:01.000+01:00,200") == [100, 0, 200]
}

test "a line number counts the header and blank lines" {
  expect parse("time,power\n\n0,200\n0,200") fails :bad_line(4, :not_later)
}

test "a line break in a quoted cell is rejected, even in the header or a blank row" {
  (text, line) = each(
    ("time,power,note\n0,200,\"a|b\"\n1,-5,c", 2),
    ("time,power,\"a|b\"\n0,200,c", 1),
    ("\"time|\",power\n0,200", 1),
    ("0,200\n\n\"|\",\n1,200", 3),
    ("\"|\"", 1),
    ("0,200\n1,\"200|\"", 2),
  )
  expect parse(text.replace("|", each("\n", "\r\n", "\r"))) fails :bad_line(line, :past_line_end)
}

test "such a row is rejected at the line where it starts, whatever follows the break" {
  rest = each("", "1,200,", "1,200,\n2,200,\"top", "b\",\"c", "b\",c\"", "b\"\r", "b\",extra")
  expect parse("time,power,note\n\n0,200,\"hill\n{rest}") fails :bad_line(3, :past_line_end)
}

test "a bad line before such a row comes first" {
  expect parse("0,-5\n1,\"2\n\"") fails :bad_line(1, :negative_power)
  expect parse("0,2\"00\n1,\"2\n\"") fails :bad_line(1, :not_csv)
}

test "a bad first reading isn't mistaken for a header" {
  expect parse("0,-5\n1,200") fails :bad_line(1, :negative_power)
  expect parse("O,200\n1,200") fails :bad_line(1, :bad_timestamp)
}

test "a negative power is rejected however small it is, but minus zero isn't negative" {
  tiny = each("-1e-9", "-1e-400", "-0.{"0".repeat(400)}1")
  expect parse("0,{tiny}") fails :bad_line(1, :negative_power)
  expect powers("0,-0\n1,-0.00\n2,-0e5\n3,-0E-400\n4,1e-400") == [0, 0, 0, 0, 0]
}

test "a fraction of a second is rejected even if it's less than a microsecond" {
  expect parse("2027-01-07T09:30:00.0000001Z,200") fails :bad_line(1, :bad_timestamp)
}

test "a reading from before the recorder's clock was set doesn't make a ride of decades" {
  expect parse("1970-01-01T00:00:07Z,200\n2027-01-07T09:30:00Z,200") fails :bad_line(2, :too_late)
}

test "a ride may last 21 days, counted from its first reading and not from the latest" {
  start = "2028-01-01T00:00:00Z,200\n2028-01-12T00:00:00Z,200\n"
  expect parse(start + "2028-01-22T00:00:00Z,200").readings.size == 3
  expect parse(start + "2028-01-22T00:00:01Z,200") fails :bad_line(3, :too_late)
}

test "refuses what isn't a ride" {
  expect parse("") fails :no_readings
  expect parse("time,power\n") fails :no_readings
  expect parse("0,200\n1,\"200") fails :bad_line(2, :not_csv)
  expect parse("time,cadence\n0,90") fails :bad_line(1, :missing_column)
  expect parse("time,power,watts\n0,1,2") fails :bad_line(1, :repeated_column)
  expect parse("0,200\n1,200,5") fails :bad_line(2, :not_two_cells)
  expect parse("time,power\n0") fails :bad_line(2, :unlike_header)
  expect parse("0,200\ntime,power") fails :bad_line(2, :bad_timestamp)
  expect parse("0.5,200") fails :bad_line(1, :bad_timestamp)
  expect parse("2027-01-07T09:30:00.5Z,200") fails :bad_line(1, :bad_timestamp)
  expect parse("9223372036854775807,200") fails :bad_line(1, :bad_timestamp)
  expect parse("0,200\n2027-01-07T09:30:00Z,200") fails :bad_line(2, :mixed_clocks)
  expect parse("0,{each("NaN", "inf", "200W")}") fails :bad_line(1, :bad_power)
  expect parse("0,1e300") fails :bad_line(1, :power_too_large)
}

type Digit = Int where 0 <= it <= 9
type Zeros = Int where 0 <= it <= 40

test "a timestamp is its whole second if all its decimals are zero, and is otherwise rejected" (
  zeros_before: Zeros,
  digit: Digit,
  zeros_after: Zeros,
) {
  decimals = "{"0".repeat(zeros_before)}{digit}{"0".repeat(zeros_after)}"
  timestamp = each(
    "1799314200.{decimals}",
    "2027-01-07T09:30:00.{decimals}Z",
    "2027-01-07 15:00:00.{decimals}+05:30",
    "2027-01-07T01:30:00.{decimals}-0800",
  )
  if digit == 0 {
    expect parse("{timestamp},200").readings == [Reading { timestamp: 1_799_314_200, power: 200 }]
  } else {
    expect parse("{timestamp},200") fails :bad_line(1, :bad_timestamp)
  }
}

type Step = Int where -1 <= it <= 20
type Power = Int where -2 <= it <= 2000

test "keeps every reading, or names the first bad line" (first: Power, rest: List<(Step, Power)>) {
  var text = "", timestamp = 0, expected = List<Int>()
  for index, (step, power) in [(1, first)] + rest {
    timestamp += step
    text.add("{timestamp},{power}\n")
    if step <= 0 or power < 0 {
      problem: Problem = if step <= 0 { :not_later } else { :negative_power }
      expect parse(text + "9999,100\n") fails ReadError.bad_line(index + 1, problem)
      return
    }

    expected.grow_by(step - 1, 0)
    expected.push(power)
  }

  expect powers(text).map(power => power.to_int(:floor)) == expected
}

type Filler = reading | quoted_note | empty_line | spaces | commas

// The proofs take each row's line from the csv library, so this counts the lines for itself.
test "a rejection's line is the one that an editor shows" (fillers: List<Filler>, is_crlf: Bool) {
  var lines: List<Text> = ["\u{feff}note,watts,secs", ",200,0"]
  for index, filler in fillers {
    match filler {
      :reading => lines.push(",200,{index + 1}")
      :quoted_note => lines.push(`"a,""b""",200,` + "{index + 1}")
      :empty_line => lines.push("")
      :spaces => lines.push("  ")
      :commas => lines.push(",,")
    }
  }

  bad_rows: List<(Text, Problem)> = [
    (",200,0", :not_later),
    (",-1,99999", :negative_power),
    (`"a"b,200,99999`, :not_csv),
    (`"a,200,99999`, :past_line_end),
    ("\"a\nb\",200,99999", :past_line_end),
  ]
  for (bad_row, problem) in bad_rows {
    text = (lines + [bad_row, ",-1,0", ""]).join(if is_crlf { "\r\n" } else { "\n" })
    expect parse(text) fails ReadError.bad_line(lines.size + 1, problem)
  }
}

type Note = empty | plain | quoted | opens_quote | closes_quote | lone_quote

table note_text(note: Note) -> Str {
  :empty        => ""
  :plain        => "flat"
  :quoted       => `"a ""hill"", at last"`
  :opens_quote  => `"hill`
  :closes_quote => `top"`
  :lone_quote   => `"`
}

test "each line is one reading, or the first with a stray quote is rejected" (notes: List<Note>) {
  lines = List.filled_by(notes.size, second => "{second},{second},{note_text(notes[second])}")
  text = (["time,power,note"] + lines + ["{notes.size},{notes.size},"]).join(each("\n", "\r\n"))
  stray = notes.find_where(note => note is :opens_quote | :closes_quote | :lone_quote)
  if stray is some(index) {
    expect parse(text) fails :bad_line(line, _) and line == index + 2
  } else {
    expect powers(text).map(power => power.to_int(:floor))
      == List.filled_by(notes.size + 1, second => second)
  }
}

test "a damaged file doesn't crash or hang the reader" (position: u16, new_byte: u8?) {
  var input =
    copy "time,power,note\n2027-01-07T09:30:00Z,200.5,\"a\"\n2027-01-07T09:30:02Z,,\n".bytes
  index = Int(position) % input.size
  if new_byte is some(byte) { input[index] = byte } else { input.truncate(index) }
  tasks.isolated(limits: tasks.Limits { cpu: :total(1s) }, () => {
    _ = parse(input.utf8_lossy()) catch _ { return }
  })
}

// The remaining tests run the whole command.

test "reads a file with quoted notes, CR LF, a blank row and several time zones" with scenarios {
  ride = [
    "note, Watts ,hr,Timestamp",
    `"flat, easy",200,120,2026-12-31T23:59:58Z`,
    ",650,131,2026-12-31T23:59:59Z",
    "",
    `"the ""wall""",850.5,140,2027-01-01T01:00:00+01:00`,
    ",750,152,2027-01-01T00:00:03Z",
    ",100,155,2026-12-31T19:00:04-05:00",
    "",
  ].join("\r\n")
  stdout = "Deepest dips:\n1. starts at 0:00:01, lowest 18,524 J (92%) at 0:00:05\n"
  expect_printed(ride, command(), stdout)
}

test "rejects a bad ride, and names the line" with scenarios {
  (ride, message) = each(
    ("time,power\n5,200\n5,200\n", "line 3: the timestamp isn't later than the one before it"),
    (
      "secs,power\n\n7,200\n8,200\n8,210\n9,-5\n",
      "line 5: the timestamp isn't later than the one before it",
    ),
    ("5,200\n6,-1\n", "line 2: the power is negative"),
    ("0,200\n1,-0\n2,-0.0000001\n", "line 3: the power is negative"),
    (
      "time,power,note\n0,300,\n1,300,\"a\rb\"\n2,300,\n",
      "line 3: a quoted cell runs past the end of its line",
    ),
    ("", "the ride file has no readings"),
  )
  with_ride(ride, () => {
    expect run_command(command()) == CommandResult { exit_code: 1, stderr: "wprime: {message}\n" }
    expect read_file("strip.svg") == "old"
  })
}

test "two stray quotes don't hide the effort between them" with scenarios {
  var ride = "time,power,note\n"
  for second in 0..300 {
    note = if second == 59 { `"hill` } else if second == 240 { `top"` } else { "" }
    ride.add("{second},{if 60 <= second < 240 { 450 } else { 200 }},{note}\n")
  }

  stderr = "wprime: line 61: a quoted cell runs past the end of its line\n"
  with_ride(ride, () => {
    expect run_command(command()) == CommandResult { exit_code: 1, stderr }
    expect read_file("strip.svg") == "old"
  })
}

test "a reading after 21 days is rejected, and doesn't use up the memory" with scenarios {
  ride = each(
    "100,300\n101,300\n1814501,300\n",
    "100,300\n101,300\n1814501,\n",
    "time,power\n2027-01-07T09:30:00Z,300\n2028-01-07T09:30:01Z,300\n",
    "0,200\n1,200\n1000000000000,200\n",
  )
  stderr = "wprime: line 3: the timestamp is more than 21 days after the first one\n"
  with_ride(ride, () => {
    expect run_command(command()) == CommandResult { exit_code: 1, stderr }
    expect read_file("strip.svg") == "old"
  })
}

test "a column that isn't read may be in another encoding" with scenarios {
  with_ride("", () => {
    write_file("ride.csv", concat(["time,power,", [0xb0], "C\n0,200,20\n"]))
    expect run_command(command()).exit_code == 0
  })
}
