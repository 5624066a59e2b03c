import server/scenarios { CommandResult, read_file, run_command, write_file }
import ./report
import ./runs { command, expect_printed, with_ride }
import ./sample_rides { intervals, ride_of, rows }

test "a gap of a day and a second gets a warning" with scenarios {
  stdout = """
    Deepest dips:
    1. starts at 24:00:02, lowest 19,800 J (99%) at 24:00:02
    2. starts at 0:00:00, lowest 19,900 J (99%) at 0:00:00

    """
  stderr = "wprime: warning: a gap of 1 day starts at 0:00:01, so check the timestamps\n"
  expect_printed("0,350\n86402,450\n", command(), stdout, stderr)
}

test "a gap of exactly a day gets none, and a row with an empty cell ends one" with scenarios {
  with_ride(each("0,350\n86401,450\n", "0,350\n1,\n86402,450\n"), () => {
    run = run_command(command())
    expect run.exit_code == 0 and run.stderr == ""
  })
}

pub fn sparse_warning(share: Str) -> Text {
  "wprime: warning: {share} seconds have no power and count as rest, so the dips may be too shallow\n"
}

test "warns of a recording that only has every fifth second" with scenarios {
  stdout = "Deepest dips:\n1. starts at 0:00:00, lowest 16,931 J (84%) at 0:09:55\n"
  expect_printed(rows(0, 596, 400, step: 5), command(), stdout, sparse_warning("476 of 596"))
}

test "ten empty cells get a warning, and otherwise do just what ten zeros do" with scenarios {
  stdout = "Deepest dips:\n1. starts at 0:00:01, lowest 18,286 J (91%) at 0:00:17\n"
  with_zeros = ride_of(intervals(9, (1, 0), (1, 450)) + [(1, 0)])
  with_ride(with_zeros, () => {
    expect run_command(command()) == CommandResult { stdout }
    picture_of_zeros = read_file("strip.svg")

    write_file("ride.csv", with_zeros.replace(",0\n", ",\n"))
    write_file("strip.svg", "old")
    expect run_command(command()) == CommandResult { stdout, stderr: sparse_warning("10 of 19") }
    expect read_file("strip.svg") == picture_of_zeros
  })
}

test "nine dropouts get no warning" with scenarios {
  stdout = "Deepest dips:\n1. starts at 0:00:00, lowest 18,108 J (90%) at 0:00:18\n"
  expect_printed(rows(0, 19, 450, step: 2), command(), stdout)
}

test "a ride whose power cells are all empty gets the warning" with scenarios {
  (ride, share) = each(("0,\n1,\n2,\n", "3 of 3"), ("7,\n", "1 of 1"), ("0,\n99,\n", "100 of 100"))
  stdout = "No dips: the reserve stayed full.\n"
  expect_printed(ride, command(), stdout, sparse_warning(share))
}

test "a meter that dies partway is one dropout, and gets no warning" with scenarios {
  expect_printed("0,0\n1,\n2,\n600,\n", command(), "No dips: the reserve stayed full.\n")
}

// The picture can't be saved, which keeps this quick and shows that the warnings don't wait for it.
test "the warning of a sparse recording comes once, after those of long gaps" with scenarios {
  with_ride(rows(0, 19, 250, step: 2) + "90000,250\n180000,250\n", () => {
    run = run_command(command(out: "nowhere/strip.svg"))
    expect run.stderr.cut_text("wprime: can't save").0 == """
      wprime: warning: a gap of 1 day starts at 0:00:19, so check the timestamps
      wprime: warning: a gap of 1 day starts at 25:00:01, so check the timestamps
      {sparse_warning("179,989 of 180,001")}
      """
  })
}

pub fn spike_warning(share: Str, first: Str) -> Text {
  "wprime: warning: power is above 3,000 W in {share} seconds, first at {first}, so check the power meter\n"
}

test "an impossible reading gets a warning, and is still used as written" with scenarios {
  stdout = """
    Deepest dips:
    1. starts at 0:05:00, lowest 0 J (0%) at 0:05:00
    2. starts at 0:01:40, lowest 17,250 J (86%) at 0:01:40

    """
  stderr = spike_warning("1 of 600", "0:05:00")
  ride = ride_of([(100, 200), (1, 3000), (199, 200), (1, 65535), (299, 200)])
  expect_printed(ride, command(), stdout, stderr)
}

table Meter   | cell: Str     | is_spike: Bool {
  dropout     | ""            | false
  easy        | "200"         | false
  at_limit    | "3000"        | false
  above_limit | "3000.000001" | true
  no_value    | "65535"       | true
}

// Each row is that many seconds after the one before. Eight are too few to be sparse.
type Step = Int where 1 <= it <= 40
type Readings = List<(Step, Meter)> where it.size <= 8

test "a ride is warned of just if a power is above 3,000 W" (readings: Readings) with scenarios {
  var ride = "500,200\n", second: Size = 0, spikes = List<Size>()
  for (step, meter) in readings {
    second += step
    ride.add("{500 + second},{meter.cell}\n")
    if meter.is_spike { spikes.push(second) }
  }

  share = "{spikes.size} of {second + 1}"
  stderr = spikes.first().map(first => spike_warning(share, report.elapsed(first))) else ""
  with_ride(ride, () => {
    run = run_command(command())
    expect run.exit_code == 0 and run.stderr == stderr
  })
}

// The picture can't be saved, which keeps this quick.
test "the warning of impossible powers comes once, after the others" with scenarios {
  with_ride(rows(0, 2001, 4000, step: 2) + "90000,250\n", () => {
    run = run_command(command(out: "nowhere/strip.svg"))
    expect run.stderr.cut_text("wprime: can't save").0
      == "wprime: warning: a gap of 1 day starts at 0:33:21, so check the timestamps\n"
        + sparse_warning("88,999 of 90,001")
        + spike_warning("1,001 of 90,001", "0:00:00")
  })
}

test "a rejected ride gets no warning" with scenarios {
  stderr = "wprime: line 122: the power is negative\n"
  with_ride(rows(0, 596, each(400, 4000), step: 5) + "90000,400\n90001,-1\n", () => {
    expect run_command(command()) == CommandResult { exit_code: 1, stderr }
  })
}

test "a ride with no power gets its warning with a debrief too" with scenarios {
  stdout = """
    No dips: the reserve stayed full.
    Dips below 100%: none
    Time empty: 0:00:00
    Work on empty: 0 J

    """
  expect_printed("0,\n1,\n2,\n", command("--debrief 100"), stdout, sparse_warning("3 of 3"))
}
