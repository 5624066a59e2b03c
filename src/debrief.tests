import server/scenarios { CommandResult, read_file, run_command, write_file }
import ./reserve { Rider }
import ./runs { command, expect_printed, with_ride }
import ./sample_rides { intervals, ride_of, rows }
import ./warnings { spike_warning }

const rider = Rider { critical_power: 250, capacity: 1000 }

fn rows_of(powers: [Watts], percent: Percent, start: Joules? = none) -> List<Row> {
  analyze(Timeline(powers, Rider { ..rider, start }), percent).rows
}

test "an effort runs through its last second at the lowest, even past a small recovery" {
  [row] = rows_of([0, 1250, 250, 200, 1250, 0, 0], 50) else panic("expected one row")
  expect row.dip == Dip { start: 1, lowest_at: 1, lowest: 0 }
  expect row.effort == Effort { seconds: 4, mean_watts: 737, from: 1000 }
  expect row.empty_seconds == 3 and row.rest?.seconds == 2
}

test "a rest includes unlisted dips, and its highest balance needn't be its last" {
  [row] = rows_of([1250] + List.filled(200, 0) + [350], 50) else panic("expected one row")
  expect row.rest == Rest { seconds: 201, mean_watts: 1, to: 1000, half_seconds: 3 }
}

test "a row that opens the ride is from the starting balance, even if it only refills" {
  [row] = rows_of([each(300, 250, 0)], 50, start: 200) else panic("expected one row")
  expect row.dip.start == 0 and row.effort.from == 200
}

test "the time on an empty start has its row" {
  [row] = rows_of([250, 250, 0], 1, start: 0) else panic("expected one row")
  expect row.dip == Dip { start: 0, lowest_at: 0, lowest: 0 } and row.empty_seconds == 2
}

test "an effort after a part-spent start has the only row, whether or not a fifth is won back first" {
  expect rows_of([200, 650], 100, start: 500).map(row => row.dip.start) == [1]
  expect rows_of([200, 0, 650], 100, start: 500).map(row => row.dip.start) == [2]
}

test "exactly half of what was missing counts as half, and a millionth less doesn't" {
  expect rest_after(200, [0, 0, 0], [599.999999, 600, 700], 1000)?.half_seconds == 2
  expect rest_after(0.000001, [0, 0], [500, 500.000001], 1000)?.half_seconds == 2
}

test "a mean is rounded down, and the largest powers don't overflow it" {
  expect mean_watts([100, 101.999999]) == 100
  expect mean_watts([100, 102]) == 101
  expect mean_watts(List.filled(3, 9_000_000_000_000)) == 9_000_000_000_000
}

// The remaining tests run the whole command.

pub const header = "rank\tstart\teffort\twatts\tfrom\tlowest\tempty\trest\twatts\tto\thalf"

fn four_intervals() -> Text {
  ride_of([(60, 200)] + intervals(4, (120, 400), (180, 130)) + [(120, 150)])
}

test "a debrief has a row for each interval, and not only the three deepest" with scenarios {
  stdout = """
    Deepest dips:
    1. starts at 0:06:00, lowest 0 J (0%) at 0:07:32
    2. starts at 0:11:00, lowest 0 J (0%) at 0:12:28
    3. starts at 0:16:00, lowest 0 J (0%) at 0:17:28
    Dips below 60%:
    {header}
    4\t0:01:00\t0:02:00\t400\t100%\t10%\t0:00:00\t0:03:00\t130\t69%\t0:01:56
    1\t0:06:00\t0:02:00\t400\t69%\t0%\t0:00:28\t0:03:00\t130\t66%\t0:01:56
    2\t0:11:00\t0:02:00\t400\t66%\t0%\t0:00:32\t0:03:00\t130\t66%\t0:01:56
    3\t0:16:00\t0:02:00\t400\t66%\t0%\t0:00:32\t0:05:00\t138\t81%\t0:01:56
    Time empty: 0:01:32
    Work on empty: 13,697 J
    Capacity that fits: 36,542 J

    """
  expect_printed(four_intervals(), command("--debrief 60"), stdout)
}

test "a rest that never wins back half has a dash" with scenarios {
  stdout = """
    Deepest dips:
    1. starts at 0:00:00, lowest 0 J (0%) at 0:00:02
    2. starts at 0:00:06, lowest 0 J (0%) at 0:00:07
    3. starts at 0:00:12, lowest 0 J (0%) at 0:00:13
    Dips below 50%:
    {header}
    1\t0:00:00\t0:00:03\t650\t100%\t0%\t0:00:01\t0:00:03\t50\t45%\t-
    2\t0:00:06\t0:00:03\t650\t45%\t0%\t0:00:02\t0:00:03\t50\t45%\t-
    3\t0:00:12\t0:00:03\t650\t45%\t0%\t0:00:02\t0:00:03\t50\t45%\t-
    4\t0:00:18\t0:00:03\t650\t45%\t0%\t0:00:02\t0:00:03\t50\t45%\t-
    Time empty: 0:00:07
    Work on empty: 2,447 J
    Capacity that fits: 3,860 J

    """
  ride = ride_of(intervals(4, (3, 650), (3, 50)))
  expect_printed(ride, command("--debrief 50", capacity: "1000"), stdout)
}

test "a dip that isn't listed is part of the rest before it, and so are gaps" with scenarios {
  stdout = """
    Deepest dips:
    1. starts at 0:00:00, lowest 200 J (20%) at 0:00:00
    2. starts at 0:01:00, lowest 598 J (59%) at 0:01:00
    3. starts at 0:00:30, lowest 649 J (64%) at 0:00:30
    Dips below 60%:
    {header}
    1\t0:00:00\t0:00:02\t650\t100%\t20%\t0:00:00\t0:00:58\t11\t99%\t0:00:03
    2\t0:01:00\t0:00:01\t651\t99%\t59%\t0:00:00\t0:00:02\t200\t63%\t-
    Time empty: 0:00:00
    Work on empty: 0 J

    """
  ride = "0,1050\n1,250\n2,50\n30,600\n60,651\n61,200\n62,200\n"
  expect_printed(ride, command("--debrief 60", capacity: "1000"), stdout)
}

test "an effort that empties the reserve twice includes the gap between" with scenarios {
  stdout = """
    Deepest dips:
    1. starts at 0:00:00, lowest 0 J (0%) at 0:00:01
    Dips below 1%:
    {header}
    1\t0:00:00\t0:00:05\t2310\t100%\t0%\t0:00:02\t0:00:02\t100\t2%\t-
    Time empty: 0:00:02
    Work on empty: 313 J
    Capacity that fits: 10,318 J

    """
  ride = "100,5450\n101,5250\n102,\n104,850.25\n105,100\n106,100\n"
  stderr = spike_warning("2 of 7", "0:00:00")
  expect_printed(ride, command("--debrief 1", capacity: "10000"), stdout, stderr)
}

test "a debrief says so when no dip is below the percentage" with scenarios {
  stdout = """
    Deepest dips:
    1. starts at 0:00:00, lowest 800 J (80%) at 0:00:00
    Dips below 80%: none
    Time empty: 0:00:00
    Work on empty: 0 J

    """
  expect_printed("0,450\n1,100\n", command("--debrief 80", capacity: "1000"), stdout)
}

test "a ride that ends just as the reserve runs out has no rest" with scenarios {
  stdout = """
    Deepest dips:
    1. starts at 0:00:02, lowest 0 J (0%) at 0:00:06
    Dips below 100%:
    {header}
    1\t0:00:02\t0:00:05\t450\t100%\t0%\t0:00:01\t0:00:00\t-\t-\t-
    Time empty: 0:00:01
    Work on empty: 0 J

    """
  expect_printed(ride_of([(2, 100), (5, 450)]), command("--debrief 100", capacity: "1000"), stdout)
}

test "the capacity that fits leaves no work on empty, and a joule less does" with scenarios {
  (capacity, ending) = each(
    ("36542", "Work on empty: 0 J\n"),
    ("36541", "Work on empty: 1 J\nCapacity that fits: 36,542 J\n"),
    ("0.000001", "Capacity that fits: 36,542 J\n"),
  )
  with_ride(four_intervals(), () => {
    run = run_command(command("--debrief 60", capacity))
    expect run.exit_code == 0 and run.stdout.ends_with(ending)
  })
}

test "a capacity only fits if --capacity accepts it" with scenarios {
  (last_watts, capacity, ending) = each(
    (4_611_686_018_677, "1000", "Capacity that fits: 9,223,372,036,854 J\n"),
    (4_611_686_018_677, "9223372036854", "Work on empty: 0 J\n"),
    (4_611_686_018_678, "9223372036854", "Work on empty: 1 J\nCapacity that fits: none\n"),
  )
  with_ride("0,4611686018677\n1,{last_watts}\n", () => {
    run = run_command(command("--debrief 60", capacity))
    expect run.exit_code == 0 and run.stdout.ends_with(ending)
    expect run_command(command(capacity: "9223372036855")).exit_code == 2
  })
}

test "--debrief takes only a whole number from 1 to 100" with scenarios {
  percent = each("101", "0", "-5", "60.5", "60%", "1e1", "sixty", "99999999999999999999", "")
  with_ride("0,300\n", () => {
    run = run_command(command("--debrief {percent}"))
    expect run.exit_code == 2 and run.stdout == "" and run.stderr.contains("--debrief")
    expect read_file("strip.svg") == "old"
  })
}

test "a debrief doesn't change the report, the warnings, the picture or a rejection"
    with scenarios {
  with_ride(each(four_intervals(), rows(0, 596, 4000, step: 5), "5,200\n6,-1\n"), () => {
    plain = run_command(command())
    picture_before = read_file("strip.svg")

    write_file("strip.svg", "old")
    run = run_command(command("--debrief 60"))
    expect CommandResult { ..run, stdout: run.stdout.cut_text("Dips below").0 } == plain
    expect read_file("strip.svg") == picture_before
  })
}
