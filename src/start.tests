// Runs the whole command with `--start`.
import server/scenarios { CommandResult, read_file, run_command }
import ./debrief { header }
import ./readback
import ./runs { command, expect_printed, saved_picture, with_ride }
import ./sample_rides { intervals, ride_of }

test "a climb drains from the starting balance, and percentages are of the capacity"
    with scenarios {
  (option, lowest) = each(
    ("--start 8000", "2,000 J (10%) at 0:00:59"),
    ("--start 5000.5", "0 J (0%) at 0:00:50"),
    ("--start 0", "0 J (0%) at 0:00:00"),
    ("--start 20000", "14,000 J (70%) at 0:00:59"),
    ("", "14,000 J (70%) at 0:00:59"),
  )
  stdout = "Deepest dips:\n1. starts at 0:00:00, lowest {lowest}\n"
  expect_printed(ride_of([(60, 350)]), command(option), stdout)
}

test "--start is written as --capacity is" with scenarios {
  start = each("8000", "+8000", "08000", "8e3", "8000.999999")
  stdout = "Deepest dips:\n1. starts at 0:00:00, lowest 7,900 J (39%) at 0:00:00\n"
  expect_printed("0,350\n", command("--start {start}"), stdout)
}

test "a start that's negative, above the capacity or no number is refused" with scenarios {
  start = each(
    "-1",
    "-0.000001",
    "-0.0000001",
    "20000.000001",
    "20000.5",
    "1e30",
    "40%",
    "8,000",
    "nan",
    "",
  )
  with_ride(ride_of([(3, 350)]), () => {
    run = run_command(command("--start {start}"))
    expect run.exit_code == 2 and run.stdout == "" and run.stderr.contains("--start")
    expect read_file("strip.svg") == "old"
  })
}

test "the help has --start" with scenarios {
  with_ride("", () => {
    expect run_command("--help").stdout.contains("--start JOULES")
  })
}

test "a full start stays full on an easy ride" with scenarios {
  stdout = "No dips: the reserve stayed full.\n"
  expect_printed(ride_of([(5, 200), (5, 250)]), command("--start 20000"), stdout)
}

test "a part-spent start is reported even if the ride never drains it" with scenarios {
  (watts, lowest) = each((250, "8,000 J"), (150, "8,059 J"))
  stdout = "Deepest dips:\n1. starts at 0:00:00, lowest {lowest} (40%) at 0:00:00\n"
  expect_printed(ride_of([(60, watts)]), command("--start 8000"), stdout)
}

test "a start adds no cell, and colors are still shares of the capacity" with scenarios {
  with_ride("100,5250\n101,5250\n102,5250\n", () => {
    expect run_command(command("--start 15000")).exit_code == 0
    expect readback.colors(saved_picture()) == ["#ee7624", "#b81e3c", "#2e0a30"]
  })
}

test "the line under the title gives the start, rounded down, just if it's given" with scenarios {
  (option, words) = each(
    ("--start 8000.9", "starting at 8,000 J, "),
    ("--start 0", "starting at 0 J, "),
    ("--start 20000", "starting at 20,000 J, "),
    ("", ""),
  )
  with_ride("0,350\n", () => {
    run = run_command(command(option))
    svg = saved_picture()
    expect svg.contains(">Critical power 250 W, {words}one cell per second<")
    expect svg.contains(">full, 20,000 J<")
    readback.expect_marks_match(svg, run.stdout)
    readback.expect_times_match(svg)
  })
}

test "a row that starts at 0:00:00 is from the starting balance" with scenarios {
  stdout = """
    Deepest dips:
    1. starts at 0:00:00, lowest 2,000 J (10%) at 0:00:59
    2. starts at 0:03:00, lowest 2,621 J (13%) at 0:03:49
    Dips below 50%:
    {header}
    1\t0:00:00\t0:01:00\t350\t40%\t10%\t0:00:00\t0:02:00\t150\t50%\t-
    2\t0:03:00\t0:00:50\t400\t50%\t13%\t0:00:00\t0:00:30\t100\t30%\t-
    Time empty: 0:00:00
    Work on empty: 0 J

    """
  ride = ride_of([(60, 350), (120, 150), (50, 400), (30, 100)])
  expect_printed(ride, command("--start 8000 --debrief 50"), stdout)
}

test "a ride that opens with a rest refills from the starting balance" with scenarios {
  stdout = """
    Deepest dips:
    1. starts at 0:05:40, lowest 379 J (1%) at 0:06:31
    2. starts at 0:03:20, lowest 1,890 J (9%) at 0:04:09
    3. starts at 0:01:00, lowest 4,073 J (20%) at 0:01:49
    Dips below 40%:
    {header}
    3\t0:01:00\t0:00:50\t450\t70%\t20%\t0:00:00\t0:01:30\t100\t59%\t-
    2\t0:03:20\t0:00:50\t450\t59%\t9%\t0:00:00\t0:01:30\t100\t53%\t-
    1\t0:05:40\t0:00:52\t450\t53%\t1%\t0:00:00\t0:00:20\t100\t15%\t-
    Time empty: 0:00:00
    Work on empty: 0 J

    """
  ride = ride_of([(60, 150)] + intervals(2, (50, 450), (90, 100)) + [(52, 450), (20, 100)])
  expect_printed(ride, command("--start 12000 --debrief 40"), stdout)
}

test "easy riding before a cut-out climb isn't part of its effort" with scenarios {
  stdout = """
    Deepest dips:
    1. starts at 0:00:45, lowest 0 J (0%) at 0:01:37
    Dips below 50%:
    {header}
    1\t0:00:45\t0:01:00\t450\t52%\t0%\t0:00:08\t0:00:00\t-\t-\t-
    Time empty: 0:00:08
    Work on empty: 1,583 J
    Capacity that fits: 90,150 J

    """
  expect_printed(ride_of([(45, 150), (60, 450)]), command("--start 8000 --debrief 50"), stdout)
}

test "easy riding before a deeper climb has no rank, badge or row" with scenarios {
  usual = "Deepest dips:\n1. starts at 0:00:50, lowest 0 J (0%) at 0:01:43\n"
  stdout = usual + """
    Dips below 50%:
    {header}
    1\t0:00:50\t0:01:00\t450\t53%\t0%\t0:00:07\t0:00:00\t-\t-\t-
    Time empty: 0:00:07
    Work on empty: 1,346 J
    Capacity that fits: 50,167 J

    """
  with_ride(ride_of([(50, 150), (60, 450)]), () => {
    expect run_command(command("--start 8000 --debrief 50")) == CommandResult { stdout }
    readback.expect_marks_match(saved_picture(), usual)
  })
}

test "an easy opening is still a dip if it has the ride's lowest balance" with scenarios {
  stdout = """
    Deepest dips:
    1. starts at 0:00:00, lowest 8,059 J (40%) at 0:00:00
    2. starts at 0:03:00, lowest 9,121 J (45%) at 0:03:29
    Dips below 60%:
    {header}
    1\t0:00:00\t0:00:01\t150\t40%\t40%\t0:00:00\t0:02:59\t150\t75%\t0:02:19
    2\t0:03:00\t0:00:30\t450\t75%\t45%\t0:00:00\t0:00:00\t-\t-\t-
    Time empty: 0:00:00
    Work on empty: 0 J

    """
  expect_printed(ride_of([(180, 150), (30, 450)]), command("--start 8000 --debrief 60"), stdout)
}

test "a pause that doesn't get back to the start leaves the effort at 0:00:00" with scenarios {
  stdout = """
    Deepest dips:
    1. starts at 0:00:00, lowest 2,682 J (13%) at 0:00:49
    Dips below 50%:
    {header}
    1\t0:00:00\t0:00:50\t350\t40%\t13%\t0:00:00\t0:00:20\t100\t25%\t-
    Time empty: 0:00:00
    Work on empty: 0 J

    """
  ride = ride_of([(20, 350), (10, 150), (20, 450), (20, 100)])
  expect_printed(ride, command("--start 8000 --debrief 50"), stdout)
}

test "the capacity that fits is for a run with the same start" with scenarios {
  (capacity, start, ending) = each(
    ("20000", 8000, "Capacity that fits: 22,531 J\n"),
    ("22531", 8000, "Work on empty: 0 J\n"),
    ("22530", 8000, "1 J\nCapacity that fits: 22,531 J\n"),
    ("20000", 1000, "Capacity that fits: none\n"),
  )
  with_ride(ride_of([(120, 150), (70, 450)]), () => {
    run = run_command(command("--start {start} --debrief 60", capacity))
    expect run.exit_code == 0 and run.stdout.ends_with(ending)
  })
}

test "a start that's too low for any capacity is debriefed without a picture" with scenarios {
  stdout = """
    Deepest dips:
    1. starts at 0:00:00, lowest 0 J (0%) at 0:00:02
    Dips below 50%:
    {header}
    1\t0:00:00\t0:00:04\t350\t1%\t0%\t0:00:02\t0:00:02\t150\t0%\t-
    Time empty: 0:00:02
    Work on empty: 150 J
    Capacity that fits: none

    """
  ride = ride_of([(4, 350), (2, 150)])
  expect_printed(ride, command("--start 250 --debrief 50", out: "/dev/null"), stdout)
}
