// Runs the whole command, to test its main job and which files it replaces. Its tests of any other
// subject are in that subject's file.
import server/scenarios { CommandResult, check_all_or_nothing, read_file, run_command }
import ./runs { command, expect_printed, with_ride }
import ./sample_rides { ride_of, rows }

test "prints the three deepest dips" with scenarios {
  // Four efforts with gaps between them, on a clock that doesn't start at zero.
  ride = "timestamp,power\n1000,100\n"
    + rows(1060, 30, 450)
    + rows(4600, 90, 550)
    + rows(8200, 10, 300)
    + rows(10_000, 60, 500)
  stdout = """
    Deepest dips:
    1. starts at 1:00:00, lowest 0 J (0%) at 1:01:06
    2. starts at 2:30:00, lowest 5,000 J (25%) at 2:30:59
    3. starts at 0:01:00, lowest 14,000 J (70%) at 0:01:29

    """
  expect_printed(ride, command(), stdout)
}

test "says so when there are no dips" with scenarios {
  expect_printed("0,250\n", command(), "No dips: the reserve stayed full.\n")
}

// The balances were worked out separately, from the formula in NOTES.md.
test "the dips depend on the rider's critical power and capacity" with scenarios {
  (rider, second_effort, first_effort) = each(
    ("--cp 180 --capacity 9000", "0 J (0%) at 0:02:26", "200 J (2%)"),
    ("--cp 250 --capacity 12000", "2,732 J (22%) at 0:02:34", "6,000 J (50%)"),
    ("--cp 200 --capacity 20000", "6,609 J (33%) at 0:02:34", "12,000 J (60%)"),
    ("--cp 312.5 --capacity 27500.5", "19,747 J (71%) at 0:02:34", "24,000 J (87%)"),
  )
  stdout = """
    Deepest dips:
    1. starts at 0:02:10, lowest {second_effort}
    2. starts at 0:00:00, lowest {first_effort} at 0:00:39

    """

  // Two efforts, with a minute of easy riding and a gap of 30 seconds between them.
  ride = rows(0, 40, 400) + rows(40, 60, 100) + rows(130, 25, 560)
  expect_printed(ride, "ride.csv {rider} -o strip.svg", stdout)
}

test "refuses a rider who can't exist, or a file that doesn't" with scenarios {
  (arguments, message) = each(
    ("ride.csv --cp 0 --capacity 20000", "must be above zero"),
    ("ride.csv --cp 250 --capacity -1", "must be above zero"),
    ("ride.csv --cp 250", "--capacity"),
    ("other.csv --cp 250 --capacity 20000", "no such file"),
  )
  with_ride("0,200\n", () => {
    run = run_command("{arguments} -o strip.svg")
    expect run.exit_code == 2 and run.stdout == ""
    expect run.stderr.contains(message)
  })
}

test "won't save the picture over the ride" with scenarios {
  (ride, message) = each(
    ("ride.svg", "--out would replace the ride file"),
    ("ride.csv", "--out must end in .svg, or be /dev/null"),
  )
  scenarios.run(main, autostart: false, files: [(ride, "0,300\n")], () => {
    run = run_command("{ride} --cp 250 --capacity 20000 -o ./{ride}")
    expect run.exit_code == 2 and run.stderr.contains(message)
    expect read_file(ride) == "0,300\n"
  })
}

test "forgetting the picture's name before *.csv doesn't destroy a ride" with scenarios {
  (monday, tuesday) = (ride_of([(10, 350)]), ride_of([(10, 450)]))
  scenarios.run(main, autostart: false, files: [("mon.csv", monday), ("tue.csv", tuesday)], () => {
    run = run_command("--cp 250 --capacity 20000 -o mon.csv tue.csv")
    expect run.exit_code == 2 and run.stdout == "" and run.stderr.contains("--out")
    expect read_file("mon.csv") == monday and read_file("tue.csv") == tuesday

    stdout = "Deepest dips:\n1. starts at 0:00:00, lowest 19,000 J (95%) at 0:00:09\n"
    expect run_command("mon.csv --cp 250 --capacity 20000 -o MON.SVG") == CommandResult { stdout }
  })
}

test "a file is replaced just if its name ends in .svg, in any mix of capitals" with scenarios {
  stem = each("notes", "mon.csv", "old.svg", "rides.svg/mon", "dev/null")
  (ending, is_picture) = each(
    (".svg", true),
    (".SVG", true),
    (".sVg", true),
    (".csv", false),
    (".svgz", false),
    (".svg.bak", false),
    ("_svg", false),
    (".\u{17f}vg", false),  // A long s, whose capital is S.
  )
  name = stem + ending
  scenarios.run(main, autostart: false, files: [("ride.csv", "0,300\n"), (name, "old")], () => {
    run = run_command(command(out: name))
    if is_picture {
      expect run.exit_code == 0 and (read_file(name) else "").starts_with("<svg")
    } else {
      expect run.exit_code == 2 and run.stdout == "" and run.stderr.contains("--out")
      expect read_file(name) == "old"
    }
  })
}

test "any other name is refused before the ride is read, unless it's /dev/null" with scenarios {
  name = each("strip", "svg", "strip.svg/", "/dev/stdout", "/DEV/NULL", "/dev//null", "dev/null")
  with_ride("0,-1\n", () => {
    run = run_command(command(out: name))
    expect run.exit_code == 2 and run.stdout == "" and run.stderr.contains("--out")
    expect run_command(command(out: "/dev/null")).exit_code == 1
  })
}

test "says so when the picture can't be saved" with scenarios {
  with_ride("0,300\n", () => {
    run = run_command(command(out: "nowhere/strip.svg"))
    expect run.exit_code == 3 and run.stderr.contains("can't save the picture")
  })
}

test "a picture's name that can't even be looked up isn't blamed on the ride" with scenarios {
  name = each("private/strip.svg", "{"a".repeat(300)}.svg")
  with_ride("0,300\n", () => {
    scenarios.main_host().edit_disk(disk => {
      disk.files["private/strip.svg"] = []
      disk.denied = ["private/strip.svg"]
    })

    run = run_command(command(out: name))
    expect run.exit_code == 3 and run.stderr.contains("can't save the picture")
  })
}

test "whatever fails, the picture is the old one or the new one" with scenarios {
  with_ride("0,300\n5,300\n", () => check_all_or_nothing(command()))
}
