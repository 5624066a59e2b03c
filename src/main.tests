// These tests run the real main on a simulated machine.
import server/scenarios { CommandResult, run_command, write_file }

const command = "ride.csv --cp 250 --capacity 20000"

fn with_ride(ride: Str, scene: fn()) {
  scenarios.run(main, autostart: false, files: [("ride.csv", ride)], scene)
}

// Four efforts with gaps between them, on a clock that doesn't start at zero.
fn four_efforts() -> Text {
  var text = "timestamp,power\n1000,100\n"
  for (start, seconds, watts) in [
    (60, 30, 450),
    (3600, 90, 550),
    (7200, 10, 300),
    (9000, 60, 500),
  ] {
    for second in start..start + seconds { text.add("{1000 + second},{watts}\n") }
  }

  text
}

test "prints the three deepest dips" with scenarios {
  stdout = """
    Deepest dips:
    1. starts at 1:00:00, lowest 0 J (0%) at 1:01:06
    2. starts at 2:30:00, lowest 5,000 J (25%) at 2:30:59
    3. starts at 0:01:00, lowest 14,000 J (70%) at 0:01:29

    """
  with_ride(four_efforts(), () => { expect run_command(command) == CommandResult { stdout } })
}

test "says so when there are no dips" with scenarios {
  with_ride("0,250\n", () => {
    expect run_command(command) == CommandResult { stdout: "No dips: the reserve stayed full.\n" }
  })
}

test "rejects a bad ride, and names the line" with scenarios {
  (ride, message) = each(
    ("time,power\n5,200\n5,200\n", "line 3: the timestamp isn't later than the one before it"),
    ("5,200\n6,-1\n", "line 2: the power is negative"),
    ("", "the ride file has no readings"),
  )
  with_ride(ride, () => {
    expect run_command(command) == CommandResult { exit_code: 1, stderr: "wprime: {message}\n" }
  })
}

test "a column that isn't read may be in another encoding" with scenarios {
  with_ride("", () => {
    write_file("ride.csv", concat(["time,power,", [0xb0], "C\n0,200,20\n"]))
    expect run_command(command).exit_code == 0
  })
}

test "refuses a rider who can't exist, or a file that doesn't" with scenarios {
  (arguments, message) = each(
    ("ride.csv --cp 0 --capacity 20000", "must be above zero"),
    ("ride.csv --cp 250 --capacity -1", "must be above zero"),
    ("ride.csv --cp 250", "--capacity"),
    ("other.csv --cp 250 --capacity 20000", "no such file"),
  )
  with_ride("0,200\n", () => {
    run = run_command(arguments)
    expect run.exit_code == 2 and run.stdout == ""
    expect run.stderr.contains(message)
  })
}
