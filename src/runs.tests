// Runs the real main on a simulated machine, for the tests of any subject.
import server/scenarios { CommandResult, read_file, run_command }
import ./main

// A command line for the ride that `with_ride` saves, at a critical power of 250 W.
pub fn command(options: Str = "", capacity: Str = "20000", out: Str = "strip.svg") -> Text {
  "ride.csv --cp 250 --capacity {capacity} -o {out} {options}"
}

pub fn with_ride(ride: Str, scene: fn()) {
  scenarios.run(
    main.main,
    autostart: false,
    files: [("ride.csv", ride), ("strip.svg", "old")],
    scene,
  )
}

// Expects the command to succeed on the ride, and to print just this.
pub fn expect_printed(ride: Str, command_line: Str, stdout: Str, stderr: Str = "") {
  with_ride(ride, () => {
    expect run_command(command_line) == CommandResult { stdout, stderr }
  })
}

pub fn saved_picture() -> Text { read_file("strip.svg") else panic("no picture") }
