// The command line. This is the only module that reads or writes anything.
import cli
import io
import ./debrief
import ./picture
import ./ramp
import ./ranking { Percent }
import ./report
import ./reserve { Capacity, CriticalPower, Rider }
import ./ride_file { ReadError }
import ./timeline { Timeline }
import ./units { Joules }
import ./warnings { Warning }

// Paints a ride's anaerobic reserve (W′) second by second, and prints its three deepest dips.
data Options {
  ride: cli.File,                 // a CSV file with a timestamp and a power in each row
  critical_power: CriticalPower,  // the rider's critical power, in watts
  capacity: Capacity,             // the rider's reserve capacity (W′), in joules
  start: Joules?,                 // the balance just before the first second, if it isn't full
  out: cli.File,                  // where to save the strip, under a name that ends in .svg
  debrief: Percent?,              // also go through each dip below this percentage of the capacity
}
  where (start else capacity) <= capacity, "--start can't be above --capacity",
    is_picture_name(out.text()), "--out must end in .svg, or be /dev/null"

Options is cli.Cli {
  ride as "RIDE",
  critical_power as "--cp WATTS",
  capacity as "--capacity JOULES",
  start as "--start JOULES",
  out as "-o --out FILE",
  debrief as "--debrief PERCENT"
}

// If the picture's name is left out, as in `-o *.csv`, the shell puts a ride's in its place.
fn is_picture_name(name: Str) -> Bool {
  name.lower_ascii().ends_with(".svg") or name == "/dev/null"
}

const exit_bad_ride: u8 = 1
const exit_cannot_start: u8 = 2
const exit_output_lost: u8 = 3

// The picture is all that's written. It's never saved over the ride, or for a ride that's refused.
claim never uses files except [files.read, io.save_with]

claim before io.save_with(path, _, _) {
  ride_file.parse returned _ and any cli.read<Options>(_, _, _, _, _) returned options {
    path == options.out.path() and io.is_same_file(options.ride.path(), path) returned false
  }
}

// Nor is it saved over any other ride, or anything else that isn't named as a picture.
claim before io.save_with(_, _, _) {
  any cli.read<Options>(_, _, _, _, _) returned options {
    name = options.out.text()
    name == "/dev/null" or name.lower_ascii().ends_with(".svg")
  }
}

spec fn rider_in(options: Options) -> Rider {
  Rider { critical_power: options.critical_power, capacity: options.capacity, start: options.start }
}

fn main() -> u8 {
  // The ride is the one in the file that the command line names.
  claim before ride_file.parse(text) {
    any cli.read<Options>(_, _, _, _, _) returned options {
      any io.read(path, _) returned contents {
        path == options.ride.path() and text == contents.utf8_lossy()
      }
    }
  }

  // The picture is of that ride, for the rider on the command line.
  claim before picture.draw(colors, marked, drawn_rider, _) {
    any cli.read<Options>(_, _, _, _, _) returned options {
      any ride_file.parse(_) returned ride {
        rider = rider_in(options)
        powers = ride.power_by_second()
        drawn_rider == rider
          and colors == ramp.cells(rider.balances(powers), rider.capacity)
          and marked == ranking.deepest(Timeline(powers, rider))
      }
    }
  }

  // The report is of the same dips.
  claim before report.dips_text(shown, capacity) {
    any picture.draw(_, marked, rider, _) returned _ {
      shown == marked and capacity == rider.capacity
    }
  }

  // The debrief is of the same ride and rider, at the percentage on the command line.
  claim before report.debrief_text(session, capacity) {
    any cli.read<Options>(_, _, _, _, _) returned options {
      any ride_file.parse(_) returned ride {
        options.debrief is some(percent)
          and session
            == debrief.analyze(Timeline(ride.power_by_second(), rider_in(options)), percent)
          and capacity == options.capacity
      }
    }
  }

  // Each accepted ride, and no other, has its warnings printed once.
  claim print_warnings.calls.size <= 1
  claim after ride_file.parse(_) returned _ { print_warnings returned _ }
  claim before print_warnings(found) {
    any ride_file.parse(_) returned ride { found == warnings.find(ride, ride.power_by_second()) }
  }

  claim never uses report.warning_text except [print_warnings]

  // Success means that the picture was saved and the report printed, and 1 means a bad ride.
  claim if result == 0 { io.save_with returned _ and picture.draw.calls.size == 1 }

  // The report is all that's printed, unless a debrief was asked for, which then follows it.
  claim if result == 0 {
    any cli.read<Options>(_, _, _, _, _) returned options {
      any report.dips_text(_, _) returned usual {
        if options.debrief is none {
          io.printed() == usual
        } else {
          any report.debrief_text(_, _) returned more { io.printed() == usual + more }
        }
      }
    }
  }

  claim (result == 1) == (ride_file.parse failed _)

  // It only gives up for a reason, and the exit code says whose fault that was. 2 is a bad command
  // line or a ride that can't be read, and 3 is trouble with the output.
  claim result <= 3
  claim if result == 2 {
    cli.read failed _ or io.is_same_file returned true or io.read failed _
  }

  claim if result == 3 {
    io.read returned _
      and (io.is_same_file failed _ or io.save_with failed _ or io.with_stdout failed _)
  }

  // A refused run changes no file.
  claim if result == 1 or result == 2 { io.save_with never called }

  options = cli.read<Options>("wprime") catch e { return cli.report(e) }
  contents = io.read(options.ride.path()) catch e {
    return io.report(exit_cannot_start, "wprime: {e}")
  }

  // The ride has just been read, so if either name can't be looked up, it's the picture's.
  is_same = io.is_same_file(options.ride.path(), options.out.path()) catch e {
    return report_unsaved_picture(e)
  }

  if is_same {
    return cli.report(cli.invalid("wprime", "--out would replace the ride file"))
  }

  // Other encodings only matter in columns that aren't read, such as a header's °C.
  ride = ride_file.parse(contents.utf8_lossy()) catch e { return report_bad_ride(e) }
  powers = ride.power_by_second()
  print_warnings(warnings.find(ride, powers))

  rider = Rider {
    critical_power: options.critical_power,
    capacity: options.capacity,
    start: options.start,
  }

  timeline = Timeline(powers, rider)
  cells = ramp.cells(timeline.balances, rider.capacity)
  deepest = ranking.deepest(timeline)

  io.save_with(options.out.path(), add => picture.draw(cells, deepest, rider, add)) catch e {
    return report_unsaved_picture(e)
  }

  var text = report.dips_text(deepest, rider.capacity)
  if options.debrief is some(percent) {
    session = debrief.analyze(timeline, percent)
    text.add(report.debrief_text(session, rider.capacity))
  }

  io.with_stdout(add => add(text)) catch e {
    return io.report(exit_output_lost, "wprime: can't print the dips: {e}")
  }

  0
}

fn report_unsaved_picture(error: io.Error) -> u8 {
  io.report(exit_output_lost, "wprime: can't save the picture: {error}")
}

fn report_bad_ride(error: ReadError) -> u8 {
  match error {
    :bad_line(line, problem) => io.report(exit_bad_ride, "wprime: line {line}: {problem.message}")
    :no_readings => io.report(exit_bad_ride, "wprime: the ride file has no readings")
  }
}

fn print_warnings(found: [Warning]) {
  // Each is printed once, in order.
  claim io.print_error.calls.size == found.size
  claim before io.print_error(text) {
    found.get(io.print_error.calls.size) is some(warning) and text == report.warning_text(warning)
  }

  for warning in found { io.print_error(report.warning_text(warning)) }
}
