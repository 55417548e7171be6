// The command: reads a trial's files, and prints or saves its picture, or prints a work order.
import cli
import io
import system
import ./findings { Report }
import ./plan { Plan }
import ./pose { Tolerance }
import ./sheet
import ./trial { Side }
import ./work_order

type Thousandths = Decimal(3)

type Millimeters = Thousandths
  where 0 < it <= 10_000_000_000, "must be more than 0 and at most 1e10"

type Degrees = Thousandths where 0 < it <= 180, "must be more than 0 and at most 180"

table Takers | side: Side {
  docks      | :dock
  robots     | :robot
}

// Plots where robots stopped at their docks as an SVG, and ranks the corrections.
data Options {
  docks: cli.File,      // a CSV file with the columns dock, x_mm, y_mm and heading_deg
  stops: cli.File,      // a CSV file with the columns robot, dock, x_mm, y_mm and heading_deg
  along: Millimeters,   // how far short or long a stop may be
  across: Millimeters,  // how far left or right a stop may be
  heading: Degrees,     // how far a stop may be turned, either way
  plan: Bool,           // print a work order, and only make the SVG if it's to be saved
  shared: Takers?,      // with --plan, give a group's correction to each on this side
  out: cli.File?,       // save the SVG here, in place of printing it
} where plan or shared is none, "--shared needs --plan"

Options is cli.Cli {
  docks as "DOCKS",
  stops as "STOPS",
  along as "--along MM",
  across as "--across MM",
  heading as "--heading DEGREES",
  shared as "--shared SIDE",
  out as "-o --out"
}

type Failure = bad_data(Text) | bad_file(Text) | write_failed(Text)

fn read_input(file: cli.File, out: cli.File?) -> Text {
  bytes = {
    if out is some(output) and io.is_same_file(file.path(), output.path()) {
      fail Failure.bad_file("--out would overwrite {file.text()}")
    }

    io.read(file.path())
  } catch io.Error(e) {
    fail Failure.bad_file(e.unquoted())
  }

  bytes.utf8() else {
    at = bytes.split('\n').list().find_where(line => line.utf8() is none)
      else panic("a line break is never inside a character")
    fail Failure.bad_file("{file.text()}: it isn't UTF-8 text, on line {at + 1}")
  }
}

fn run(options: Options) {
  docks = trial.read_docks(read_input(options.docks, options.out)) catch trial.Invalid(e) {
    fail Failure.bad_data("{options.docks.text()}: {e.message}")
  }

  log = trial.read_stops(read_input(options.stops, options.out), docks) catch trial.Invalid(e) {
    fail Failure.bad_data("{options.stops.text()}: {e.message}")
  }

  tolerance = Tolerance {
    forward: options.along.units,
    left: options.across.units,
    turn: options.heading.units,
  }

  report = Report.of(log.stops, tolerance)

  // The picture comes first, so that no work order is printed if it can't be saved.
  if options.out is not none or not options.plan {
    picture = sheet.draw(report)
    io.save_or_print(options.out?.path(), add => add(picture)) catch e {
      fail Failure.write_failed("the picture wasn't written: {e.unquoted()}")
    }
  }

  if options.plan {
    planned = Plan.of(log.stops, report, options.shared?.side)
    io.write_stdout(work_order.write(log, report, planned)) catch e {
      fail Failure.write_failed("the work order wasn't written: {e.unquoted()}")
    }
  }
}

fn report_error(exit_code: u8, message: Str) -> u8 {
  io.report(exit_code, "dockscatter: {system.unquoted_line(message)}")
}

pub fn main() -> u8 {
  options = cli.read<Options>("dockscatter") catch e { return cli.report(e) }
  run(options) catch failure {
    return match failure {
      :bad_data(message) => report_error(1, message)
      :bad_file(message) => report_error(2, message)
      :write_failed(message) => report_error(3, message)
    }
  }

  0
}
