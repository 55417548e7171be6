// Runs the real main on a made-up trial, on a simulated machine.
import server/scenarios { CommandResult, read_file, run_command }
import ../main
import ../trial { Stop }

// Where a trial's docks stand, and its tolerance across them. It's 10 mm along, and 1°.
pub data Site { docks: List<Dock>, across: Int }

pub data Dock { name: Text, x_mm: Int = 0, quarter_turns: Int = 0 }

// D1 to D20 are three meters apart, and each is a quarter turn on from the last.
pub const in_a_row = Site {
  docks: List.filled_by(20, at => Dock {
    name: "D{at + 1}",
    x_mm: 3000 * at,
    quarter_turns: at % 4,
  }),
  across: 10,
}

pub const in_one_place = Site {
  docks: List.filled_by(9, at => Dock { name: "D{at + 1}" }),
  across: 8,
}

pub fn Site.docks_file(self) -> Text {
  rows = @docks.map(dock => "{dock.name},{dock.x_mm},0,{90 * dock.quarter_turns}\n")
  "dock,x_mm,y_mm,heading_deg\n" + rows.join("")
}

// Turns each stop from its dock's frame to the floor's. The first is on line 2.
pub fn Site.stops_file(self, stops: [Stop]) -> Text {
  rows = stops.map(stop => {
    dock = @docks.first_where(it => it.name == stop.dock) else panic("no dock {stop.dock}")
    var x = stop.pose.forward, y = stop.pose.left
    for _ in 0..dock.quarter_turns { (x, y) = (-y, x) }
    figures = [1000 * dock.x_mm + x, y, 90_000 * dock.quarter_turns + stop.pose.turn]
    "{stop.robot},{stop.dock},{figures.map(it => "{F64(it) / 1000.0}").join(",")}\n"
  })

  "robot,dock,x_mm,y_mm,heading_deg\n" + rows.join("")
}

// The work order is without its last line break.
pub data Output { picture: Text, order: Text }

pub fn Output.lines(self) -> List<Text> { @order.split('\n').map(line => Text(line)) }

// `shared` is the side for --shared, if there is one.
pub fn run_trial(stops: [Stop], site: Site = in_a_row, shared: Str? = none) -> Output {
  run_files(site.docks_file(), site.stops_file(stops), site.across, shared)
}

// The picture and the work order each have to be the same, whether it's made alone or with the
// other.
pub fn run_files(docks: Str, stops: Str, across: Int, shared: Str? = none) -> Output {
  command = "docks stops --along 10 --across {across} --heading 1"
  plan = if shared is some(side) { "--plan --shared {side}" } else { "--plan" }
  var output = Output { picture: "", order: "" }
  scenarios.run(main.main, autostart: false, files: [("docks", docks), ("stops", stops)], () => {
    expect run_command("{command} -o alone.svg") == CommandResult {}
    output.picture = read_file("alone.svg") else panic("the picture was saved")
    expect run_command(command) == CommandResult { stdout: output.picture }

    planned = run_command("{command} {plan}")
    output.order = planned.stdout.strip_suffix("\n") else panic("the work order ends its last line")
    expect planned.exit_code == 0 and planned.stderr == ""
    expect run_command("{command} {plan} -o both.svg") == planned
    expect read_file("both.svg") == output.picture
  })

  output
}

// Returns the work order's lines for these rows of the file, which take turns at the misses.
pub fn listed(first: Int, count: Int, pairing: Str, misses: [Str]) -> List<Text> {
  List.filled_by(count, at => "Line {first + at}: {pairing}, {misses[at % misses.size]}")
}
