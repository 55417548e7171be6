// Reads a trial's two CSV files: where the docks are, and where the robots stopped.
import csv
import unicode
import ./pose { Coordinate, FloorPose, Pose }

pub data Stop { robot: Text, dock: Text, pose: Pose }

pub type Side = robot | dock

pub fn Side.other(self) -> Side {
  claim result != self

  if self is :robot { :dock } else { :robot }
}

pub fn Stop.name(self, side: Side) -> Str {
  claim match side {
    :robot => result == @robot
    :dock => result == @dock
  }

  if side is :robot { @robot } else { @dock }
}

// Says what's wrong with a file, and on which line.
pub data Invalid { message: Text }

type Name = Text where not unicode.trim(it).is_empty(), "can't be blank"

data DockRow { dock: Name, x_mm: Coordinate, y_mm: Coordinate, heading_deg: Coordinate }

data StopRow {
  robot: Name,
  dock: Name,
  x_mm: Coordinate,
  y_mm: Coordinate,
  heading_deg: Coordinate,
}

DockRow is csv.Csv
StopRow is csv.Csv

// Passes each row to `handle`, with the number of its line.
fn each_row<Row: csv.Csv + Owned>(text: Str, handle: fn(Row, Int) fails Invalid) fails Invalid {
  {
    var reader = csv.named_reader(text, ',')
    reader.rename_columns(name => unicode.trim(name).lower_ascii())
    while reader.next() {
      if reader.row.all(cell => cell.is_blank()) { continue }  // A spreadsheet's empty row.
      handle(reader.decode<Row>(csv.RecordOptions { trim_cells: true }), reader.line)
    }
  } catch e {
    match e {
      csv.ParseError(problem) => fail Invalid { message: "{problem}" }
      csv.RecordError(problem) => fail Invalid { message: "{problem}" }
      Invalid(problem) => fail problem
    }
  }
}

pub fn read_docks(text: Str) -> Map<Text, FloorPose> {
  var docks = Map<Text, FloorPose>()
  each_row<DockRow>(text, (row, line) => {
    name = unicode.trim(row.dock)
    if docks.has(name) {
      fail Invalid { message: "line {line}: dock {name} is listed twice" }
    }

    docks[name] = FloorPose { x_mm: row.x_mm, y_mm: row.y_mm, heading_deg: row.heading_deg }
  })

  if docks.is_empty() { fail Invalid { message: "there are no docks" } }
  docks
}

// Returns each stop in its own dock's frame.
pub fn read_stops(text: Str, docks: Map<Text, FloorPose>) -> List<Stop> {
  var stops = List<Stop>()
  each_row<StopRow>(text, (row, line) => {
    (robot, dock) = (unicode.trim(row.robot), unicode.trim(row.dock))
    target = docks.get(dock)
      else fail Invalid { message: "line {line}: dock {dock} isn't in the list of docks" }
    measured = FloorPose { x_mm: row.x_mm, y_mm: row.y_mm, heading_deg: row.heading_deg }
    stops.push(Stop { robot, dock, pose: pose.in_dock_frame(measured, target) })
  })

  if stops.is_empty() { fail Invalid { message: "there are no stops" } }
  stops
}
