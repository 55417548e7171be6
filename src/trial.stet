// Reads a trial's two CSV files: where the docks are, and where the robots stopped.
import csv
import unicode
import ./pose { Coordinate, FloorPose, Pose }

pub data Stop { robot: Text, dock: Text, pose: Pose }

pub type Side = robot | dock

pub fn Side.other(self) -> Side {
  claim result != self

  if self is :robot { :dock } else { :robot }
}

pub fn Stop.name(self, side: Side) -> Str {
  claim match side {
    :robot => result == @robot
    :dock => result == @dock
  }

  if side is :robot { @robot } else { @dock }
}

// Says what's wrong with a file, and on which line.
pub data Invalid { message: Text }

type Name = Text where not unicode.trim(it).is_empty(), "can't be blank"

data DockRow { dock: Name, x_mm: Coordinate, y_mm: Coordinate, heading_deg: Coordinate }

data StopRow {
  robot: Name,
  dock: Name,
  x_mm: Coordinate,
  y_mm: Coordinate,
  heading_deg: Coordinate,
}

DockRow is csv.Csv
StopRow is csv.Csv

fn column_key(name: Str) -> Text { unicode.trim(name).lower_ascii() }

// The reader refuses a repeated name, even of a column that isn't needed, so this numbers those.
// Returns none if the text will do as it is.
fn with_repeats_renamed(text: Str, needed: [Text]) -> Text? {
  var header = csv.reader(text, ','), seen = Set<Text>(), changes = List<csv.Change>()
  if not header.next() { return none }
  for column, name in header.row {
    key = column_key(name)
    if seen.has(key) and not key.is_empty() and not needed.has(key) {
      changes.push(:set(header.row_number, column, "{name} (column {column + 1})"))
    }

    seen.add(key)
  }

  if changes.is_empty() { return none }
  csv.with_changes(text, csv.Writer.for_programs(','), changes) catch csv.MissingRow(_) {
    panic("the header was just read")
  }
}

// Passes each row to `handle`, with the number of its line.
fn each_row<Row: csv.Csv + Owned>(text: Str, handle: fn(Row, Int) fails Invalid) fails Invalid {
  {
    renamed = with_repeats_renamed(text, csv.column_names<Row>())
    var reader = csv.named_reader(renamed else text, ',')
    reader.rename_columns(column_key)
    while reader.next() {
      if reader.row.all(cell => cell.is_blank()) { continue }  // A spreadsheet's empty row.
      handle(reader.decode<Row>(csv.RecordOptions { trim_cells: true }), reader.line)
    }
  } catch e {
    match e {
      csv.ParseError(problem) => fail Invalid { message: "{problem}" }
      csv.RecordError(problem) => fail Invalid { message: "{problem}" }
      Invalid(problem) => fail problem
    }
  }
}

pub fn read_docks(text: Str) -> Map<Text, FloorPose> {
  var docks = Map<Text, FloorPose>()
  each_row<DockRow>(text, (row, line) => {
    name = unicode.trim(row.dock)
    if docks.has(name) {
      fail Invalid { message: "line {line}: dock {name} is listed twice" }
    }

    docks[name] = FloorPose { x_mm: row.x_mm, y_mm: row.y_mm, heading_deg: row.heading_deg }
  })

  if docks.is_empty() { fail Invalid { message: "there are no docks" } }
  docks
}

// A file's stops, and the line of each. The line isn't part of a Stop, since equal stops have to be
// judged alike.
pub data StopLog { stops: List<Stop>, lines: List<Int> }

// Returns each stop in its own dock's frame.
pub fn read_stops(text: Str, docks: Map<Text, FloorPose>) -> StopLog {
  var stops = List<Stop>(), lines = List<Int>()
  each_row<StopRow>(text, (row, line) => {
    (robot, dock) = (unicode.trim(row.robot), unicode.trim(row.dock))
    target = docks.get(dock)
      else fail Invalid { message: "line {line}: dock {dock} isn't in the list of docks" }
    measured = FloorPose { x_mm: row.x_mm, y_mm: row.y_mm, heading_deg: row.heading_deg }
    stops.push(Stop { robot, dock, pose: pose.in_dock_frame(measured, target) })
    lines.push(line)
  })

  if stops.is_empty() { fail Invalid { message: "there are no stops" } }
  StopLog { stops, lines }
}
