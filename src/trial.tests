const dock_header = "dock,x_mm,y_mm,heading_deg\n"
const stop_header = "robot,dock,x_mm,y_mm,heading_deg\n"

fn read(stops: Str) -> List<Stop> {
  read_stops(stops, read_docks(dock_header + "East,0,0,0\nNorth,500,500,90\n")).stops
}

fn complaint(stops: Str) -> Text {
  _ = read(stops) catch e { return e.message }
  "none"
}

test "each stop is measured from its own dock" {
  expect read(stop_header + "R1,East,2,0,0.25\nR2,North,500,502,90.25\n") == [
    Stop { robot: "R1", dock: "East", pose: Pose { forward: 2000, turn: 250 } },
    Stop { robot: "R2", dock: "North", pose: Pose { forward: 2000, turn: 250 } },
  ]
}

test "a spreadsheet's export is read" {
  text =
    "\u{feff}Run, Dock ,Robot,heading_deg,X_mm,y_mm\r\n7, East ,\"R, 1\",0, 1.5 ,0\r\n,,,,,\r\n"
  expect read(text) == [Stop { robot: "R, 1", dock: "East", pose: Pose { forward: 1500 } }]
}

test "a space of any kind around a name isn't part of it" {
  space = each(" ", "\t", "\u{a0}", "\u{3000}")
  docks = read_docks(dock_header + "East{space},0,0,0\n")
  expect read_stops(stop_header + "{space}R1{space},{space}East,0,0,0\n", docks).stops
    == [Stop { robot: "R1", dock: "East", pose: Pose {} }]
  expect complaint(stop_header + "{space},East,0,0,0\n").contains("line 2")
}

test "two columns that are ignored may have the same name" {
  expect read("time,robot,dock,x_mm,y_mm,heading_deg,time\n9:00,R1,East,0,0,0,9:01\n").size == 1
}

test "other columns change nothing, whatever they're called" (others: List<(Text, Bool)>) {
  var names: List<Text> = ["robot", "dock", "x_mm", "y_mm", "heading_deg"]
  var cells: List<Text> = ["R1", "East", "1", "0", "0"]
  for (name, is_first) in others + others {
    at = if is_first { 0 } else { names.size }
    names.insert(at, "_{name}")
    cells.insert(at, name)
  }

  var file = csv.Writer.for_programs(',')
  file.write_row(names)
  file.write_row(cells)
  expect read(file.take_text())
    == [Stop { robot: "R1", dock: "East", pose: Pose { forward: 1000 } }]
}

test "a column that's needed can't be given twice" {
  twice = each("x_mm", " X_MM")
  expect complaint("robot,dock,x_mm,y_mm,heading_deg,{twice}\nR1,East,0,0,0,9\n")
    == "two columns have the same name, on line 1"
}

test "a row that can't be used is refused, with its line" {
  row = each(
    "R1,West,0,0,0",
    ",East,0,0,0",
    "R1,East,,0,0",
    "R1,East,abc,0,0",
    "R1,East,0,NaN,0",
    "R1,East,0,0,inf",
    "R1,East,1e11,0,0",
    "R1,East,0,0",
    "R1,East,0,0,0,0",
    "\"R1,East,0,0,0",
  )
  expect complaint(stop_header + "R1,East,0,0,0\n{row}\n").contains("line 3")
}

test "a stop's line is the one that an error would name" {
  (notes, end) = (each("note,other", "note,note"), each("\n", "\r\n"))
  above = [
    "",
    "robot,dock,x_mm,y_mm,heading_deg,{notes}",
    "",
    "R1,East,0,0,0,\"two{end}lines\",",
    ",,,,,,",
    "",
  ].join(end)
  docks = read_docks(dock_header + "East,0,0,0\n")
  expect read_stops(above + "R1,East,0,0,0,,", docks).lines == [4, 7]
  expect complaint(above + "R1,West,0,0,0,,").starts_with("line 7:")
}

test "a file with no stops, or without a column, is refused" {
  expect complaint(each("", stop_header)) == "there are no stops"
  expect complaint("robot,dock,x_mm,y_mm\nR1,East,0,0\n").contains("heading_deg")
}

test "docks have to be listed, and just once each" {
  expect read_docks(dock_header) fails Invalid { message: "there are no docks" }
  expect read_docks(dock_header + "A,0,0,0\nA,1,1,1\n") fails Invalid {
    message: "line 3: dock A is listed twice",
  }
}

test "a damaged file is read or refused, and never panics" (position: u16, new_byte: Ascii?) {
  var bytes = concat([stop_header, "R1,East,1.5,-2e1,0\n\"R 2\",North,500,502,90\n"])
  at = Int(position) % bytes.size
  if new_byte is some(byte) { bytes[at] = byte } else { bytes.truncate(at) }
  _ = complaint(bytes.utf8_lossy())
}
