import ./judged { tolerance }
import ./made_up { full_trial, stop }
import ./pose { Pose }
import ./trial { Side, Stop }

const good = Pose {}

// The first stop is on line 2.
fn order_for(stops: [Stop], shared: Side? = none) -> List<Text> {
  report = Report.of(stops, tolerance)
  log = StopLog { stops, lines: List.filled_by(stops.size, row => row + 2) }
  write(log, report, Plan.of(stops, report, shared)).lines().map(line => Text(line))
}

test "the first line is always there" {
  expect order_for([stop("R1", "D1", 0)]) == ["1 of 1 passed"]
}

test "a failed stop is placed on just the axes that are out, to a thousandth" {
  for (pose, place) in [
    (Pose { forward: 10_001, left: 10_000, turn: -1000 }, "10.001 mm forward"),
    (Pose { forward: -9000, left: -12_500, turn: 1001 }, "12.5 mm right, 1.001° counterclockwise"),
    (Pose { forward: -2_000_000, left: 11_000 }, "2000 mm back, 11 mm left"),
  ] {
    expect order_for([Stop { robot: "R1", dock: "D1", pose }])
      == ["0 of 1 passed", "Line 2: R1 at D1, {place}"]
  }
}

test "a count has commas, and a line's number has none" {
  expect order_for(List.filled(1200, stop("R1", "D1", 0)) + [stop("R1", "D1", -700_000)])
    == ["1,200 of 1,201 passed", "Line 1202: R1 at D1, 700 mm back (wild)"]
}

test "a far pairing's stops are marked" {
  var stops = full_trial(List.filled(4, good), List.filled(4, good), 2)
  for edit it in stops[..2] { it.pose.left = 80_000 }
  expect order_for(stops).last_items(2)
    == ["Line 2: R1 at D1, 80 mm left (far pairing)", "Line 3: R1 at D1, 80 mm left (far pairing)"]
}

test "a name is given in full, with each control character as a space" {
  long = "Förderband-".repeat(9)
  expect order_for([stop("a\r\nb\t\u{1b}[0m", "{long}\u{7f}\u{85}<&>", 11_000)])[1..]
    == ["Line 2: a  b  [0m at {long}  <&>, 11 mm forward"]
}

test "a step's counts have commas" {
  expect order_for(List.filled(1200, stop("R1", "D1", 12_000)))[1]
    == "Step 1: 1,200 in, 0 out, 1,200 would pass"
}

test "a step moves a wild stop too, whose heading is given by the shorter way around" {
  stops = List.filled(5, Pose { turn: 90_000 }) + [Pose { turn: -120_000 }, good]
  expect order_for(stops.map(pose => Stop { robot: "R1", dock: "D1", pose })) == [
    "1 of 7 passed",
    "Step 1: 5 in, 1 out, 5 would pass",
    "  R1 + D1: 90° clockwise (shared: adjust one side only)",
    "Line 7: R1 at D1, 150° counterclockwise (wild)",
    "Line 8: R1 at D1, 90° clockwise (wild) (passed before)",
  ]
}

test "an offset that may be chance is no step, though it would gain" {
  expect order_for([stop("R1", "D1", 11_000), stop("R1", "D1", 14_000)])
    == ["0 of 2 passed", "Line 2: R1 at D1, 11 mm forward", "Line 3: R1 at D1, 14 mm forward"]
}

fn inspected(stops: [Stop]) -> List<Text> {
  order_for(stops).filter(line => line.starts_with("Inspect"))
}

test "far pairings are inspected by robot and then dock, with R2 before R10" {
  far = [("R10", "D1"), ("R2", "D10"), ("R2", "D9")]
  var stops = full_trial(List.filled(10, good), List.filled(10, good), 2).reversed()
  for edit it in stops {
    if far.has((it.robot, it.dock)) { it.pose.left = 80_000 }
  }

  expect inspected(stops)
    == ["Inspect R2 at D9: far off", "Inspect R2 at D10: far off", "Inspect R10 at D1: far off"]
}

// R1 is 30 mm to the left, and aborts 8 times. It's this far long or short at its other stops.
fn with_three_faults(scatter: Int) -> List<Stop> {
  var stops = full_trial([Pose { left: 30_000 }, good, good], [good], 40)
  for at, edit it in stops[..40] {
    it.pose.forward = if at < 8 { -700_000 } else if at % 2 == 0 { scatter } else { -scatter }
  }

  stops
}

test "one line has all the faults that no step mends" {
  expect inspected(with_three_faults(14_000))
    == ["Inspect Robot R1: offset left as it is, wide scatter, often goes astray"]
  expect inspected(with_three_faults(9000)) == ["Inspect Robot R1: wide scatter, often goes astray"]
}

test "a lone pair is inspected together" {
  stops = [-14_000, 14_000, -14_000, 14_000].map(forward => stop("R1", "D1", forward))
  expect inspected(stops) == ["Inspect R1 + D1: wide scatter"]
}

// Each of these robots stops four times at each of these docks.
fn fleet(robots: [Str], docks: [Str], forward: Int) -> List<Stop> {
  robots.flat_map(robot => docks.flat_map(dock => List.filled(4, stop(robot, dock, forward))))
}

test "a shared correction has a line for each of the chosen side, by its full name" {
  long = "Förderband-".repeat(9)
  stops = fleet(["R10", "R2\nStep 2"], [long, "D10", "D2"], 12_000)
  expect order_for(stops, :robot)[2..]
    == ["  Robot R2 Step 2: 12 mm back (shared)", "  Robot R10: 12 mm back (shared)"]
  expect order_for(stops, :dock)[2..]
    == ["D2", "D10", long].map(name => "  Dock {name}: 12 mm back (shared)")
}

test "a left-out stop between two groups goes with the side that's adjusted" {
  stops = fleet(["R1", "R2"], ["D1", "D2"], 12_000) + fleet(["R3", "R4"], ["D3", "D4"], 0)
  for (robot, dock, side, back) in [
    ("R1", "D3", Side.robot, 712),
    ("R1", "D3", Side.dock, 700),
    ("R3", "D1", Side.robot, 700),
    ("R3", "D1", Side.dock, 712),
  ] {
    expect order_for(stops + [stop(robot, dock, -700_000)], side)[4..]
      == ["Line 34: {robot} at {dock}, {back} mm back (wild)"]
  }
}

test "a step's counts take in another group's wild stop at the docks that are adjusted" {
  stops = fleet(["R1", "R2"], ["D1", "D2", "D3"], 100_000)
    + fleet(["R1", "R2"], ["D4"], 0)
    + fleet(["R3", "R4"], ["D5", "D6"], 0)
    + [stop("R3", "D4", 100_000)]
  expect order_for(stops, :dock) == [
    "24 of 49 passed",
    "Step 1: 25 in, 8 out, 41 would pass",
    "  Dock D1: 100 mm back (shared)",
    "  Dock D2: 100 mm back (shared)",
    "  Dock D3: 100 mm back (shared)",
    "  Dock D4: 100 mm back (shared)",
    "Step 2: 8 in, 1 out, 48 would pass",
    "  Dock D4: 100 mm forward",
    "Line 50: R3 at D4, 100 mm forward (wild)",
  ]

  expect order_for(stops, :robot)[1] == "Step 1: 24 in, 8 out, 40 would pass"
}

test "a shared line doesn't mend a dock's own fault" {
  docks = [5000, 11_000, 5000].map(forward => Pose { forward })
  expect order_for(full_trial([good, Pose { forward: 6000 }, good], docks, 4), :dock)[1..] == [
    "Step 1: 16 in, 0 out, 32 would pass",
    "  Dock D1: 5 mm back (shared)",
    "  Dock D2: 5 mm back (shared)",
    "  Dock D3: 5 mm back (shared)",
    "Step 2: 4 in, 0 out, 36 would pass",
    "  Robot R2: 6 mm back",
    "Inspect Dock D2: offset left as it is",
  ]
}

test "a dock's shared correction and its own aren't added up" {
  docks = [Pose { left: 15_000 }, Pose { left: 15_000, forward: 14_000 }, Pose { left: 15_000 }]
  expect order_for(full_trial([good, good, good], docks, 4), :dock)[1..] == [
    "Step 1: 24 in, 0 out, 24 would pass",
    "  Dock D1: 15 mm right (shared)",
    "  Dock D2: 15 mm right (shared)",
    "  Dock D3: 15 mm right (shared)",
    "Step 2: 12 in, 0 out, 36 would pass",
    "  Dock D2: 14 mm back",
  ]
}

test "neither of a lone pair is adjusted alone, even with a stop that's left out" {
  others = fleet(["R1", "R2"], ["D1", "D2"], 0)
  for left_out in [
    [],
    [stop("R9", "D1", -700_000)],
    [stop("R1", "D9", -700_000)],
    [stop("Visitor", "D9", -700_000)],
    [stop("R9", "Visited", -700_000)],
    List.filled(2, stop("R9", "D1", -700_000)),
  ] {
    stops = others + fleet(["R9"], ["D9"], 12_000) + left_out
    expect order_for(stops)[2].ends_with(": 12 mm back (shared: adjust one side only)")
    for side in Side.all { expect order_for(stops, side) == order_for(stops) }
  }
}

test "a visitor takes its group's shared correction" {
  stops = fleet(["R1", "R2"], ["D1"], 12_000) + [stop("R3", "D1", -700_000)]
  expect order_for(stops, :robot)[2..] == [
    "  Robot R1: 12 mm back (shared)",
    "  Robot R2: 12 mm back (shared)",
    "  Robot R3: 12 mm back (shared)",
    "Line 10: R3 at D1, 712 mm back (wild)",
  ]
}
