// Runs the command for a work order, and checks all of its text.
import server/scenarios
import ../made_up { full_trial, stops_at, with_offset }
import ../pose { Pose }
import ../trial { Stop }
import ./jitter { wobbled }
import ./runner { in_a_row, run_files, run_trial }

const good = Pose {}
const long = Pose { forward: 12_000 }

test "each step is counted with the earlier ones made" with scenarios {
  stops =
    wobbled(full_trial([good, long, good], [good, good, Pose { left: -15_000, turn: 1500 }], 4))
  expect run_trial(stops).order == """
    16 of 36 passed
    Step 1: 8 in, 0 out, 24 would pass
      Robot R2: 12 mm back
    Step 2: 12 in, 0 out, 36 would pass
      Dock D3: 15 mm left, 1.5° clockwise
    """
}

test "a robot that only differs is adjusted once its group's step has pushed it out"
    with scenarios {
  lone_pair = List.filled(4, Stop { robot: "R9", dock: "D2", pose: Pose { left: 20_000 } })
  stops = wobbled(full_trial([long, long, long, long, good], [good], 4) + lone_pair)
  expect run_trial(stops).order == """
    4 of 24 passed
    Step 1: 16 in, 4 out, 16 would pass
      5 robots + D1: 12 mm back (shared: adjust one side only)
    Step 2: 4 in, 0 out, 20 would pass
      Robot R5: 12 mm forward
    Step 3: 4 in, 0 out, 24 would pass
      R9 + D2: 20 mm right (shared: adjust one side only)
    """
}

test "a steady offset is adjusted once its group's has been" with scenarios {
  docks = List.filled(2, Pose { left: 15_000 })
  stops = wobbled(full_trial([good, good, Pose { forward: 9500 }, good], docks, 4))
  expect run_trial(stops).order == """
    0 of 32 passed
    Step 1: 30 in, 0 out, 30 would pass
      4 robots + 2 docks (with R1): 15 mm right (shared: adjust one side only)
    Step 2: 2 in, 0 out, 32 would pass
      Robot R3: 9.5 mm back
    """
}

test "a stop that a step pushes out is listed, by a line that counts a blank one" with scenarios {
  var stops = wobbled(full_trial([good, long, good], [good, good], 8))
  stops[20].pose = Pose { forward: 1000, left: 2000 }
  stops[21].pose = Pose { forward: 23_000, left: -2000 }
  with_blank_line = in_a_row.stops_file(stops).replace("heading_deg\n", "heading_deg\n\n")
  expect run_files(in_a_row.docks_file(), with_blank_line, in_a_row.across).order == """
    33 of 48 passed
    Step 1: 14 in, 1 out, 46 would pass
      Robot R2: 12 mm back
    Line 23: R2 at D1, 11 mm back (passed before)
    Line 24: R2 at D1, 11 mm forward
    """
}

test "a robot and a dock that only gain together make one step" with scenarios {
  // R2's offset and D2's cancel, and that pairing has six times the stops of any other.
  stops = full_trial([good, long, good, good], [good, Pose { forward: -12_000 }, good, good], 2)
    .flat_map(it => List.filled(if it.robot == "R2" and it.dock == "D2" { 6 } else { 1 }, it))
  expect run_trial(wobbled(stops)).order == """
    30 of 42 passed
    Step 1: 12 in, 0 out, 42 would pass
      Robot R2: 12 mm back
      Dock D2: 12 mm forward
    """
}

test "a fault that no step mends is inspected" with scenarios {
  members = [good, Pose { forward: 6000 }, good]
  stops = wobbled(full_trial(members, members, 4))
  expect run_trial(stops).order == """
    32 of 36 passed
    Step 1: 4 in, 0 out, 36 would pass
      Robot R2: 6 mm back
    Inspect Dock D2: offset left as it is
    """
}

// A good robot stops this often at each of these docks.
fn steady(robot: Int, docks: [Int], count: Int) -> List<Stop> {
  wobbled(docks.flat_map(dock => stops_at(robot, dock, List.filled(count, 0))))
}

test "a work order has its steps, then what to inspect, and then the stops that would still fail"
    with scenarios {
  scatter = [
    Pose { forward: 14_000 },
    Pose { forward: -14_000 },
    Pose { left: 3000 },
    Pose { left: -3000 },
  ]
  shaky = ["D1", "D2", "D3"].flat_map(dock => scatter.map(pose => Stop { robot: "R2", dock, pose }))
  aborting = [1, 2].flat_map(dock => steady(4, [dock], 4) + stops_at(4, dock, [-700, -700]))
  far = [80_000, 81_000].map(left => Stop {
    robot: "R5",
    dock: "D3",
    pose: Pose { left, turn: 2000 },
  })

  stops = with_offset(steady(1, [1, 2, 3], 4), "R1", long)
    + shaky
    + steady(3, [1, 2, 3], 4)
    + aborting
    + steady(4, [3], 6)
    + steady(5, [1, 2], 4)
    + far
  expect run_trial(stops).order == """
    40 of 64 passed
    Step 1: 12 in, 0 out, 52 would pass
      Robot R1: 12 mm back
    Inspect Robot R2: wide scatter
    Inspect Robot R4: often goes astray
    Inspect R5 at D3: far off
    Line 14: R2 at D1, 14 mm forward
    Line 15: R2 at D1, 14 mm back
    Line 18: R2 at D2, 14 mm forward
    Line 19: R2 at D2, 14 mm back
    Line 22: R2 at D3, 14 mm forward
    Line 23: R2 at D3, 14 mm back
    Line 42: R4 at D1, 700 mm back (wild)
    Line 43: R4 at D1, 700 mm back (wild)
    Line 48: R4 at D2, 700 mm back (wild)
    Line 49: R4 at D2, 700 mm back (wild)
    Line 64: R5 at D3, 80 mm left, 2° counterclockwise (far pairing)
    Line 65: R5 at D3, 81 mm left, 2° counterclockwise (far pairing)
    """
}
