// Runs the command with --shared, and checks all of the work order's text.
import server/scenarios
import ../made_up { full_trial, stops_at }
import ../pose { Pose }
import ../trial { Stop }
import ./jitter { wobbled }
import ./runner { Dock, Site, in_one_place, run_trial }

const good = Pose {}
const long = Pose { forward: 12_000 }

test "a shared correction goes to a group's only dock" with scenarios {
  stops = wobbled(full_trial([long, long, long], [good], 4))
  expect run_trial(stops, shared: "docks").order == """
    0 of 12 passed
    Step 1: 12 in, 0 out, 12 would pass
      Dock D1: 12 mm back (shared)
    """
}

test "docks that take a shared correction are listed with D2 before D10" with scenarios {
  docks = [
    Dock { name: "D10" },
    Dock { name: "D2", x_mm: 3000, quarter_turns: 1 },
    Dock { name: "D1", x_mm: 6000, quarter_turns: 2 },
  ]

  pose = Pose { left: -15_000, turn: 1500 }
  stops = ["R1", "R2"].flat_map(robot => docks.flat_map(dock => List.filled(4, Stop {
    robot,
    dock: dock.name,
    pose,
  })))

  expect run_trial(wobbled(stops), Site { docks, across: 10 }, shared: "docks").order == """
    0 of 24 passed
    Step 1: 24 in, 0 out, 24 would pass
      Dock D1: 15 mm left, 1.5° clockwise (shared)
      Dock D2: 15 mm left, 1.5° clockwise (shared)
      Dock D10: 15 mm left, 1.5° clockwise (shared)
    """
}

test "a robot that takes a shared correction keeps its own too" with scenarios {
  docks = List.filled(2, Pose { left: 15_000 })
  stops = wobbled(full_trial([good, good, Pose { forward: 14_000 }, good], docks, 4))
  expect run_trial(stops, shared: "robots").order == """
    0 of 32 passed
    Step 1: 24 in, 0 out, 24 would pass
      Robot R1: 15 mm right (shared)
      Robot R2: 15 mm right (shared)
      Robot R3: 15 mm right (shared)
      Robot R4: 15 mm right (shared)
    Step 2: 8 in, 0 out, 32 would pass
      Robot R3: 14 mm back
    """
}

test "a work order with no group's step is the same with --shared" with scenarios {
  stops = wobbled(full_trial([good, long, good], [good, good, good], 4))
  expect run_trial(stops, shared: "docks").order == """
    24 of 36 passed
    Step 1: 12 in, 0 out, 36 would pass
      Robot R2: 12 mm back
    """
}

test "each group's correction goes to its own robots" with scenarios {
  second_group = ["D3", "D4", "D5"].flat_map(dock => List.filled(4, Stop {
    robot: "R7",
    dock,
    pose: Pose { left: 15_000 },
  }))

  stops = wobbled(full_trial([long, long], [good, good], 4) + second_group)
  expect run_trial(stops, shared: "robots").order == """
    0 of 28 passed
    Step 1: 16 in, 0 out, 16 would pass
      Robot R1: 12 mm back (shared)
      Robot R2: 12 mm back (shared)
    Step 2: 12 in, 0 out, 28 would pass
      Robot R7: 15 mm right (shared)
    """
}

test "a group is inspected as a whole, even if its docks took its correction" with scenarios {
  misses: List<Int> = [25, -1, 17, 7, 13, 11]
  stops = [1, 2].flat_map(robot => [1, 2].flat_map(dock => stops_at(robot, dock, misses + misses)))
  expect run_trial(stops, shared: "docks").order == """
    16 of 48 passed
    Step 1: 24 in, 8 out, 32 would pass
      Dock D1: 12 mm back (shared)
      Dock D2: 12 mm back (shared)
    Inspect 2 robots + 2 docks (with R1): wide scatter
    Line 2: R1 at D1, 13 mm forward
    Line 3: R1 at D1, 13 mm back (passed before)
    Line 8: R1 at D1, 13 mm forward
    Line 9: R1 at D1, 13 mm back (passed before)
    Line 14: R1 at D2, 13 mm forward
    Line 15: R1 at D2, 13 mm back (passed before)
    Line 20: R1 at D2, 13 mm forward
    Line 21: R1 at D2, 13 mm back (passed before)
    Line 26: R2 at D1, 13 mm forward
    Line 27: R2 at D1, 13 mm back (passed before)
    Line 32: R2 at D1, 13 mm forward
    Line 33: R2 at D1, 13 mm back (passed before)
    Line 38: R2 at D2, 13 mm forward
    Line 39: R2 at D2, 13 mm back (passed before)
    Line 44: R2 at D2, 13 mm forward
    Line 45: R2 at D2, 13 mm back (passed before)
    """
}

test "a visitor takes its group's shared correction, and a lone pair keeps its one line"
    with scenarios {
  stops = [1, 2].flat_map(robot => stops_at(robot, 1, [11, 13], 2))
    + stops_at(3, 1, [-700])
    + stops_at(9, 9, [-19, -21], 2)
  expect run_trial(stops, in_one_place, shared: "robots").order == """
    0 of 13 passed
    Step 1: 8 in, 0 out, 8 would pass
      Robot R1: 12 mm back (shared)
      Robot R2: 12 mm back (shared)
      Robot R3: 12 mm back (shared)
    Step 2: 4 in, 0 out, 12 would pass
      R9 + D9: 20 mm forward (shared: adjust one side only)
    Line 10: R3 at D1, 712 mm back (wild)
    """
}

test "another group's wild stop moves with the dock that's adjusted" with scenarios {
  stops = [1, 2].flat_map(robot => [1, 2].flat_map(dock => stops_at(robot, dock, [11, 13], 2)))
    + [3, 4].flat_map(robot => [3, 4].flat_map(dock => stops_at(robot, dock, [-1, 1], 2)))
    + stops_at(3, 1, [-700])
  expect run_trial(stops, in_one_place, shared: "docks").order == """
    16 of 33 passed
    Step 1: 16 in, 0 out, 32 would pass
      Dock D1: 12 mm back (shared)
      Dock D2: 12 mm back (shared)
    Line 34: R3 at D1, 712 mm back (wild)
    """
}
