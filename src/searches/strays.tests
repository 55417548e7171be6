import ../findings { Report }
import ../judged { blamed, tolerance }
import ../made_up { full_trial, scattered }
import ../pose { Pose }

const good = Pose {}

// Four robots stop once at each of four docks, and R2 is 12 mm long.
fn fleet() -> List<Stop> {
  stops = full_trial([good, Pose { forward: 12_000 }, good, good], List.filled(4, good), 1)
  scattered(stops, Pose { forward: 500, left: 500, turn: 50 }, 1)
}

// Each stop is a dock, and how many millimeters long the robot stopped there.
fn stops_by(robot: Str, misses: [(Int, Int)]) -> List<Stop> {
  misses.map(((dock, mm)) => Stop { robot, dock: "D{dock}", pose: Pose { forward: mm * 1000 } })
}

// Adds a fifth robot to the fleet, and returns how long each stray was.
fn strays_among(misses: [(Int, Int)]) -> List<Int> {
  found = in_group(groups.linked(fleet() + stops_by("R5", misses))[0], tolerance)
  found.map(stop => stop.pose.forward / 1000).sorted()
}

test "a stray is over three tolerances out" {
  expect strays_among([(1, 0), (2, 0), (3, 0), (4, -28)]) == []
  expect strays_among([(1, 0), (2, 0), (3, 0), (4, -32)]) == [-32]
}

test "a robot that's far off can stray too, even to a perfect stop" {
  expect strays_among([(1, -700), (2, -700), (3, 0)]) == [0]
}

test "two aborted stops don't outvote a third that the rest of the trial bears out" {
  expect strays_among([(1, 0), (2, 0), (3, 0), (4, -700), (4, -700), (4, 0)]) == [-700, -700]
}

test "a pairing whose stops agree is off, and they aren't strays" {
  elsewhere: List<(Int, Int)> = [(1, 0), (1, 0), (2, 0), (2, 0), (3, 0), (3, 0)]
  expect strays_among(elsewhere + List.filled(each(2, 3, 30), (4, 80))) == []
  expect strays_among(elsewhere + [(4, 28), (4, 33), (4, 27)]) == []
  expect strays_among(elsewhere + [(4, -700), (4, -300)]) == [-700, -300]
}

test "a busy pairing that's off doesn't make strays of its robot's other stops" {
  expect strays_among(List.filled(30, (4, 80)) + [(1, 0), (2, 0), (3, 0)]) == []
}

test "a shaky robot's stops are only strays at ten times its usual miss" {
  shaky: List<(Int, Int)> = [(1, -45), (1, 20), (2, 50), (2, -15), (3, 0), (3, -60), (4, 35)]
  expect strays_among(shaky) == []
  expect strays_among(shaky + [(4, -700)]) == [-700]
}

test "a shaky robot's scatter isn't passed off as an offset when a few of its stops line up" {
  var shaky = stops_by("R5", [(1, 20), (2, 21), (3, 22), (4, -35)])
  for at, left in [30_000, -25_000, 5000, -10_000] { shaky[at].pose.left = left }
  expect Report.of(fleet() + shaky, tolerance).wild_count == 0
  expect not blamed(fleet() + shaky).contains("R5")
}

test "a robot with two stops is judged on the one that needs the smaller offset" {
  dock = each(1, 2)
  expect blamed(fleet() + stops_by("R5", [(1, -700), (dock, 0)])) == "Robot R2"
  expect blamed(fleet() + stops_by("R5", [(1, -700), (dock, 60)])) == "Robot R2, Robot R5"
  expect strays_among([(1, -700), (dock, 60)]) == [-700]
}

test "a robot with one stop is judged on it, unless that's wild" {
  expect blamed(fleet() + stops_by("R5", [(1, -25)])) == "Robot R2, Robot R5"
  expect blamed(fleet() + stops_by("R5", [(1, -700)])) == "Robot R2"
}

test "a robot or a dock keeps a stop when each is out on a different axis" {
  (robots, docks) = each((("R5", "R5"), ("D1", "D2")), (("R1", "R3"), ("D5", "D5")))
  short = Stop { robot: robots.0, dock: docks.0, pose: Pose { forward: -700_000 } }
  wide = Stop { robot: robots.1, dock: docks.1, pose: Pose { left: 100_000 } }
  stops = fleet() + [wide, short]
  expect in_group(groups.linked(stops)[0], tolerance) == [short]
  expect Report.of(stops, tolerance).findings.size == 10
}

test "an aborted stop that's the only link to another robot and dock gets neither blamed" {
  stops = fleet() + stops_by("R5", [(9, 0), (9, 1), (9, -1), (1, -700)])
  expect blamed(stops) == "Robot R2"
}

test "a stop that's the only link still shows which of a robot and its own dock is far off" {
  at_home = stops_by("R5", [(9, -700), (9, -701), (9, -699)])
  expect blamed(fleet() + at_home + stops_by("R5", [(1, -700)])) == "Robot R2, Robot R5"
  expect blamed(fleet() + at_home + stops_by("R5", [(1, 0)])) == "Robot R2, Dock D9"
  expect blamed(fleet() + at_home + stops_by("R5", [(1, -300)])) == "Robot R2, Robot R5, Dock D9"
}

test "stops at two other docks show that a robot was tuned to a dock that's off" {
  stops = fleet() + stops_by("R5", [(9, 0), (9, 1), (9, -1), (1, 60), (2, 60)])
  expect blamed(stops) == "Robot R2, Robot R5"
  expect Report.of(stops, tolerance).findings
      .filter(it => it.offset is :differs)
      .map(it => it.subject)
    == [:alone(:dock, "D9")]
}

test "stops at one other dock don't, since they could be a bad pairing" {
  stops = fleet() + stops_by("R5", [(9, 0), (9, 1), (9, -1), (1, 60), (1, 60)])
  expect blamed(stops) == "Robot R2" and Report.of(stops, tolerance).off_count == 2
}

test "a dock's offset isn't taken for the usual miss, which would let a small stray through" {
  stops = each(
    stops_by("R1", [(1, 12)])
      + stops_by("R2", [(1, 12), (2, 0), (2, 0)])
      + stops_by("R3", [(2, 0)]),
    stops_by("R1", [(1, 12), (1, 12), (2, -38), (2, -38)])
      + stops_by("R3", [(1, 12), (2, -38), (2, -38)]),
  )

  stray = stops_by("R3", [(1, -88)])
  expect in_group(groups.linked(stops + stray)[0], tolerance) == stray
}
