// Tests the searches together. Each one's own tests are beside it, in searches/.
import ./findings { Report }
import ./groups
import ./judged { strays_and_odd_repeats, tolerance }
import ./made_up { scattered }
import ./pose { Pose }
import ./trial { Side }

fn kept(poses: [Pose]) -> Int {
  stops = poses.map(pose => Stop { robot: "R", dock: "D", pose })
  found = strays_and_odd_repeats(stops)
  stops.count(stop => not found.has(stop))
}

test "but for a split, a lone pair's stop is only wild if it's far from its own repeats" {
  expect kept([0, 1000, 2_000_000].map(forward => Pose { forward })) == 2
  expect kept([180_000, 100, -100].map(turn => Pose { turn })) == 2
  expect kept([0, 0, 30_000].map(left => Pose { left })) == 3
  expect kept([-90_000, 0, 90_000].map(left => Pose { left })) == 3
  expect kept([0, 2_000_000].map(left => Pose { left })) == 2
  expect kept(List.filled(3, Pose { forward: 2_000_000 })) == 3
}

test "a pair always keeps a stop" {
  expect kept([Pose { forward: 90_000 }, Pose { left: 90_000 }, Pose { turn: 90_000 }]) == 3
}

type Member = Int where 1 <= it <= 3
type Step = Int where -1 <= it <= 1
type CoarseStop { robot: Member, dock: Member, forward: Step, left: Step, turn: Step }

// With so few places to stop, many stops are identical, and most of the rest are far apart.
test "every robot and dock keeps a stop that isn't wild" (coarse: List<CoarseStop>) {
  stops = coarse.map(it => Stop {
    robot: "R{it.robot}",
    dock: "D{it.dock}",
    pose: Pose {
      forward: it.forward * 1_000_000,
      left: it.left * 1_000_000,
      turn: it.turn * 90_000,
    },
  })

  found = strays_and_odd_repeats(stops)
  for side in Side.all {
    expect groups.names(stops.filter(stop => not found.has(stop)), side)
      == groups.names(stops, side)
  }

  // Bad pairings take nobody's last stop either. Only a visit can.
  left_out = Report.of(stops, tolerance).left_out
  kept = stops.filter(stop => not left_out.has(stop) or left_out.visits.has(stop))
  for side in Side.all { expect groups.names(kept, side) == groups.names(stops, side) }
}

test "the same stops are wild whichever of two strays is listed first" {
  noise = Pose { forward: 500, left: 500, turn: 50 }
  pairings = [("R1", "D1"), ("R1", "D1"), ("R2", "D2"), ("R3", "D1")]
  stops = scattered(pairings.map(((robot, dock)) => Stop { robot, dock, pose: Pose {} }), noise, 1)
  short = Stop { robot: "R3", dock: "D2", pose: Pose { forward: -700_000 } }
  turned = Stop { robot: "R1", dock: "D2", pose: Pose { turn: 40_000 } }
  found = strays_and_odd_repeats(stops + [short, turned])
  expect found.has(short) and strays_and_odd_repeats([turned, short] + stops) == found
}
