import vectors { vec3 }
import ./made_up { full_trial, stop_of }
import ./pose { shortest_turn }
import ./trial { Stop }

type Peers = Int where 2 <= it <= 6

const good = Pose {}
const long = Pose { forward: 9000, turn: -400 }
const wide = Pose { forward: 1000, left: -7000 }

// Returns the offsets that aren't zero.
fn offsets(stops: [Stop]) -> List<(Subject, Pose)> {
  Fit.of(groups.linked(stops)).subjects
    .map((subject, fitted) => (subject, fitted.estimate.offset))
    .filter(((_, offset)) => offset != good)
}

test "a bad robot and a bad dock each get their own offset" {
  stops = full_trial([good, long, good], [good, good, wide], 2)
  expect offsets(stops) == [(:alone(:robot, "R2"), long), (:alone(:dock, "D3"), wide)]
}

test "a good robot that mostly used the bad dock isn't blamed" {
  pairings = [(1, 1), (1, 2), (2, 2), (2, 3)] + List.filled(30, (3, 3))
  stops =
    pairings.map(((robot, dock)) => stop_of([good, good, good], [good, good, wide], robot, dock))
  expect offsets(stops) == [(:alone(:dock, "D3"), wide)]
}

test "one bad member takes all the blame, in a fleet of any size" (
  robot_count: Peers,
  dock_count: Peers,
  is_robot: Bool,
  fault: (i16, i16, i32),
) {
  offset = Pose { forward: fault.0, left: fault.1, turn: shortest_turn(fault.2) }
  var robots = List.filled(robot_count, good), docks = List.filled(dock_count, good)
  if is_robot { robots[1] = offset } else { docks[1] = offset }
  culprit: Subject = if is_robot { :alone(:robot, "R2") } else { :alone(:dock, "D2") }
  found = offsets(full_trial(robots, docks, 1))
  expect found == if offset == good { [] } else { [(culprit, offset)] }
}

test "good equipment has no offsets" {
  expect offsets(full_trial(List.filled(each(1..7), good), List.filled(each(1..7), good), 1)) == []
}

test "a lone pair shares its offset, whatever else is in the trial" {
  stops = full_trial([good, good], [good], 1) + [Stop { robot: "R9", dock: "D9", pose: long }]
  expect offsets(stops) == [(:together(["R9"], ["D9"]), long)]
}

test "an offset that every robot has at every dock is the group's" {
  stops = full_trial([long, long, long], [good, good], 1)
  expect offsets(stops) == [(:together(["R1", "R2", "R3"], ["D1", "D2"]), long)]
}

test "a robot that docks backwards is off by half a turn" {
  stops = [179_000, -179_000].map(turn => Stop { robot: "R2", dock: "D1", pose: Pose { turn } })
  expect offsets(full_trial([good], [good], 2) + stops)
    == [(:alone(:robot, "R2"), Pose { turn: 180_000 })]
}

test "offsets don't count as scatter" {
  var stops = full_trial([good, long], [good, wide], 2)
  for at, edit stop in stops {
    if stop.robot == "R2" {
      stop.pose.left += if at % 2 == 0 { 100 } else { -100 }
    }
  }

  subjects = Fit.of(groups.linked(stops)).subjects
  expect subjects[:alone(:robot, "R1")].estimate.scatter.variance() == vec3(0.0, 0.0, 0.0)
  expect subjects[:alone(:robot, "R2")].estimate.scatter.variance() == vec3(0.0, 20_000.0, 0.0)
}

type Twelfth = Int where 0 <= it < 12

fn total_turn(turns: [Int], baseline: Int) -> Int {
  turns.sum(turn => shortest_turn(turn - baseline).abs())
}

test "no other split makes the turns add up to less, going around the circle" (
  first: Twelfth,
  rest: List<Twelfth>,
  are_robots: Bool,
) {
  turns = ([first] + rest).map(twelfths => twelfths * 30_000)
  (turned, straight) = (turns.map(turn => Pose { turn }), [good, good])
  stops = if are_robots { full_trial(turned, straight, 1) } else { full_trial(straight, turned, 1) }
  chosen = offsets(stops).sum(((_, offset)) => offset.turn.abs())
  for shared in 0..360_000 by 30_000 { expect chosen <= total_turn(turns + [0], shared) }
}
