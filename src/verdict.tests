// Tests when an offset is clear, and whose fault it is.
import ./findings { Report }
import ./judged { blamed, tolerance }
import ./made_up { full_trial, scattered }
import ./trial { Stop }

const noise = Pose { forward: 2000, left: 2000, turn: 200 }
const good = Pose {}

fn lone_pair(misses: [Int]) -> Offset {
  stops = misses.map(forward => Stop { robot: "R", dock: "D", pose: Pose { forward } })
  Report.of(stops, tolerance).findings[0].offset
}

test "each kind of offset" {
  expect lone_pair([50_000]) == :unknown
  expect lone_pair([11_000, 14_000]) == :unclear
  expect lone_pair([900, 901, 902]) == :slight
  expect lone_pair([5000, 5001, 5002]) == :steady
  expect lone_pair([9900, 9950, 9950, 10_001]) == :costly
}

test "the faults are found through the scatter, and nothing else is blamed" {
  robots = [good, Pose { forward: 10_000 }, good, Pose { turn: -1000 }]
  stops = full_trial(robots, [good, good, Pose { left: 10_000 }], 8)
  expect blamed(scattered(stops, noise, each(0..20))) == "Robot R2, Robot R4, Dock D3"
}

test "a robot and a dock are both blamed when neither correction is enough" {
  stops = full_trial([good, good, Pose { forward: 12_000 }], [good, good, Pose { left: 12_000 }], 2)
  expect blamed(stops.filter(stop => stop.robot != "R3" or stop.dock == "D3"))
    == "Robot R3, Dock D3"
}

// Three axes at three standard deviations should flag a bit under 1% of the 1,400 subjects.
test "scatter alone is seldom taken for an offset" {
  stops = full_trial([good, good, good], [good, good, good], each(1, 2, 8))
  var flagged = 0
  for seed in 0..200 {
    findings = Report.of(scattered(stops, noise, seed), tolerance).findings
    flagged += findings.count(finding => finding.offset.is_clear())
  }

  expect flagged <= 14
}

test "one stop that links two fleets doesn't get either blamed" {
  fleet = scattered(full_trial([good, good, good], [good, good, good], 30), noise, 1)
  other = fleet.map(stop => Stop { ..stop, robot: "{stop.robot}b", dock: "{stop.dock}b" })
  link = Stop { robot: "R1", dock: "D1b", pose: Pose { forward: 5000 } }
  findings = Report.of(fleet + other + [link], tolerance).findings
  expect not findings.any(finding => finding.offset.is_clear())
}

test "nobody is blamed when the other two would explain it as well" {
  robots = [good, Pose { forward: 12_000 }]
  expect blamed(full_trial(robots, [good, Pose { forward: -12_000 }], 4)) == ""
}

// Half of the stops at D1 fail, so any nudge back that R2 is given by chance gains a pass.
test "a robot that's harmlessly to one side isn't blamed for a dock that's too long" {
  docks = [Pose { forward: 10_000 }, good, good, good]
  stops = full_trial([good, Pose { left: 2000 }, good, good], docks, 10)
  deviations = Pose { forward: 1500, left: 1000, turn: 100 }
  expect blamed(scattered(stops, deviations, each(0..20))) == "Dock D1"
}

test "a harmless offset doesn't get a robot blamed for one that could as well be a dock's" {
  robots = [Pose { left: each(500, 2000) }, Pose { forward: 12_000 }]
  findings = Report.of(full_trial(robots, [good, Pose { forward: -12_000 }], 4), tolerance).findings
  expect findings.all(finding => finding.offset is :unclear)
}

// R3's miss is two standard deviations from the others', which is nothing for one stop.
test "one lucky stop by a third robot doesn't get two good ones blamed for their dock" {
  stops = full_trial([good, good], [Pose { forward: 10_000 }], 100)
  lucky = Stop { robot: "R3", dock: "D1", pose: Pose { forward: 6000 } }
  expect blamed(scattered(stops, noise, 1) + [lucky]) == "3 robots + D1"
}

// That's what comes of leaving every heading at 0 in the list of docks.
test "of four docks that are turned four ways, the one that's right isn't blamed" {
  docks = [0, 90_000, 180_000, -90_000].map(turn => Pose { turn })
  stops = scattered(full_trial([good, good, good], docks, 5), noise, each(0..20))
  expect blamed(stops) == "Dock D2, Dock D3, Dock D4"
}

// R2 at D3 is turned twice, which brings it all the way around to a perfect stop.
test "a robot that docks backwards and a dock that's listed backwards are both found" {
  backwards = Pose { turn: 180_000 }
  robots = [good, backwards, good, Pose { turn: 1500 }]
  stops = scattered(full_trial(robots, [good, good, backwards, good], each(1, 5)), noise, 1)
  expect blamed(stops) == "Robot R2, Robot R4, Dock D3"
  expect Report.of(stops, tolerance).wild_count == 0
}

test "nobody is blamed when the other two could as well be the ones that are backwards" {
  members = [good, Pose { turn: 180_000 }]
  expect blamed(scattered(full_trial(members, members, 5), noise, each(0..20))) == ""
}

test "two robots of three that are turned far at one dock are both blamed" {
  turned = Pose { turn: each(90_000, 120_000, 180_000) }
  stops = scattered(full_trial([good, turned, turned], [good], 5), noise, each(0..20))
  expect blamed(stops) == "Robot R2, Robot R3"
}

// Each is a robot, a dock, how many stops they had together, and how many millimeters long.
fn pairings(all: [(Int, Int, Int, Int)]) -> List<Stop> {
  stops = all.flat_map(((robot, dock, count, mm)) => {
    List.filled(count, Stop {
      robot: "R{robot}",
      dock: "D{dock}",
      pose: Pose { forward: mm * 1000 },
    })
  })

  scattered(stops, Pose { forward: 500, left: 500, turn: 50 }, 1)
}

test "an offset that the other pairings bear out is still a fault, if a busy one adds to it" {
  peers =
    [2, 3, 4].flat_map(robot => pairings([(robot, 1, 30, 0), (robot, 2, 1, 0), (robot, 3, 1, 0)]))
  (busy, second, third) = each((12, 12, 12), (27, 12, 12), (12, -10, 12))
  expect blamed(peers + pairings([(1, 1, 30, busy), (1, 2, 1, second), (1, 3, 1, third)]))
    == "Robot R1"
}

test "a small miss that's the only link isn't taken for two faults that cancel" {
  rest = pairings([(1, 2, 4, 0), (3, 2, 4, 0), (1, 3, 4, 0), (3, 3, 4, 0), (2, 1, 4, 0)])
  link = pairings([(1, 1, each(1, 30), 15)])
  expect blamed(rest + link) == ""
  expect blamed(rest + link + pairings([(3, 1, 2, 15)])) == "Dock D1"
}
