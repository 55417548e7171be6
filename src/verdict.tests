import ./findings { Report }
import ./judged { blamed, tolerance }
import ./made_up { Shake, full_trial, scattered, stop_of, with_shaky }
import ./trial { Stop }
import ./wording

const noise = Pose { forward: 2000, left: 2000, turn: 200 }
const good = Pose {}

fn lone_pair(misses: [Int]) -> Offset {
  stops = misses.map(forward => Stop { robot: "R", dock: "D", pose: Pose { forward } })
  Report.of(stops, tolerance).findings[0].offset
}

test "each kind of offset" {
  expect lone_pair([50_000]) == :unknown
  expect lone_pair([11_000, 14_000]) == :unclear
  expect lone_pair([900, 901, 902]) == :slight
  expect lone_pair([5000, 5001, 5002]) == :steady
  expect lone_pair([9900, 9950, 9950, 10_001]) == :costly
}

test "the faults are found through the scatter, and nothing else is blamed" {
  robots = [good, Pose { forward: 10_000 }, good, Pose { turn: -1000 }]
  stops = full_trial(robots, [good, good, Pose { left: 10_000 }], 8)
  expect blamed(scattered(stops, noise, each(0..20))) == "Robot R2, Robot R4, Dock D3"
}

test "a robot and a dock are both blamed when neither correction is enough" {
  stops = full_trial([good, good, Pose { forward: 12_000 }], [good, good, Pose { left: 12_000 }], 2)
  expect blamed(stops.filter(stop => stop.robot != "R3" or stop.dock == "D3"))
    == "Robot R3, Dock D3"
}

// Three axes at three standard deviations should flag a bit under 1% of the 1,400 subjects.
test "scatter alone is seldom taken for an offset" {
  stops = full_trial([good, good, good], [good, good, good], each(1, 2, 8))
  var flagged = 0
  for seed in 0..200 {
    findings = Report.of(scattered(stops, noise, seed), tolerance).findings
    flagged += findings.count(finding => finding.offset.is_clear())
  }

  expect flagged <= 14
}

test "one stop that links two fleets doesn't get either blamed" {
  fleet = scattered(full_trial([good, good, good], [good, good, good], 30), noise, 1)
  other = fleet.map(stop => Stop { ..stop, robot: "{stop.robot}b", dock: "{stop.dock}b" })
  link = Stop { robot: "R1", dock: "D1b", pose: Pose { forward: 5000 } }
  findings = Report.of(fleet + other + [link], tolerance).findings
  expect not findings.any(finding => finding.offset.is_clear())
}

test "nobody is blamed when the other two would explain it as well" {
  robots = [good, Pose { forward: 12_000 }]
  expect blamed(full_trial(robots, [good, Pose { forward: -12_000 }], 4)) == ""
}

test "a robot that's only off at one dock is called uneven, and so is the dock" {
  var stops = scattered(full_trial(List.filled(4, good), List.filled(4, good), 8), noise, 1)
  for edit stop in stops {
    if stop.robot == "R2" and stop.dock == "D3" { stop.pose.forward += 15_000 }
  }

  findings = Report.of(stops, tolerance).findings
  expect not findings.any(finding => finding.offset.is_clear())
  expect findings
      .filter(it => it.spread != :ordinary)
      .map(it => (wording.subject(it.subject), it.spread))
    == [("Robot R2", :uneven), ("Dock D3", :uneven), ("4 robots + 4 docks (with R1)", :uneven)]
}

// Everyone is given the usual noise, but for this robot or dock, which is given much more.
fn blamed_with_scatter(stops: [Stop], shaky: Str, seed: Int) -> Text {
  own = Shake { deviations: Pose { forward: 9000 }, seed: seed + 1000 }
  blamed(with_shaky(stops, shaky, own, Shake { deviations: noise, seed }))
}

test "wide scatter is traced to the robot or the dock that has it" {
  stops = full_trial(List.filled(5, good), List.filled(5, good), 10)
  seed = each(0..10)
  expect blamed_with_scatter(stops, "R2", seed) == "Robot R2"
  expect blamed_with_scatter(stops, "D3", seed) == "Dock D3"
}

test "a dock isn't blamed for the shaky robot that used it most" {
  stops = full_trial(List.filled(3, good), List.filled(3, good), 40)
    .filter(stop => stop.dock != "D3" or stop.robot == "R2")
  expect blamed_with_scatter(stops, "R2", 1) == "Robot R2"
}

test "a lone pair's scatter is held against both together" {
  expect blamed_with_scatter(full_trial([good], [good], 40), "R1", 1) == "R1 + D1"
}

// Half of the stops at D1 fail, so any nudge back that R2 is given by chance gains a pass.
test "a robot that's harmlessly to one side isn't blamed for a dock that's too long" {
  docks = [Pose { forward: 10_000 }, good, good, good]
  stops = full_trial([good, Pose { left: 2000 }, good, good], docks, 10)
  deviations = Pose { forward: 1500, left: 1000, turn: 100 }
  expect blamed(scattered(stops, deviations, each(0..20))) == "Dock D1"
}

test "a harmless offset doesn't get a robot blamed for one that could as well be a dock's" {
  robots = [Pose { left: each(500, 2000) }, Pose { forward: 12_000 }]
  findings = Report.of(full_trial(robots, [good, Pose { forward: -12_000 }], 4), tolerance).findings
  expect findings.all(finding => finding.offset is :unclear)
}

test "a shaky robot is still blamed when most of its stops are at a dock of its own" {
  (robots, docks) = (List.filled(3, good), List.filled(4, good))
  at_home = [1, 2, 3].flat_map(own => List.filled(400, stop_of(robots, docks, own, own + 1)))
  expect blamed_with_scatter(full_trial(robots, [good], 20) + at_home, "R1", 1) == "Robot R1"
}

// R3's miss is two standard deviations from the others', which is nothing for one stop.
test "one lucky stop by a third robot doesn't get two good ones blamed for their dock" {
  stops = full_trial([good, good], [Pose { forward: 10_000 }], 100)
  lucky = Stop { robot: "R3", dock: "D1", pose: Pose { forward: 6000 } }
  expect blamed(scattered(stops, noise, 1) + [lucky]) == "3 robots + D1"
}

// That's what comes of leaving every heading at 0 in the list of docks.
test "of four docks that are turned four ways, the one that's right isn't blamed" {
  docks = [0, 90_000, 180_000, -90_000].map(turn => Pose { turn })
  stops = scattered(full_trial([good, good, good], docks, 5), noise, each(0..20))
  expect blamed(stops) == "Dock D2, Dock D3, Dock D4"
}

// R2 at D3 is turned twice, which brings it all the way around to a perfect stop.
test "a robot that docks backwards and a dock that's listed backwards are both found" {
  backwards = Pose { turn: 180_000 }
  robots = [good, backwards, good, Pose { turn: 1500 }]
  stops = scattered(full_trial(robots, [good, good, backwards, good], each(1, 5)), noise, 1)
  expect blamed(stops) == "Robot R2, Robot R4, Dock D3"
  expect Report.of(stops, tolerance).wild_count == 0
}

test "nobody is blamed when the other two could as well be the ones that are backwards" {
  members = [good, Pose { turn: 180_000 }]
  expect blamed(scattered(full_trial(members, members, 5), noise, each(0..20))) == ""
}

test "two robots of three that are turned far at one dock are both blamed" {
  turned = Pose { turn: each(90_000, 120_000, 180_000) }
  stops = scattered(full_trial([good, turned, turned], [good], 5), noise, each(0..20))
  expect blamed(stops) == "Robot R2, Robot R3"
}

// Five robots stop this often at each of 20 docks. R1 is 15 mm to one side or the other at a few.
fn missing_at(docks: Int, repeats: Int) -> List<Stop> {
  var stops = full_trial(List.filled(5, good), List.filled(20, good), repeats)
  for at, edit stop in stops[..docks * repeats] {
    stop.pose.left = if at / repeats % 2 == 0 { 15_000 } else { -15_000 }
  }

  scattered(stops, Pose { forward: 300, left: 300, turn: 30 }, 1)
}

test "without repeats, it takes misses at three partners to be at fault for scatter" {
  expect blamed(missing_at(2, 1)) == ""
  expect blamed(missing_at(3, 1)) == "Robot R1"
  expect blamed(missing_at(2, 1) + [Stop { robot: "R1", dock: "D3", pose: Pose { left: 700_000 } }])
    == ""
}

test "misses that its repeats agree on are an offset that changes, and not scatter" {
  twice_at = each(8, 20)
  stops = missing_at(10, 2).chunks(2).list()
  kept = List.filled_by(stops.size, at => copy stops[at][..if at % 20 < twice_at { 2 } else { 1 }])
  expect Report.of(kept.flat_map(it => it), tolerance).findings[0].spread == :uneven
}

// Each is a robot, a dock, how many stops they had together, and how many millimeters long.
fn pairings(all: [(Int, Int, Int, Int)]) -> List<Stop> {
  stops = all.flat_map(((robot, dock, count, mm)) => {
    List.filled(count, Stop {
      robot: "R{robot}",
      dock: "D{dock}",
      pose: Pose { forward: mm * 1000 },
    })
  })

  scattered(stops, Pose { forward: 500, left: 500, turn: 50 }, 1)
}

test "an offset that the other pairings bear out is still a fault, if a busy one adds to it" {
  peers =
    [2, 3, 4].flat_map(robot => pairings([(robot, 1, 30, 0), (robot, 2, 1, 0), (robot, 3, 1, 0)]))
  (busy, second, third) = each((12, 12, 12), (27, 12, 12), (12, -10, 12))
  expect blamed(peers + pairings([(1, 1, 30, busy), (1, 2, 1, second), (1, 3, 1, third)]))
    == "Robot R1"
}

test "a small miss that's the only link isn't taken for two faults that cancel" {
  rest = pairings([(1, 2, 4, 0), (3, 2, 4, 0), (1, 3, 4, 0), (3, 3, 4, 0), (2, 1, 4, 0)])
  link = pairings([(1, 1, each(1, 30), 15)])
  expect blamed(rest + link) == ""
  expect blamed(rest + link + pairings([(3, 1, 2, 15)])) == "Dock D1"
}
