import ./findings { Report }
import ./made_up { full_trial, scattered }
import ./pose { Pose }
import ./wording

const tolerance = Tolerance { forward: 10_000, left: 10_000, turn: 1000 }

fn kept(poses: [Pose]) -> Int {
  without(poses.map(pose => Stop { robot: "R", dock: "D", pose }), tolerance).size
}

test "only a stop that's far from its own repeats is wild" {
  expect kept([0, 1000, 2_000_000].map(forward => Pose { forward })) == 2
  expect kept([180_000, 100, -100].map(turn => Pose { turn })) == 2
  expect kept([0, 0, 30_000].map(left => Pose { left })) == 3
  expect kept([-90_000, 0, 90_000].map(left => Pose { left })) == 3
  expect kept([0, 2_000_000].map(left => Pose { left })) == 2
  expect kept(List.filled(3, Pose { forward: 2_000_000 })) == 3
}

test "a pair always keeps a stop" {
  expect kept([Pose { forward: 90_000 }, Pose { left: 90_000 }, Pose { turn: 90_000 }]) == 3
}

test "an aborted approach is counted and circled, and doesn't hide a fault" {
  good = Pose {}
  stops = full_trial([good, Pose { forward: 14_000 }, good], [good, good], 8)
  aborted = Stop { robot: "R1", dock: "D1", pose: Pose { forward: -2_000_000 } }
  report = Report.of(scattered(stops, Pose { forward: 500 }, 1) + [aborted], tolerance)
  faults = report.findings.filter(finding => finding.is_at_fault())
  expect faults.map(finding => wording.subject(finding.subject)) == ["Robot R2"]
  expect (report.tally.passed, report.tally.failed, report.wild_count) == (32, 17, 1)
  expect report.findings[0].tally.failed == 1 and report.findings[0].enclosing.radius > 990_000
}
