// Tests what a report makes of a stop that's left out of the fit.
import ./judged { at_fault, blamed, tolerance }
import ./made_up { full_trial, scattered }

const good = Pose {}

test "an aborted approach is counted and circled, and doesn't hide a fault" {
  stops = full_trial([good, Pose { forward: 14_000 }, good], [good, good], 8)
  aborted = Stop { robot: "R1", dock: "D1", pose: Pose { forward: -2_000_000 } }
  measured = scattered(stops, Pose { forward: 500 }, 1) + [aborted]
  report = Report.of(measured, tolerance)
  expect blamed(measured) == "Robot R2"
  expect (report.tally.passed, report.tally.failed, report.wild_count) == (32, 17, 1)
  expect report.findings[0].tally.failed == 1 and report.findings[0].enclosing.radius > 990_000
}

test "an aborted approach isn't the failure that gets a robot's harmless scatter blamed" {
  var stops = full_trial(List.filled(3, Pose {}), List.filled(2, Pose {}), 8)
  for at, edit stop in stops {
    stop.pose.forward = (at % 4 * 2 - 3) * (if stop.robot == "R1" { 2000 } else { 200 })
  }

  aborted = Stop { robot: "R1", dock: "D1", pose: Pose { forward: -700_000 } }
  report = Report.of(stops + [aborted], tolerance)
  expect (report.tally.failed, report.wild_count) == (1, 1)
  expect at_fault(report) == []
}

// R9 and D9 are off, and were only tested together, but for one aborted stop elsewhere.
test "a wild stop doesn't get either of a lone pair blamed, or corrected alone" {
  (robot, dock) = each(("R9", "D1"), ("R1", "D9"))
  pair = List.filled(each(3, 8), Stop { robot: "R9", dock: "D9", pose: Pose { forward: 12_000 } })
  stops = scattered(full_trial([good, good], [good, good], 2) + pair, Pose { left: 500 }, 1)
  report = Report.of(stops + [Stop { robot, dock, pose: Pose { forward: -700_000 } }], tolerance)
  both: Subject = :together(["R9"], ["D9"])
  expect report.wild_count == 1
  expect at_fault(report) == [both]
  expect report.ranking.map(it => it.subject) == [both]
  for own_plot in [Subject.alone(:robot, "R9"), :alone(:dock, "D9")] {
    expect report.findings.any(it => it.subject == own_plot and it.correction.offset == good)
  }
}
