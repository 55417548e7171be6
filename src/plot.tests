import ./findings { Report }

const tolerance = Tolerance { forward: 10_000, left: 5000, turn: 1000 }

fn lone_pair(poses: [Pose]) -> Finding {
  Report.of(poses.map(pose => Stop { robot: "R", dock: "D", pose }), tolerance).findings[0]
}

// At this scale a millimeter is two pixels.
fn drawn(poses: [Pose]) -> Text {
  parts = target(lone_pair(poses), tolerance, Scale { reach: 60_000.0 })
  parts.map(part => Text(part.text())).join("")
}

test "forward is up, left is left, and the box is the tolerance" {
  picture = drawn([Pose { forward: 4000, left: 3000 }, Pose { forward: -4000, left: -3000 }])
  expect picture.contains("class='stop pass' d='M-6 -8h0M6 8h0'")
  expect picture.contains("x='-10' y='-20' width='20' height='40' class='tolerance'")
  expect picture.contains("cx='0' cy='0' r='10' class='enclosing'")
  expect picture.contains("rings 20 mm")
}

test "the arrow points to the offset, and the ellipse lies along the stops" {
  picture = drawn([-1000, 0, 1000].map(step => Pose { forward: 20_000 + step, left: 5000 + step }))
  expect picture.contains("class='offset' d='M0 0L-10 -40M")
  expect picture.contains("transform='translate(-10 -40) rotate(-135)' rx='6.92' ry='0'")
}

test "a stop is marked by why it failed" {
  expect drawn([Pose { turn: 1001 }]).contains("stop turned")
  expect drawn([Pose { left: 5001, turn: each(0, 1001) }]).contains("stop displaced")
  expect not drawn([each(Pose { turn: 1001 }, Pose { left: 5001 })]).contains("stop pass")
}

test "a tick leans the way the robot was turned, and never comes back around" {
  expect svg.pair(tick(0, tolerance)) == "0 -10"
  expect svg.pair(tick(1000, tolerance)) == "-5 -8.66"
  expect svg.pair(tick(-12_000, tolerance)) == "10 0"
  expect svg.pair(tick(180_000, tolerance)) == "0 10"
}

test "a stop beyond the rim is a pointer on it, in its direction" {
  picture = drawn([Pose {}, Pose { forward: -700_000 }, Pose { forward: 400_000, left: 300_000 }])
  expect picture.contains(
    "class='pointer' d='M0 125L-4 115L4 115zM-75 -100L-65.8 -94.4L-72.2 -89.6z'"
  )
  expect picture.contains("class='stop pass' d='M0 0h0'") and not picture.contains("displaced")
}

test "a stop that's just on the rim is drawn as usual" {
  picture = drawn([Pose { left: 60_000 }])
  expect picture.contains("class='stop displaced' d='M-120 0m") and not picture.contains("pointer")
}

fn cut(x: F64, y: F64, size: F64) -> Text { Text(cut_at_rim(vec2(x, y), size, "c").text()) }

test "the enclosing circle is cut off at the rim" {
  expect cut(0.0, 20.0, 100.0) == "<circle cx='0' cy='20' r='100' class='c'/>\n"
  expect cut(0.0, 150.0, 90.0) == "<path class='c' d='M-72 96A90 90 0 0 1 72 96'/>\n"
  expect cut(0.0, 75.0, 75.0) == "<path class='c' d='M-72 96A75 75 0 1 1 72 96'/>\n"
  expect drawn([Pose {}, Pose { forward: -700_000 }])
    .contains("class='enclosing' d='M-119.56 10.29A700 700 0 0 1 119.56 10.29'")
}

test "nothing shows of a circle that goes around the target, or misses it" {
  expect cut(0.0, 0.0, 121.0) == "" and cut(10.0, 0.0, 130.0) == ""
  expect cut(700.0, 0.0, 0.0) == "" and cut(700.0, 0.0, 580.0) == ""
}

test "every stop in the fit lands on the target, and any other is shown too" (
  first: (i32, i32),
  rest: List<(i32, i32)>,
) {
  poses = ([first] + rest).map(((forward, left)) => Pose { forward, left })
  stops = poses.map(pose => Stop { robot: "R", dock: "D", pose })
  report = Report.of(stops, tolerance)
  scale = Scale.to_fit(report.findings[0], tolerance)
  expect report.left_out.evidence(stops)
    .all(stop => scale.place(stop.pose.forward, stop.pose.left).length() < F64(radius))

  shown = target(report.findings[0], tolerance, scale)
    .flat_map(part => part.text().lines().map(line => Text(line)))
    .filter(line => line.contains("class='stop ") or line.contains("class='pointer'"))
  expect shown.sum(line => line.count("M")) == stops.size
}
