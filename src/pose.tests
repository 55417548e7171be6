const tolerance = Tolerance { forward: 10_000, left: 5000, turn: 1000 }

fn at(x_mm: Coordinate, y_mm: Coordinate, heading_deg: Coordinate) -> FloorPose {
  FloorPose { x_mm, y_mm, heading_deg }
}

test "a stop is seen from its dock, whichever way that faces" {
  expected = Pose { forward: 3000, left: 4000, turn: 500 }
  expect in_dock_frame(at(103.0, 204.0, 0.5), at(100.0, 200.0, 0.0)) == expected
  expect in_dock_frame(at(96.0, 203.0, 90.5), at(100.0, 200.0, 90.0)) == expected
  expect in_dock_frame(at(97.0, 196.0, -179.5), at(100.0, 200.0, 180.0)) == expected
  expect in_dock_frame(at(104.0, 197.0, 270.5), at(100.0, 200.0, -90.0)) == expected
}

test "any dock's frame gives back the miss that was made" (
  forward: i16,
  left: i16,
  turn: i16,
  x: i32,
  facing: i16,
) {
  (sin, cos) = (F64(facing).to_radians().sin(), F64(facing).to_radians().cos())
  stop = at(
    F64(x) + (F64(forward) * cos - F64(left) * sin) / 1000.0,
    (F64(forward) * sin + F64(left) * cos) / 1000.0,
    F64(facing) + F64(turn) / 1000.0,
  )
  expect in_dock_frame(stop, at(F64(x), 0.0, F64(facing))) == Pose { forward, left, turn }
}

test "headings on either side of zero are close" {
  expect in_dock_frame(at(0.0, 0.0, 359.8), at(0.0, 0.0, 0.1)).turn == -300
  expect in_dock_frame(at(0.0, 0.0, 0.1), at(0.0, 0.0, 719.8)).turn == 300
}

test "the edge of the tolerance passes, though floats can't hold its decimals" {
  expect tolerance.allows(in_dock_frame(at(0.0, 0.0, 128.3), at(0.0, 0.0, 127.3)))
  expect tolerance.allows(in_dock_frame(at(1029.4, 10.3, 91.0), at(1024.4, 0.3, 90.0)))
}

test "one axis out is enough to fail" {
  sign = each(-1, 1)
  expect tolerance.allows(Pose { forward: sign * 10_000, left: sign * 5000, turn: sign * 1000 })
  expect not tolerance.allows(Pose { forward: sign * 10_001 })
  expect not tolerance.allows(Pose { left: sign * 5001 })
  expect not tolerance.allows(Pose { turn: sign * 1001 })
  expect not tolerance.allows(Pose { turn: sign * half_turn })
}

test "figures are rounded more finely for a tighter tolerance" {
  pose = Pose { forward: 9462, left: -9462, turn: 846 }
  expect tolerance.rounded(pose) == Pose { forward: 9500, left: -9500, turn: 850 }
  expect Tolerance { forward: 500, left: 1, turn: 5000 }.rounded(pose)
    == Pose { forward: 9460, left: -9462, turn: 800 }
}
