const tolerance = Tolerance { forward: 10, left: 10, turn: 10 }

fn counts(poses: [Pose], offset: Pose) -> (Int, Int) {
  stops = poses.map(pose => Stop { robot: "R", dock: "D", pose })
  correction = Correction.of(Suspect { subject: :alone(:robot, "R"), stops }, offset, tolerance)
  (correction.brought_in, correction.pushed_out)
}

test "only stops that cross the edge are counted" {
  poses = [-6, -5, 10, 11, 15, 16].map(forward => Pose { forward })
  expect counts(poses, Pose { forward: 5 }) == (2, 1)
  expect counts(poses, Pose {}) == (0, 0)
}

test "a stop isn't brought inside while its heading is still out" {
  expect counts([Pose { left: 15, turn: 15 }], Pose { left: 15 }) == (0, 0)
  expect counts([Pose { left: 15, turn: 15 }], Pose { left: 15, turn: 15 }) == (1, 0)
}

test "a heading is corrected around the circle" {
  expect counts([Pose { turn: -179_995 }], Pose { turn: 180_000 }) == (1, 0)
}

test "the rank goes by stops brought inside, then by less harm, then by order" {
  listed = [("a", 2, 1), ("b", 2, 0), ("c", 3, 9), ("d", 2, 0)].map(
    ((name, brought_in, pushed_out)) => {
      Correction { subject: :alone(:dock, name), offset: Pose {}, brought_in, pushed_out }
    }
  )
  expect ranked(listed) == [listed[2], listed[1], listed[3], listed[0]]
}
