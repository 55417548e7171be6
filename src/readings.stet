// Converts between poses, whose headings go around a circle, and readings that can be averaged.
import sorted
import vectors { Axis, vec3 }
import ./pose { Pose, Tolerance, full_turn, nearest_unit, shortest_turn }
import ./two_way { Reading }

// Cuts the circle of headings at its widest gap, or 179° and -179° would average to 0°.
pub fn of(poses: [Pose]) -> List<Reading> {
  cut = middle_of_widest_gap(poses.map(pose => pose.turn.floor_mod(full_turn)).sorted())
  poses.map(pose => {
    turn = pose.turn.floor_mod(full_turn)
    vec3(F64(pose.forward), F64(pose.left), F64(if turn > cut { turn - full_turn } else { turn }))
  })
}

// Adds whole turns to a heading, to bring it within half a turn of `near`.
pub fn nearest_heading(heading: F64, near: F64) -> F64 {
  heading + ((near - heading) / F64(full_turn)).round() * F64(full_turn)
}

pub fn turn_size(turn: F64) -> F64 { nearest_heading(turn, 0.0).abs() }

// The size of a difference on each axis, turning by the shorter way around.
pub fn sizes(difference: Reading) -> Reading {
  vec3(difference.x.abs(), difference.y.abs(), turn_size(difference.z))
}

pub fn from_pose(pose: Pose) -> Reading { vec3(F64(pose.forward), F64(pose.left), F64(pose.turn)) }

pub fn to_pose(reading: Reading) -> Pose {
  Pose {
    forward: nearest_unit(reading.x),
    left: nearest_unit(reading.y),
    turn: shortest_turn(nearest_unit(reading.z)),
  }
}

// Whether it's over the limit on any axis.
pub fn exceeds(value: Reading, limit: Reading) -> Bool {
  value.x > limit.x or value.y > limit.y or value.z > limit.z
}

pub fn any_axis(holds: fn(Axis) -> Bool) -> Bool { holds(0) or holds(1) or holds(2) }

pub fn each_axis(figure: fn(Axis) -> F64) -> Reading { vec3(figure(0), figure(1), figure(2)) }

pub fn limits(tolerance: Tolerance) -> Reading {
  vec3(F64(tolerance.forward), F64(tolerance.left), F64(tolerance.turn))
}

pub fn median(values: [Reading]) -> Reading {
  by_axis(values, (_, parts) => {
    (low, high) = middle_two(parts)
    (low + high) / 2.0
  })
}

// Of two middle values, this takes the lower.
pub fn low_median(values: [Reading]) -> Reading {
  by_axis(values, (_, parts) => middle_two(parts).0)
}

// Averages the values that are within `limit` of the middle one. Of two middle values, it starts
// from the one nearer zero, since their mean could be half a stray.
pub fn trimmed_mean(values: [Reading], limit: Reading) -> Reading {
  by_axis(values, (axis, parts) => {
    (low, high) = middle_two(parts)
    middle = if high.abs() < low.abs() { high } else { low }
    near = parts.filter(part => (part - middle).abs() <= limit.component(axis))
    near.sum() / F64(near.size)
  })
}

fn by_axis(values: [Reading], summarize: fn(Axis, [F64]) -> F64) -> Reading {
  each_axis(axis => summarize(axis, values.map(it => it.component(axis))))
}

// They're the same value if the count is odd.
fn middle_two(values: [F64]) -> (F64, F64) {
  var parts = copy values
  half = parts.size / 2
  sorted.select_nth(edit parts, half, (a, b) => a < b)
  (parts[..parts.size - half].max() else panic("there's at least one value"), parts[half])
}

fn middle_of_widest_gap(ordered: [Int]) -> Int {
  var previous = ordered[ordered.size - 1] - full_turn, widest = 0, middle = 0
  for turn in ordered {
    if turn - previous > widest { (widest, middle) = (turn - previous, (turn + previous) / 2) }
    previous = turn
  }

  middle.floor_mod(full_turn)
}
