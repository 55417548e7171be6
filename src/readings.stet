// Converts between poses, whose headings go around a circle, and readings that can be averaged.
import arrays
import sorted
import vectors { vec3 }
import ./pose { Pose, Tolerance, full_turn, nearest_unit, shortest_turn }
import ./two_way { Reading }

// Cuts the circle of headings at its widest gap, or 179° and -179° would average to 0°.
pub fn of(poses: [Pose]) -> List<Reading> {
  cut = middle_of_widest_gap(poses.map(pose => pose.turn.floor_mod(full_turn)).sorted())
  poses.map(pose => {
    turn = pose.turn.floor_mod(full_turn)
    vec3(F64(pose.forward), F64(pose.left), F64(if turn > cut { turn - full_turn } else { turn }))
  })
}

pub fn to_pose(reading: Reading) -> Pose {
  Pose {
    forward: nearest_unit(reading.x),
    left: nearest_unit(reading.y),
    turn: shortest_turn(nearest_unit(reading.z)),
  }
}

// Whether it's over the limit on any axis.
pub fn exceeds(value: Reading, limit: Reading) -> Bool {
  value.x > limit.x or value.y > limit.y or value.z > limit.z
}

pub fn sizes(pose: Pose) -> Reading {
  vec3(F64(pose.forward), F64(pose.left), F64(pose.turn)).abs()
}

pub fn limits(tolerance: Tolerance) -> Reading {
  vec3(F64(tolerance.forward), F64(tolerance.left), F64(tolerance.turn))
}

// How far out a stop has to be to be wild, given how far out the comparable ones are.
pub fn wild_limit(distances: [Reading], tolerance: Tolerance) -> Reading {
  (median(distances) * 10.0).max(limits(tolerance) * 3.0)
}

pub fn median(values: [Reading]) -> Reading { middle(values, (low, high) => (low + high) / 2.0) }

// Of two middle values, this takes the one nearer zero. Their mean would be half a stray.
pub fn modest_median(values: [Reading]) -> Reading {
  middle(values, (low, high) => if high.abs() < low.abs() { high } else { low })
}

// Passes each axis's two middle values to `choose`. They're the same one if the count is odd.
fn middle(values: [Reading], choose: fn(F64, F64) -> F64) -> Reading {
  [x, y, z] = arrays.map([0, 1, 2], axis => {
    var parts = values.map(value => value.component(axis))
    half = parts.size / 2
    sorted.select_nth(edit parts, half, (a, b) => a < b)
    low = parts[..parts.size - half].max() else panic("there's at least one value")
    choose(low, parts[half])
  })

  vec3(x, y, z)
}

fn middle_of_widest_gap(ordered: [Int]) -> Int {
  var previous = ordered[ordered.size - 1] - full_turn, widest = 0, middle = 0
  for turn in ordered {
    if turn - previous > widest { (widest, middle) = (turn - previous, (turn + previous) / 2) }
    previous = turn
  }

  middle.floor_mod(full_turn)
}
