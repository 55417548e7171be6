// Where a robot stopped as its dock sees it, and whether that's good enough.
//
// A stop is rounded to whole micrometers and millidegrees once, as it's rotated into the dock's
// frame. Everything that passes, fails or is counted after that is exact.
import vectors { vec2 }

pub const units_per_mm = 1000
pub const units_per_degree = 1000
pub const half_turn = 180_000
pub const full_turn = 360_000

// This has room for map coordinates, and a float of this size still resolves a micrometer.
pub type Coordinate = F64 where -1e10 <= it <= 1e10, "must be between -1e10 and 1e10"

// A place on the warehouse floor. Headings turn counterclockwise from the x axis.
pub data FloorPose { x_mm: Coordinate, y_mm: Coordinate, heading_deg: Coordinate }

// A departure from a perfect stop, in micrometers and counterclockwise millidegrees.
pub data Pose { forward: Int = 0, left: Int = 0, turn: Int = 0 }

// How far a stop may be from perfect, to either side, in the units of a Pose.
pub data Tolerance { forward: Int, left: Int, turn: Int }

// Returns the same direction as `turn`, by the shorter way around.
pub fn shortest_turn(turn: Int) -> Int {
  claim -half_turn < result <= half_turn
  claim (result - turn) % full_turn == 0

  within_circle = turn.floor_mod(full_turn)
  if within_circle > half_turn { within_circle - full_turn } else { within_circle }
}

pub fn nearest_unit(units: F64) -> Int {
  units.round().to_int() else panic("coordinates are far smaller than the largest Int")
}

pub fn in_dock_frame(stop: FloorPose, dock: FloorPose) -> Pose {
  angle = dock.heading_deg.floor_mod(360.0).to_radians()
  facing = vec2(angle.cos(), angle.sin())
  miss = vec2(stop.x_mm - dock.x_mm, stop.y_mm - dock.y_mm) * F64(units_per_mm)
  turn = (stop.heading_deg - dock.heading_deg) * F64(units_per_degree)
  Pose {
    forward: nearest_unit(facing.dot(miss)),
    left: nearest_unit(facing.cross(miss)),
    turn: shortest_turn(nearest_unit(turn)),
  }
}

pub fn Tolerance.allows_position(self, pose: Pose) -> Bool {
  pose.forward.abs() <= @forward and pose.left.abs() <= @left
}

pub fn Tolerance.allows(self, pose: Pose) -> Bool {
  claim result == is_inside(self, pose.forward, pose.left, pose.turn)

  @allows_position(pose) and shortest_turn(pose.turn).abs() <= @turn
}

// Keeps just the axes on which the pose is out of tolerance.
pub fn Tolerance.axes_outside(self, pose: Pose) -> Pose {
  turn = shortest_turn(pose.turn)
  Pose {
    forward: if pose.forward.abs() > @forward { pose.forward } else { 0 },
    left: if pose.left.abs() > @left { pose.left } else { 0 },
    turn: if turn.abs() > @turn { turn } else { 0 },
  }
}

// The rule for a pass, which the claims about counts refer to. The heading may be reached by
// turning either way.
pub spec fn is_inside(tolerance: Tolerance, forward: Int, left: Int, turn: Int) -> Bool {
  -tolerance.forward <= forward <= tolerance.forward
    and -tolerance.left <= left <= tolerance.left
    and (turn.floor_mod(360_000) <= tolerance.turn or (-turn).floor_mod(360_000) <= tolerance.turn)
}

// Returns the round step, such as 0.1 mm, that's fine enough to state a figure against this limit.
pub fn precision(limit: Int) -> Int { 10.pow(max(limit / 50, 1).ilog10()) }

pub fn round_for(limit: Int, units: F64) -> Int {
  nearest_unit(units / F64(precision(limit))) * precision(limit)
}

pub fn Tolerance.rounded(self, pose: Pose) -> Pose {
  Pose {
    forward: round_for(@forward, F64(pose.forward)),
    left: round_for(@left, F64(pose.left)),
    turn: round_for(@turn, F64(pose.turn)),
  }
}

pub fn Pose.minus(self, other: Pose) -> Pose {
  Pose { forward: @forward - other.forward, left: @left - other.left, turn: @turn - other.turn }
}

pub fn Pose.plus(self, other: Pose) -> Pose {
  Pose { forward: @forward + other.forward, left: @left + other.left, turn: @turn + other.turn }
}
