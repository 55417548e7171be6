// What the searches agree on: how far out is wild, and what it takes to tell.
import ../pose { Pose, Tolerance }
import ../readings { exceeds, from_pose, limits, median, sizes }
import ../two_way { Reading }

// It takes this many stops to tell what's usual for a pairing, a robot or a dock.
pub const enough_to_tell = 3

// How far out a stop has to be to be wild, given how far out the comparable ones are.
pub fn wild_limit(distances: [Reading], tolerance: Tolerance) -> Reading {
  (median(distances) * 10.0).max(least_wild_limit(tolerance))
}

pub fn least_wild_limit(tolerance: Tolerance) -> Reading { limits(tolerance) * 3.0 }

// A few scattered stops can line up by chance, along the dock or across it, and would pass for a
// steady offset if the odd one out were dropped. So both ways go by the wider scatter.
pub fn member_limit(usual: Reading, tolerance: Tolerance) -> Reading {
  position = max(usual.x, usual.y)
  wild_limit([Reading { ..usual, x: position, y: position }], tolerance)
}

// Whether it's far enough from its dock's pose to be wild.
pub fn is_far_out(pose: Pose, tolerance: Tolerance) -> Bool {
  exceeds(sizes(from_pose(pose)), least_wild_limit(tolerance))
}

// Returns how far each is from their median.
pub fn distances_among(repeats: [Pose]) -> List<Reading> {
  values = readings.of(repeats)
  center = median(values)
  values.map(value => (value - center).abs())
}
