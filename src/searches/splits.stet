// Finds the wild stops of a pairing that's split between passes and stops that are far from them.
// The passes are believed, since aborts can be the majority, and can all land in one place.
import ../groups { Group }
import ../pairing { Pairing, poses_by_pairing, stop_in }
import ../pose { Pose, Tolerance }
import ../readings { exceeds, from_pose, median, sizes }
import ../trial { Side, Stop }
import ../two_way { Reading }
import ./consensus { Medians }
import ./wildness { distances_among, enough_to_tell, least_wild_limit, member_limit, wild_limit }

// Where a pairing's stops gather, and how closely.
type Cluster {
  pairing: Pairing<Text>,
  poses: List<Pose>,
  can_split: Bool,
  center: Reading,      // the median of its passes if it can split, or else of all its stops
  near: List<Reading>,  // the distances from there that are too small to be wild, least first
}

// A pairing's far stops, which are over `limit` from `passes`, the median of those that passed.
type Split { pairing: Pairing<Text>, far: List<Pose>, passes: Reading, limit: Reading }

// The visits are already wild, and have no say.
pub fn find(stops: [Stop], visits: Set<Stop>, tolerance: Tolerance) -> Set<Stop> {
  // Only a stop that's over two tolerances out can be three from a pass.
  least = readings.limits(tolerance) * 2.0
  if not stops.any(stop => exceeds(sizes(from_pose(stop.pose)), least)) { return Set() }

  clusters =
    poses_by_pairing(stops, visits).map((pairing, poses) => Cluster.of(pairing, poses, tolerance))
  (of_robot, of_dock) =
    (limits_by(:robot, clusters, tolerance), limits_by(:dock, clusters, tolerance))
  var splits = List<Split>(), whole = List<Stop>()
  for cluster in clusters {
    Pairing { robot, dock } = cluster.pairing
    if cluster.split(of_robot[robot].max(of_dock[dock]), tolerance) is some(split) {
      splits.push(split)
    } else {
      for pose in cluster.poses { whole.push(stop_in(cluster.pairing, pose)) }
    }
  }

  if splits.is_empty() { return Set() }
  borne_out = groups.linked(whole).flat_map(group => borne_out_by(group, splits, tolerance))
  Set.of(splits.flat_map(split => split.stops())).difference(Set.of(borne_out))
}

fn Cluster.of(pairing: Pairing<Text>, poses: [Pose], tolerance: Tolerance) -> Cluster {
  passes = poses.filter(pose => tolerance.allows(pose))
  can_split = poses.size >= enough_to_tell and 4 * passes.size >= poses.size
  center = median(readings.of(if can_split { passes } else { poses }))
  least = least_wild_limit(tolerance)
  near = poses
    .map(pose => distance(pose, center))
    .filter(it => not exceeds(it, least))
    .sorted_by(it => (it.over(least).length(), it.x, it.y))
  Cluster { pairing, poses, can_split, center, near }
}

fn distance(pose: Pose, center: Reading) -> Reading { sizes(from_pose(pose) - center) }

// A shaky robot's or dock's stops are far from its passes too, which is no accident. A pairing's
// nearest stop may be its center, and so says nothing of what's usual.
fn limits_by(side: Side, clusters: [Cluster], tolerance: Tolerance) -> Map<Text, Reading> {
  var distances = Map<Text, List<Reading>>()
  for cluster in clusters {
    edit own = distances.get_or_insert(cluster.pairing.member(side), [])
    if not cluster.near.is_empty() { own.extend(cluster.near[1..]) }
  }

  Map.of_pairs(distances.map((name, own) => {
    (name, member_limit(if own.is_empty() { Reading.zero() } else { median(own) }, tolerance))
  }))
}

// If the far stops are so close together that the passes would be the wild ones, they're far too.
fn Cluster.split(self, members_limit: Reading, tolerance: Tolerance) -> Split? {
  if not @can_split { return none }
  among_all = wild_limit(distances_among(@poses), tolerance)
  limit = members_limit.max(wild_limit(@near, tolerance)).min(among_all)
  far = @poses.filter(pose => exceeds(distance(pose, @center), limit))
  if far.is_empty() { none } else { Split { pairing: @pairing, far, passes: @center, limit } }
}

fn Split.stops(self) -> List<Stop> { @far.map(pose => stop_in(@pairing, pose)) }

// Returns the far stops that are where a group of pairings with no split puts their robot at their
// dock. It has to have both.
fn borne_out_by(group: Group, splits: [Split], tolerance: Tolerance) -> List<Stop> {
  (robots, docks) = (groups.positions(group.robots), groups.positions(group.docks))
  within = splits.filter(split => robots.has(split.pairing.robot) and docks.has(split.pairing.dock))
  if within.is_empty() { return [] }

  consensus = Medians.of(group, tolerance).consensus
  within
    .filter(split => {
      positions = Pairing { robot: robots[split.pairing.robot], dock: docks[split.pairing.dock] }
      split.is_mostly_at(consensus.expected(positions))
    })
    .flat_map(split => split.stops())
}

// Whether most of the far stops aren't far from this place, and are nearer to it than the passes.
fn Split.is_mostly_at(self, place: Reading) -> Bool {
  of_passes = sizes(@passes - place).over(@limit).length()
  there = @far.count(pose => {
    apart = distance(pose, place)
    not exceeds(apart, @limit) and apart.over(@limit).length() < of_passes
  })

  2 * there > @far.size
}
