// Finds the wild stops of a pairing that's split between passes and stops that are far from them.
// The passes are believed, since aborts can be the majority, and can all land in one place.
import ./consensus { Consensus, Poll, Vote }
import ./groups { Group }
import ./pose { Pose, Tolerance }
import ./readings { exceeds, from_pose, median, sizes }
import ./strays { enough_to_tell }
import ./trial { Side, Stop }
import ./two_way { Reading }
import ./wild
import ./winding

// One robot's stops at one dock.
type Repeats {
  stops: List<Stop>,
  can_split: Bool,
  center: Reading,      // the median of its passes if it can split, or else of all its stops
  near: List<Reading>,  // the distances from there that are too small to be wild, least first
}

// A pairing's far stops, which are over `limit` from `passes`, the median of those that passed.
type Split { far: List<Stop>, passes: Reading, limit: Reading }

// The visits are already wild, and have no say.
pub fn find(stops: [Stop], visits: Set<Stop>, tolerance: Tolerance) -> Set<Stop> {
  // Only a stop that's over two tolerances out can be three from a pass.
  least = readings.limits(tolerance) * 2.0
  if not stops.any(stop => exceeds(sizes(from_pose(stop.pose)), least)) { return Set() }

  pairings = by_pairing(stops, visits).map((_, own) => Repeats.of(own, tolerance))
  (of_robot, of_dock) =
    (limits_by(:robot, pairings, tolerance), limits_by(:dock, pairings, tolerance))
  var splits = List<Split>(), whole = List<Stop>()
  for repeats in pairings {
    Stop { robot, dock, .. } = repeats.stops[0]
    if repeats.split(of_robot[robot].max(of_dock[dock]), tolerance) is some(split) {
      splits.push(split)
    } else {
      whole.extend(repeats.stops)
    }
  }

  if splits.is_empty() { return Set() }
  borne_out = groups.linked(whole).flat_map(group => borne_out_by(group, splits, tolerance))
  Set.of(splits.flat_map(split => split.far)).difference(Set.of(borne_out))
}

fn by_pairing(stops: [Stop], visits: Set<Stop>) -> Map<(Text, Text), List<Stop>> {
  var found = Map<(Text, Text), List<Stop>>()
  for stop in stops {
    if not visits.has(stop) { found.get_or_insert((stop.robot, stop.dock), []).push(stop) }
  }

  found
}

fn Repeats.of(stops: [Stop], tolerance: Tolerance) -> Repeats {
  poses = stops.map(stop => stop.pose)
  passes = poses.filter(pose => tolerance.allows(pose))
  can_split = poses.size >= enough_to_tell and 4 * passes.size >= poses.size
  center = median(readings.of(if can_split { passes } else { poses }))
  least = readings.least_wild_limit(tolerance)
  near = poses
    .map(pose => distance(pose, center))
    .filter(it => not exceeds(it, least))
    .sorted_by(it => (it.over(least).length(), it.x, it.y))
  Repeats { stops, can_split, center, near }
}

fn distance(pose: Pose, center: Reading) -> Reading { sizes(from_pose(pose) - center) }

// A shaky robot's or dock's stops are far from its passes too, which is no accident. A pairing's
// nearest stop may be its center, and so says nothing of what's usual.
fn limits_by(side: Side, pairings: [Repeats], tolerance: Tolerance) -> Map<Text, Reading> {
  var distances = Map<Text, List<Reading>>()
  for repeats in pairings {
    edit own = distances.get_or_insert(repeats.stops[0].name(side), [])
    if not repeats.near.is_empty() { own.extend(repeats.near[1..]) }
  }

  Map.of_pairs(distances.map((name, own) => {
    (
      name,
      strays.member_limit(if own.is_empty() { Reading.zero() } else { median(own) }, tolerance),
    )
  }))
}

// If the far stops are so close together that the passes would be the wild ones, they're far too.
fn Repeats.split(self, members_limit: Reading, tolerance: Tolerance) -> Split? {
  if not @can_split { return none }
  among_all = readings.wild_limit(wild.distances_among(@stops.map(stop => stop.pose)), tolerance)
  limit = members_limit.max(readings.wild_limit(@near, tolerance)).min(among_all)
  far = @stops.filter(stop => exceeds(distance(stop.pose, @center), limit))
  if far.is_empty() { none } else { Split { far, passes: @center, limit } }
}

// Returns the far stops that are where a group of pairings with no split puts their robot at their
// dock. It has to have both.
fn borne_out_by(group: Group, splits: [Split], tolerance: Tolerance) -> List<Stop> {
  (robots, docks) = (groups.positions(group.robots), groups.positions(group.docks))
  within = splits.filter(split => robots.has(split.far[0].robot) and docks.has(split.far[0].dock))
  if within.is_empty() { return [] }

  votes = winding.votes_of(group)
  repeats = strays.positions_by_pairing(votes).map(own => own.map(at => votes[at]))
  consensus = Consensus.of(Poll.of_medians(group, repeats), tolerance)
  within
    .filter(split => {
      split.is_mostly_at(consensus.expected(robots[split.far[0].robot], docks[split.far[0].dock]))
    })
    .flat_map(split => split.far)
}

// Whether most of the far stops aren't far from this place, and are nearer to it than the passes.
fn Split.is_mostly_at(self, place: Reading) -> Bool {
  of_passes = sizes(@passes - place).over(@limit).length()
  there = @far.count(stop => {
    apart = distance(stop.pose, place)
    not exceeds(apart, @limit) and apart.over(@limit).length() < of_passes
  })

  2 * there > @far.size
}
