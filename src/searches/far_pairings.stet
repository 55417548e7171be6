// Finds the pairings of a robot and a dock that are far from where the rest of their group puts
// them. Their stops bear each other out, so they aren't wild, but they'd wreck the fit as much.
import ../groups { Group }
import ../pairing { Pairing, pairing_of }
import ../poll { Poll, Vote }
import ../pose { Tolerance }
import ../readings { exceeds, median, sizes }
import ../trial { Stop }
import ../two_way { Reading }
import ./consensus { Consensus, Medians }
import ./wildness { is_far_out, member_limit, wild_limit }

// Returns all their stops. The strays have no say, if they're plainly astray.
pub fn find(stops: [Stop], strays: Set<Stop>, tolerance: Tolerance) -> Set<Stop> {
  astray = plainly_astray(strays, stops, tolerance)
  believed = stops.filter(stop => not astray.has(stop))
  far = Set.of(groups.linked(believed).flat_map(group => in_group(group, tolerance)))
  if far.is_empty() { return Set() }
  Set.of(stops.filter(stop => far.has(pairing_of(stop))))
}

// A stop that's near its dock's pose, or the trial's usual stop, may only seem a stray because a
// bad pairing's repeats outvoted it.
fn plainly_astray(strays: Set<Stop>, stops: [Stop], tolerance: Tolerance) -> Set<Stop> {
  if strays.is_empty() { return Set() }
  usual = readings.to_pose(median(readings.of(stops.map(stop => stop.pose))))
  strays.filter(
    stop => is_far_out(stop.pose, tolerance) and is_far_out(stop.pose.minus(usual), tolerance)
  )
}

// Leaves every robot and dock another pairing. A pairing has one vote, however many stops it has.
fn in_group(group: Group, tolerance: Tolerance) -> List<Pairing<Text>> {
  if not has_choice(group) { return [] }

  Medians { repeats, poll, consensus } = Medians.of(group, tolerance)

  // A shaky robot's or dock's pairings are far out by chance, so these are its stops' distances.
  distances = Poll {
    ..poll,
    votes: List.filled_by(repeats.size, at => Vote {
      ..poll.votes[at],
      reading: usual_distance(repeats[at], poll.votes[at], consensus),
    }),
  }

  of_group = wild_limit(distances.votes.map(it => it.reading), tolerance)
  of_robot = distances.by_member(:robot, it => it.reading).map(own => limit_for(own, tolerance))
  of_dock = distances.by_member(:dock, it => it.reading).map(own => limit_for(own, tolerance))

  var found = List<Size>()
  for at, vote in poll.votes {
    limit = of_group.max(of_robot[vote.pairing.robot]).max(of_dock[vote.pairing.dock])
    if exceeds(consensus.distance(vote), limit)
        and not is_one_stray(repeats[at], vote, consensus, limit) {
      found.push(at)
    }
  }

  worst_first = found.sorted_by(at => -consensus.distance(poll.votes[at]).over(of_group).length())
  poll.leaving_everyone_a_vote(worst_first)
    .map(at => poll.votes[at].pairing)
    .map(it => Pairing { robot: group.robots[it.robot], dock: group.docks[it.dock] })
}

// Only a repeated pairing can be off, and only if its robot and its dock each have another.
fn has_choice(group: Group) -> Bool {
  if group.robots.size == 1 or group.docks.size == 1 { return false }
  var seen = Set<Pairing<Str>>()
  for stop in group.stops {
    if not seen.add(Pairing { robot: stop.robot, dock: stop.dock }) { return true }
  }

  false
}

// The consensus has one distance for all the stops of an only link, which would hide their scatter.
fn usual_distance(repeats: [Reading], middle: Vote, consensus: Consensus) -> Reading {
  median(
    repeats.map(
      reading => consensus.distance(Vote { ..middle, reading }).max(sizes(reading - middle.reading))
    )
  )
}

// Of a member's two pairings, the one that's off mustn't say what's usual.
fn limit_for(distances: [Reading], tolerance: Tolerance) -> Reading {
  member_limit(readings.low_median(distances), tolerance)
}

// Whether just one stop makes the pairing's median far, and no repeat agrees with it.
fn is_one_stray(repeats: [Reading], middle: Vote, consensus: Consensus, limit: Reading) -> Bool {
  match repeats {
    [_] => true
    [one, other] => exceeds(sizes(one - other), limit)
      and not repeats.all(reading => exceeds(consensus.distance(Vote { ..middle, reading }), limit))
    else => false
  }
}
