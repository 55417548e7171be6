// Finds the pairings of a robot and a dock that are far from where the rest of their group puts
// them. Their stops bear each other out, so they aren't wild, but they'd wreck the fit as much.
import ./consensus { Consensus, Medians }
import ./groups { Group }
import ./pairing { Pairing }
import ./poll { Poll, Vote }
import ./pose { Tolerance }
import ./readings { exceeds, median, sizes }
import ./strays
import ./two_way { Reading }

// Leaves every robot and dock another pairing. A pairing has one vote, however many stops it has.
pub fn far_off(group: Group, tolerance: Tolerance) -> List<Pairing<Text>> {
  if not has_choice(group) { return [] }

  Medians { repeats, poll, consensus } = Medians.of(group, tolerance)

  // A shaky robot's or dock's pairings are far out by chance, so these are its stops' distances.
  distances = Poll {
    ..poll,
    votes: List.filled_by(repeats.size, at => Vote {
      ..poll.votes[at],
      reading: usual_distance(repeats[at], poll.votes[at], consensus),
    }),
  }

  of_group = readings.wild_limit(distances.votes.map(it => it.reading), tolerance)
  of_robot = distances.by_member(:robot, it => it.reading).map(own => limit_for(own, tolerance))
  of_dock = distances.by_member(:dock, it => it.reading).map(own => limit_for(own, tolerance))

  var found = List<Size>()
  for at, vote in poll.votes {
    limit = of_group.max(of_robot[vote.pairing.robot]).max(of_dock[vote.pairing.dock])
    if exceeds(consensus.distance(vote), limit)
        and not is_one_stray(repeats[at], vote, consensus, limit) {
      found.push(at)
    }
  }

  worst_first = found.sorted_by(at => -consensus.distance(poll.votes[at]).over(of_group).length())
  strays.leaving_everyone_a_vote(worst_first, poll)
    .map(at => poll.votes[at].pairing)
    .map(it => Pairing { robot: group.robots[it.robot], dock: group.docks[it.dock] })
}

// Only a repeated pairing can be off, and only if its robot and its dock each have another.
fn has_choice(group: Group) -> Bool {
  if group.robots.size == 1 or group.docks.size == 1 { return false }
  var seen = Set<Pairing<Str>>()
  for stop in group.stops {
    if not seen.add(Pairing { robot: stop.robot, dock: stop.dock }) { return true }
  }

  false
}

// The consensus has one distance for all the stops of an only link, which would hide their scatter.
fn usual_distance(repeats: [Reading], middle: Vote, consensus: Consensus) -> Reading {
  median(
    repeats.map(
      reading => consensus.distance(Vote { ..middle, reading }).max(sizes(reading - middle.reading))
    )
  )
}

// Of a member's two pairings, the one that's off mustn't say what's usual.
fn limit_for(distances: [Reading], tolerance: Tolerance) -> Reading {
  strays.member_limit(readings.low_median(distances), tolerance)
}

// Whether just one stop makes the pairing's median far, and no repeat agrees with it.
fn is_one_stray(repeats: [Reading], middle: Vote, consensus: Consensus, limit: Reading) -> Bool {
  match repeats {
    [_] => true
    [one, other] => exceeds(sizes(one - other), limit)
      and not repeats.all(reading => exceeds(consensus.distance(Vote { ..middle, reading }), limit))
    else => false
  }
}
