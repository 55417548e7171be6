// Finds the wild stops that their own repeats can't give away, by comparing them with the rest of
// their group.
import ./consensus { Consensus }
import ./groups { Group }
import ./pairing { Pairing }
import ./poll { Poll, Vote }
import ./pose { Tolerance }
import ./readings { exceeds, wild_limit }
import ./trial { Side, Stop }
import ./two_way { Reading }

// It takes this many stops to tell what's usual for a pairing, a robot or a dock.
pub const enough_to_tell = 3

pub fn find(group: Group, tolerance: Tolerance) -> List<Stop> {
  everyone = Poll.of(group)
  votes = everyone.votes

  // They're sorted, so that no tie is settled by the order of the file's rows.
  var pairings = everyone.by_pairing()
  for edit own in pairings {
    own.sort_by(at => (votes[at].reading.x, votes[at].reading.y, votes[at].reading.z))
  }

  poll = Poll { ..everyone, votes: pairings.flat_map(own => at_most_two(own.map(at => votes[at]))) }

  consensus = Consensus.of(poll, tolerance)
  of_group = wild_limit(poll.votes.map(vote => consensus.distance(vote)), tolerance)

  // A shaky robot's or dock's stops are all far out, which is its fault and no accident.
  of_robot = member_limits(everyone, :robot, consensus, tolerance)
  of_dock = member_limits(everyone, :dock, consensus, tolerance)

  found = pairings.flat_map(own => {
    Pairing { robot, dock } = votes[own[0]].pairing
    limit = of_group.max(of_robot[robot]).max(of_dock[dock])
    far = own.filter(at => exceeds(consensus.distance(votes[at]), limit))
    if far.is_empty() or is_confirmed(far, own, votes, limit) { [] } else { far }
  })

  worst_first = found.sorted_by(at => -consensus.distance(votes[at]).over(of_group).length())
  leaving_everyone_a_vote(worst_first, everyone).map(at => group.stops[at])
}

// Returns how far out a stop has to be to be wild for each robot, or for each dock.
fn member_limits(
  everyone: Poll,
  side: Side,
  consensus: Consensus,
  tolerance: Tolerance,
) -> List<Reading> {
  everyone.by_member(side, vote => consensus.distance(vote)).map(distances => {
    if distances.size < enough_to_tell { return readings.least_wild_limit(tolerance) }
    member_limit(readings.median(distances), tolerance)
  })
}

// A few scattered stops can line up by chance, along the dock or across it, and would pass for a
// steady offset if the odd one out were dropped. So both ways go by the wider scatter.
pub fn member_limit(usual: Reading, tolerance: Tolerance) -> Reading {
  position = max(usual.x, usual.y)
  wild_limit([Reading { ..usual, x: position, y: position }], tolerance)
}

// One busy pairing that's off mustn't outvote its robot's stops at all the other docks.
fn at_most_two(repeats: [Vote]) -> List<Vote> {
  if repeats.size < enough_to_tell { return copy repeats }
  List.filled(2, Vote { ..repeats[0], reading: readings.median(repeats.map(it => it.reading)) })
}

// Whether a pairing's far stops show that the pairing itself is off, or shaky. They do if there are
// enough of them, if they're its only two and agree, or if one is close to a stop that isn't far.
fn is_confirmed(far: [Size], pairing: [Size], votes: [Vote], limit: Reading) -> Bool {
  if far.size >= enough_to_tell { return true }
  witnesses = if pairing.size == 2 { copy pairing } else { pairing.filter(at => not far.has(at)) }
  far.any(at => witnesses.any(other => {
    other != at and not exceeds((votes[other].reading - votes[at].reading).abs(), limit)
  }))
}

// A robot or a dock can't be fitted without a stop, and each of its own may be out on another axis.
pub fn leaving_everyone_a_vote(found: [Size], everyone: Poll) -> List<Size> {
  var of_robot = List.filled(everyone.robot_count, 0), of_dock = List.filled(everyone.dock_count, 0)
  for vote in everyone.votes {
    of_robot[vote.pairing.robot] += 1
    of_dock[vote.pairing.dock] += 1
  }

  var dropped = List<Size>()
  for at in found {
    Pairing { robot, dock } = everyone.votes[at].pairing
    if of_robot[robot] > 1 and of_dock[dock] > 1 {
      of_robot[robot] -= 1
      of_dock[dock] -= 1
      dropped.push(at)
    }
  }

  dropped
}
