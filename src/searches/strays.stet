// Finds the wild stops that their own repeats can't give away, by comparing them with the rest of
// their group.
import ../groups { Group }
import ../pairing { Pairing }
import ../poll { Poll, Vote }
import ../pose { Tolerance }
import ../readings { exceeds }
import ../trial { Side, Stop }
import ../two_way { Reading }
import ./consensus { Consensus }
import ./wildness { enough_to_tell, least_wild_limit, member_limit, wild_limit }

// Each robot and each dock keeps at least one other stop, but they may not all stay linked.
pub fn find(stops: [Stop], tolerance: Tolerance) -> Set<Stop> {
  Set.of(groups.linked(stops).flat_map(group => in_group(group, tolerance)))
}

fn in_group(group: Group, tolerance: Tolerance) -> List<Stop> {
  everyone = Poll.of(group)
  votes = everyone.votes

  // They're sorted, so that no tie is settled by the order of the file's rows.
  var pairings = everyone.by_pairing()
  for edit own in pairings {
    own.sort_by(at => (votes[at].reading.x, votes[at].reading.y, votes[at].reading.z))
  }

  poll = Poll { ..everyone, votes: pairings.flat_map(own => at_most_two(own.map(at => votes[at]))) }

  consensus = Consensus.of(poll, tolerance)
  of_group = wild_limit(poll.votes.map(vote => consensus.distance(vote)), tolerance)

  // A shaky robot's or dock's stops are all far out, which is its fault and no accident.
  of_robot = member_limits(everyone, :robot, consensus, tolerance)
  of_dock = member_limits(everyone, :dock, consensus, tolerance)

  found = pairings.flat_map(own => {
    Pairing { robot, dock } = votes[own[0]].pairing
    limit = of_group.max(of_robot[robot]).max(of_dock[dock])
    far = own.filter(at => exceeds(consensus.distance(votes[at]), limit))
    if far.is_empty() or is_confirmed(far, own, votes, limit) { [] } else { far }
  })

  worst_first = found.sorted_by(at => -consensus.distance(votes[at]).over(of_group).length())
  everyone.leaving_everyone_a_vote(worst_first).map(at => group.stops[at])
}

// Returns how far out a stop has to be to be wild for each robot, or for each dock.
fn member_limits(
  everyone: Poll,
  side: Side,
  consensus: Consensus,
  tolerance: Tolerance,
) -> List<Reading> {
  everyone.by_member(side, vote => consensus.distance(vote)).map(distances => {
    if distances.size < enough_to_tell { return least_wild_limit(tolerance) }
    member_limit(readings.median(distances), tolerance)
  })
}

// One busy pairing that's off mustn't outvote its robot's stops at all the other docks.
fn at_most_two(repeats: [Vote]) -> List<Vote> {
  if repeats.size < enough_to_tell { return copy repeats }
  List.filled(2, Vote { ..repeats[0], reading: readings.median(repeats.map(it => it.reading)) })
}

// Whether a pairing's far stops show that the pairing itself is off, or shaky. They do if there are
// enough of them, if they're its only two and agree, or if one is close to a stop that isn't far.
fn is_confirmed(far: [Size], pairing: [Size], votes: [Vote], limit: Reading) -> Bool {
  if far.size >= enough_to_tell { return true }
  witnesses = if pairing.size == 2 { copy pairing } else { pairing.filter(at => not far.has(at)) }
  far.any(at => witnesses.any(other => {
    other != at and not exceeds((votes[other].reading - votes[at].reading).abs(), limit)
  }))
}
