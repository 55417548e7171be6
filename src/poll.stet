// A group's stops as readings that can be added up, which is how they're fitted and compared.
import ./groups { Group }
import ./pairing { Pairing }
import ./trial { Side }
import ./two_way { Reading }
import ./winding

pub data Vote { pairing: Pairing<Size>, reading: Reading }

// The votes have to link all the robots and docks.
pub data Poll { robot_count: Size, dock_count: Size, votes: List<Vote> }

// Has a vote for each of the group's stops, in their order.
pub fn Poll.of(group: Group) -> Poll {
  Poll {
    robot_count: group.robots.size,
    dock_count: group.docks.size,
    votes: winding.votes_of(group),
  }
}

// Returns the positions of each pairing's votes. The pairings are in order by robot and then dock,
// so that the order of the file's rows can't settle a tie, or change how a fit rounds.
pub fn Poll.by_pairing(self) -> List<List<Size>> {
  var found = Map<Pairing<Size>, List<Size>>()
  for at, vote in @votes { found.get_or_insert(vote.pairing, []).push(at) }
  found.keys().sorted_by(it => (it.robot, it.dock)).map(it => replace(edit found[it], []))
}

pub fn Poll.readings_at(self, positions: [Size]) -> List<Reading> {
  positions.map(at => @votes[at].reading)
}

// Returns a list for each robot, or for each dock, with a figure for each of its votes.
pub fn Poll.by_member(self, side: Side, figure: fn(Vote) -> Reading) -> List<List<Reading>> {
  var lists = List.filled(if side is :robot { @robot_count } else { @dock_count }, List<Reading>())
  for vote in @votes { lists[vote.pairing.member(side)].push(figure(vote)) }
  lists
}

// Returns those of the votes at these positions that can be dropped in turn. A robot or a dock
// can't be fitted without a stop, and each of its own may be out on another axis.
pub fn Poll.leaving_everyone_a_vote(self, found: [Size]) -> List<Size> {
  var of_robot = List.filled(@robot_count, 0), of_dock = List.filled(@dock_count, 0)
  for vote in @votes {
    of_robot[vote.pairing.robot] += 1
    of_dock[vote.pairing.dock] += 1
  }

  var dropped = List<Size>()
  for at in found {
    Pairing { robot, dock } = @votes[at].pairing
    if of_robot[robot] > 1 and of_dock[dock] > 1 {
      of_robot[robot] -= 1
      of_dock[dock] -= 1
      dropped.push(at)
    }
  }

  dropped
}
