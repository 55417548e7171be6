// Gives a group's headings the whole turns that it takes for them to add up. A robot and a dock
// that are each half a turn out meet at 0°, which has to be fitted as 360°.
import graph
import ./groups { Group }
import ./pairing { Pairing }
import ./poll { Vote }
import ./pose { units_per_degree }
import ./readings { nearest_heading, turn_size }

// Returns a vote for each stop.
pub fn votes_of(group: Group) -> List<Vote> {
  (robots, docks) = (groups.positions(group.robots), groups.positions(group.docks))
  values = readings.of(group.stops.map(stop => stop.pose))
  var votes = List.filled_by(values.size, at => Vote {
    pairing: Pairing { robot: robots[group.stops[at].robot], dock: docks[group.stops[at].dock] },
    reading: values[at],
  })

  turns = rough_turns(votes, robots.size, docks.size)
  for edit vote in votes {
    expected = turns[vote.pairing.robot] + turns[robots.size + vote.pairing.dock]
    wound = nearest_heading(vote.reading.z, expected)

    // If they're still far apart, a stray is involved, and says nothing about whole turns.
    if (wound - expected).abs() < F64(45 * units_per_degree) { vote.reading.z = wound }
  }

  votes
}

// Returns a turn for each robot and then each dock, which exactly fit just enough votes to link
// them all. It takes the straightest votes, as the least likely to be strays.
fn rough_turns(votes: [Vote], robot_count: Size, dock_count: Size) -> List<F64> {
  var linked = graph.UnionFind.new()
  var links = List.filled(robot_count + dock_count, List<(Int, F64)>())
  straightest_first = votes.sorted_by(
    it => (turn_size(it.reading.z), it.reading.z, it.pairing.robot, it.pairing.dock)
  )
  for vote in straightest_first {
    (robot, dock) = (vote.pairing.robot, robot_count + vote.pairing.dock)
    if linked.union(robot, dock) {
      links[robot].push((dock, vote.reading.z))
      links[dock].push((robot, vote.reading.z))
    }
  }

  var turns = List.filled(links.size, 0.0), waiting: List<Int> = [0]
  while waiting.pop() is some(member) {
    for (partner, heading) in links[member] {
      if links[partner].is_empty() { continue }  // It's been visited.
      turns[partner] = heading - turns[member]
      waiting.push(partner)
    }

    links[member].clear()
  }

  turns
}
