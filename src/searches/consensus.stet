// Finds the offsets that most of a group's readings agree on. Least squares would spread one
// stray reading over all the others, but here it's left standing out by its whole distance.
import graph
import ../baseline
import ../groups { Group }
import ../pairing { Pairing }
import ../poll { Poll, Vote }
import ../pose { Tolerance }
import ../readings { exceeds, sizes, trimmed_mean }
import ../trial { Side }
import ../two_way { Cell, Reading, Solution }
import ./wildness { least_wild_limit }

pub type Consensus {
  shared: Reading,
  robots: List<Reading>,
  docks: List<Reading>,
  // the distances of the votes that no fit can check
  only_links: Map<Pairing<Size>, Reading> = Map(),
}

// Medians can get stuck where a robot or a dock is far off and has few stops. So unless the votes
// that disagree are plainly outvoted, this tries again from a least-squares fit. It takes the
// answer that fewer votes disagree with, and in a tie the one whose offsets add up to less.
pub fn Consensus.of(poll: Poll, tolerance: Tolerance) -> Consensus {
  limit = least_wild_limit(tolerance)
  first = polish(poll, Reading.zero(), List.filled(poll.dock_count, Reading.zero()), limit)
  if first.outvotes_dissent(poll, limit) { return first }

  whole = least_squares(poll)
  solution = least_squares(without_worst(poll, whole, limit))
  (for_robots, for_docks, _) = baseline.of(solution)
  second =
    polish(poll, for_robots + for_docks, solution.columns.map(it => it.value - for_docks), limit)
  best = [first, second].min_by(it => (it.dissent(poll, limit), it.total_offset(limit)))
    else panic("there are two")
  Consensus { ..best, only_links: only_links(poll, whole, limit) }
}

// A consensus in which each pairing has one vote, for the median of its repeats. `repeats` has
// their readings, in the order of those votes.
pub data Medians { repeats: List<List<Reading>>, poll: Poll, consensus: Consensus }

pub fn Medians.of(group: Group, tolerance: Tolerance) -> Medians {
  everyone = Poll.of(group)
  var repeats = List<List<Reading>>(), votes = List<Vote>()
  for positions in everyone.by_pairing() {
    own = everyone.readings_at(positions)
    votes.push(Vote { ..everyone.votes[positions[0]], reading: readings.median(own) })
    repeats.push(own)
  }

  poll = Poll { ..everyone, votes }
  Medians { repeats, consensus: Consensus.of(poll, tolerance), poll }
}

pub fn Consensus.expected(self, pairing: Pairing<Size>) -> Reading {
  @shared + @robots[pairing.robot] + @docks[pairing.dock]
}

// How far a vote is from what its robot's and its dock's offsets lead one to expect.
pub fn Consensus.distance(self, vote: Vote) -> Reading {
  @only_links.get(vote.pairing) else sizes(vote.reading - @expected(vote.pairing))
}

fn Consensus.dissent(self, poll: Poll, limit: Reading) -> Int {
  poll.votes.count(vote => exceeds(@distance(vote), limit))
}

// Whether each vote that disagrees has its robot linked to its dock in two separate ways, by votes
// that agree. A vote goes into the second set of links only if the first has no use for it.
fn Consensus.outvotes_dissent(self, poll: Poll, limit: Reading) -> Bool {
  var once = graph.UnionFind.new(), twice = graph.UnionFind.new(), dissent = List<(Size, Size)>()
  for vote in poll.votes {
    (robot, dock) = (vote.pairing.robot, poll.robot_count + vote.pairing.dock)
    if exceeds(@distance(vote), limit) {
      dissent.push((robot, dock))
    } else if not once.union(robot, dock) {
      _ = twice.union(robot, dock)
    }
  }

  dissent.all(((robot, dock)) => twice.find(robot) == twice.find(dock))
}

fn Consensus.total_offset(self, unit: Reading) -> F64 {
  var total = sizes(@shared)
  for offset in @robots + @docks { total += sizes(offset) }
  total.over(unit).length()
}

// As in Tukey's median polish, the robots and the docks take turns to move to the middle of their
// votes.
fn polish(poll: Poll, shared: Reading, first_docks: [Reading], limit: Reading) -> Consensus {
  var robots = List<Reading>(), docks = copy first_docks
  for _ in 0..2 {
    robots = centers(poll, :robot, limit, vote => vote.reading - shared - docks[vote.pairing.dock])
    docks = centers(poll, :dock, limit, vote => vote.reading - shared - robots[vote.pairing.robot])
  }

  Consensus { shared, robots, docks }
}

fn centers(poll: Poll, side: Side, limit: Reading, figure: fn(Vote) -> Reading) -> List<Reading> {
  poll.by_member(side, figure).map(figures => trimmed_mean(figures, limit))
}

// Drops the vote whose loss most improves a least-squares fit. If there's just one stray and the
// other votes can tell which, that's the one. If they can't, several gain the same but for
// rounding, and the one farthest from the usual reading goes.
fn without_worst(poll: Poll, solution: Solution, unit: Reading) -> Poll {
  gains = List.filled_by(poll.votes.size, at => {
    if is_only_link(solution, at) { return 0.0 }
    vote = poll.votes[at]
    misfit = vote.reading
      - solution.rows[vote.pairing.robot].value
      - solution.columns[vote.pairing.dock].value
    misfit.over(unit).length_squared() / (1.0 - solution.cell_variances[at])
  })

  usual = readings.median(poll.votes.map(vote => vote.reading))
  most = gains.max() else panic("a group has a stop")
  worst = List.filled_by(gains.size, at => at).filter(at => gains[at] > most * (1.0 - 1e-6))
  at = worst.max_by(at => sizes(poll.votes[at].reading - usual).over(unit).length())
    else return poll
  Poll { ..poll, votes: poll.votes[..at] + poll.votes[at + 1..] }
}

// A fit matches any vote that's the only link between two parts of a group, by giving one part's
// robots and docks offsets that cancel. So such a vote is only believed as far as its robot's usual
// reading, or its dock's, or some of each would account for it. Returns how far beyond that it is.
fn only_links(poll: Poll, solution: Solution, limit: Reading) -> Map<Pairing<Size>, Reading> {
  robots = centers(poll, :robot, limit, vote => vote.reading)
  docks = centers(poll, :dock, limit, vote => vote.reading)
  var distances = Map<Pairing<Size>, Reading>()
  for at, vote in poll.votes {
    if not is_only_link(solution, at) { continue }
    (robot, dock) = (robots[vote.pairing.robot], docks[vote.pairing.dock])
    (middle, reach) = ((robot + dock) / 2.0, (robot.abs() + dock.abs()) / 2.0)
    distances[vote.pairing] = (sizes(vote.reading - middle) - reach).max(Reading.zero())
  }

  distances
}

// Its fitted value then rests on that vote alone, so it has a whole reading's variance.
fn is_only_link(solution: Solution, vote: Size) -> Bool { solution.cell_variances[vote] > 0.999 }

fn least_squares(poll: Poll) -> Solution {
  cells = poll.votes.map(it => Cell {
    row: it.pairing.robot,
    column: it.pairing.dock,
    count: 1,
    mean: it.reading,
  })

  two_way.solve(poll.robot_count, poll.dock_count, cells)
}
