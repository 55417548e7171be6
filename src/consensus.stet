// Finds the offsets that most of a group's readings agree on. Least squares would spread one
// stray reading over all the others, but here it's left standing out by its whole distance.
import graph
import ./baseline
import ./groups { Group }
import ./pose { Tolerance }
import ./readings { exceeds, sizes, trimmed_mean }
import ./trial { Side }
import ./two_way { Cell, Reading, Solution }

// One reading, with the positions of its robot and its dock in their group.
pub data Vote { robot: Size, dock: Size, reading: Reading }

// The votes have to link all the robots and docks.
pub data Poll { robot_count: Size, dock_count: Size, votes: List<Vote> }

// Gives each pairing one vote, for the median of its repeats.
pub fn Poll.of_medians(group: Group, repeats: [List<Vote>]) -> Poll {
  Poll {
    robot_count: group.robots.size,
    dock_count: group.docks.size,
    votes: repeats.map(own => Vote {
      ..own[0],
      reading: readings.median(own.map(it => it.reading)),
    }),
  }
}

// A robot and a dock, by their positions.
type Pairing = (Size, Size)

pub type Consensus {
  shared: Reading,
  robots: List<Reading>,
  docks: List<Reading>,
  only_links: Map<Pairing, Reading> = Map(),  // the distances of the votes that no fit can check
}

// Medians can get stuck where a robot or a dock is far off and has few stops. So unless the votes
// that disagree are plainly outvoted, this tries again from a least-squares fit. It takes the
// answer that fewer votes disagree with, and in a tie the one whose offsets add up to less.
pub fn Consensus.of(poll: Poll, tolerance: Tolerance) -> Consensus {
  limit = readings.least_wild_limit(tolerance)
  first = poll.polish(Reading.zero(), List.filled(poll.dock_count, Reading.zero()), limit)
  if first.outvotes_dissent(poll, limit) { return first }

  whole = poll.least_squares()
  solution = poll.without_worst(whole, limit).least_squares()
  (for_robots, for_docks, _) = baseline.of(solution)
  second =
    poll.polish(for_robots + for_docks, solution.columns.map(it => it.value - for_docks), limit)
  best = [first, second].min_by(it => (it.dissent(poll, limit), it.total_offset(limit)))
    else panic("there are two")
  Consensus { ..best, only_links: poll.only_links(whole, limit) }
}

pub fn Consensus.expected(self, robot: Size, dock: Size) -> Reading {
  @shared + @robots[robot] + @docks[dock]
}

// How far a vote is from what its robot's and its dock's offsets lead one to expect.
pub fn Consensus.distance(self, vote: Vote) -> Reading {
  @only_links.get((vote.robot, vote.dock))
    else sizes(vote.reading - @expected(vote.robot, vote.dock))
}

fn Consensus.dissent(self, poll: Poll, limit: Reading) -> Int {
  poll.votes.count(vote => exceeds(@distance(vote), limit))
}

// Whether each vote that disagrees has its robot linked to its dock in two separate ways, by votes
// that agree. A vote goes into the second set of links only if the first has no use for it.
fn Consensus.outvotes_dissent(self, poll: Poll, limit: Reading) -> Bool {
  var once = graph.UnionFind.new(), twice = graph.UnionFind.new(), dissent = List<(Size, Size)>()
  for vote in poll.votes {
    (robot, dock) = (vote.robot, poll.robot_count + vote.dock)
    if exceeds(@distance(vote), limit) {
      dissent.push((robot, dock))
    } else if not once.union(robot, dock) {
      _ = twice.union(robot, dock)
    }
  }

  dissent.all(((robot, dock)) => twice.find(robot) == twice.find(dock))
}

fn Consensus.total_offset(self, unit: Reading) -> F64 {
  var total = sizes(@shared)
  for offset in @robots + @docks { total += sizes(offset) }
  total.over(unit).length()
}

// As in Tukey's median polish, the robots and the docks take turns to move to the middle of their
// votes.
fn Poll.polish(self, shared: Reading, first_docks: [Reading], limit: Reading) -> Consensus {
  var robots = List<Reading>(), docks = copy first_docks
  for _ in 0..2 {
    robots = @centers(:robot, limit, vote => vote.reading - shared - docks[vote.dock])
    docks = @centers(:dock, limit, vote => vote.reading - shared - robots[vote.robot])
  }

  Consensus { shared, robots, docks }
}

fn Poll.centers(self, side: Side, limit: Reading, figure: fn(Vote) -> Reading) -> List<Reading> {
  @by_member(side, figure).map(figures => trimmed_mean(figures, limit))
}

// Returns a list for each robot, or for each dock, with a figure for each of its votes.
pub fn Poll.by_member(self, side: Side, figure: fn(Vote) -> Reading) -> List<List<Reading>> {
  var lists = List.filled(if side is :robot { @robot_count } else { @dock_count }, List<Reading>())
  for vote in @votes {
    lists[if side is :robot { vote.robot } else { vote.dock }].push(figure(vote))
  }

  lists
}

// Drops the vote whose loss most improves a least-squares fit. If there's just one stray and the
// other votes can tell which, that's the one. If they can't, several gain the same but for
// rounding, and the one farthest from the usual reading goes.
fn Poll.without_worst(self, solution: Solution, unit: Reading) -> Poll {
  gains = List.filled_by(@votes.size, at => {
    if is_only_link(solution, at) { return 0.0 }
    vote = @votes[at]
    misfit = vote.reading - solution.rows[vote.robot].value - solution.columns[vote.dock].value
    misfit.over(unit).length_squared() / (1.0 - solution.cell_variances[at])
  })

  usual = readings.median(@votes.map(vote => vote.reading))
  most = gains.max() else panic("a group has a stop")
  worst = List.filled_by(gains.size, at => at).filter(at => gains[at] > most * (1.0 - 1e-6))
  at = worst.max_by(at => sizes(@votes[at].reading - usual).over(unit).length()) else return self
  Poll { ..self, votes: @votes[..at] + @votes[at + 1..] }
}

// A fit matches any vote that's the only link between two parts of a group, by giving one part's
// robots and docks offsets that cancel. So such a vote is only believed as far as its robot's usual
// reading, or its dock's, or some of each would account for it. Returns how far beyond that it is.
fn Poll.only_links(self, solution: Solution, limit: Reading) -> Map<Pairing, Reading> {
  robots = @centers(:robot, limit, vote => vote.reading)
  docks = @centers(:dock, limit, vote => vote.reading)
  var distances = Map<Pairing, Reading>()
  for at, vote in @votes {
    if not is_only_link(solution, at) { continue }
    (robot, dock) = (robots[vote.robot], docks[vote.dock])
    (middle, reach) = ((robot + dock) / 2.0, (robot.abs() + dock.abs()) / 2.0)
    distances[(vote.robot, vote.dock)] = (sizes(vote.reading - middle) - reach).max(Reading.zero())
  }

  distances
}

// Its fitted value then rests on that vote alone, so it has a whole reading's variance.
fn is_only_link(solution: Solution, vote: Size) -> Bool { solution.cell_variances[vote] > 0.999 }

fn Poll.least_squares(self) -> Solution {
  cells = @votes.map(it => Cell { row: it.robot, column: it.dock, count: 1, mean: it.reading })
  two_way.solve(@robot_count, @dock_count, cells)
}
