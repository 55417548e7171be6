// Solves a group, and sums up what the fit leaves over in each pairing, by robot and by dock.
import ./baseline
import ./groups { Group }
import ./pairing { Pairing }
import ./poll { Poll }
import ./pose { Pose }
import ./readings
import ./scatter { Residue, Scatter, WorstMiss }
import ./trial { Side }
import ./two_way { Cell, MainEffect, Pull, Reading }

// What the fit leaves over in one pairing.
pub data Leftover {
  pairing: Pairing<Size>,
  stop_count: Int,
  residue: Residue,
  worst_miss: WorstMiss,
  mean: Reading,
  fitted: Reading,
  pull: Pull,
}

// How much less the group's squares would add up to, if the pairing had an offset of its own.
pub fn Leftover.discord(self) -> Reading { @residue.misfit.variance() else Reading.zero() }

// Several pairings may fit about as badly, as two always do if they're a robot's or a dock's only
// ones. This is the least share of the worst discord that counts.
pub const about_as_bad = 0.75

// What's left over in all of a robot's pairings, a dock's or a group's.
pub data Totals {
  stop_count: Int = 0,
  residue: Residue = Residue {},
  worst_discord: Reading = Reading.zero(),
}

fn Totals.add(edit self, leftover: Leftover) {
  @stop_count += leftover.stop_count
  @residue += leftover.residue
  @worst_discord = @worst_discord.max(leftover.discord())
}

// Returns the scatter of a robot's or a dock's stops, but for one of its pairings. A miss pulls the
// offset along, and so leaves the others off the other way. That part is taken out, or a shaky one
// would make them look shaky too.
pub fn Totals.scatter_without(self, one: Leftover) -> Scatter {
  others = @stop_count - one.stop_count
  if others == 0 { return Scatter {} }
  @residue.total() - one.residue.total() - one.residue.misfit * (F64(one.stop_count) / F64(others))
}

// A robot or a dock in a solved group.
pub data Member {
  side: Side,
  offset: Pose,   // its own
  variance: F64,  // of that offset, as a multiple of one stop's
  totals: Totals = Totals {},
  positions: List<Size> = [],  // of its pairings, among the group's
}

// A group's offsets, and all that they leave over.
pub data Solved {
  shared: Reading,
  shared_variance: F64,  // as a multiple of one stop's
  leeway: Reading,       // how much of a robot's offset could as well be its docks'
  robots: List<Member>,
  docks: List<Member>,
  leftovers: List<Leftover> = [],
  totals: Totals = Totals {},
}

pub fn Solved.of(group: Group) -> Solved {
  poll = Poll.of(group)
  pairings = poll.by_pairing()
  cells = pairings.map(own => {
    Pairing { robot, dock } = poll.votes[own[0]].pairing
    Cell { row: robot, column: dock, count: own.size, mean: scatter.mean(poll.readings_at(own)) }
  })

  solution = two_way.solve(group.robots.size, group.docks.size, cells)
  (for_robots, for_docks, leeway) = baseline.of(solution)
  var solved = Solved {
    shared: for_robots + for_docks,
    shared_variance: solution.overall_variance,
    leeway,
    robots: solution.rows.map(effect => Member.of(:robot, effect, for_robots)),
    docks: solution.columns.map(effect => Member.of(:dock, effect, for_docks)),
  }

  solved.leftovers.reserve(cells.size)
  for at, cell in cells {
    values = poll.readings_at(pairings[at])
    fitted = solution.rows[cell.row].value + solution.columns[cell.column].value
    solved.add(Leftover {
      pairing: Pairing { robot: cell.row, dock: cell.column },
      stop_count: cell.count,
      residue: Residue.of_pairing(values, fitted, solution.cell_variances[at]),
      worst_miss: WorstMiss.of_pairing(values, fitted, solution.cell_variances[at]),
      mean: cell.mean,
      fitted,
      pull: solution.pulls[at],
    })
  }

  solved
}

fn Member.of(side: Side, effect: MainEffect, zero: Reading) -> Member {
  Member { side, offset: readings.to_pose(effect.value - zero), variance: effect.variance }
}

fn Solved.add(edit self, one: Leftover) {
  for side in Side.all {
    edit members = if side is :robot { @robots } else { @docks }
    edit member = members[one.pairing.member(side)]
    member.totals.add(one)
    member.positions.push(@leftovers.size)
  }

  @totals.add(one)
  @leftovers.push(one)
}

pub fn Solved.members(self, side: Side) -> [Member] {
  if side is :robot { @robots } else { @docks }
}

pub fn Solved.leftovers_of(self, member: Member) -> List<read Leftover> {
  member.positions.map(at => @leftovers[at])
}

// Returns the totals of this pairing's robot, or of its dock.
pub fn Solved.totals_of(self, side: Side, one: Leftover) -> read Totals {
  @members(side)[one.pairing.member(side)].totals
}

// Returns the greatest discord among the pairings of this one's robot and of its dock.
pub fn Solved.worst_discord_beside(self, one: Leftover) -> Reading {
  @totals_of(:robot, one).worst_discord.max(@totals_of(:dock, one).worst_discord)
}

// The whole group's scatter about the fit.
pub fn Solved.pooled(self) -> Scatter { @totals.residue.total() }
