// Solves a group, and sums up what the fit leaves over in each pairing, by robot and by dock.
import ./groups { Group }
import ./pairing { Pairing }
import ./poll { Poll }
import ./readings
import ./scatter { Comparison, Residue, Scatter, WorstMiss }
import ./sway { Say }
import ./trial { Side }
import ./two_way { Cell, Pull, Reading, Solution }

// What the fit leaves over in one pairing.
pub data Leftover {
  pairing: Pairing<Size>,
  stop_count: Int,
  residue: Residue,
  worst_miss: WorstMiss,
  mean: Reading,
  fitted: Reading,
  pull: Pull,
}

pub fn solve(group: Group) -> (Solution, List<Leftover>) {
  poll = Poll.of(group)
  pairings = poll.by_pairing()
  cells = pairings.map(own => {
    Pairing { robot, dock } = poll.votes[own[0]].pairing
    Cell { row: robot, column: dock, count: own.size, mean: scatter.mean(poll.readings_at(own)) }
  })

  solution = two_way.solve(group.robots.size, group.docks.size, cells)
  pairs = List.filled_by(cells.size, at => {
    (robot, dock) = (cells[at].row, cells[at].column)
    fitted = solution.rows[robot].value + solution.columns[dock].value
    values = poll.readings_at(pairings[at])
    Leftover {
      pairing: Pairing { robot, dock },
      stop_count: cells[at].count,
      residue: Residue.of_pair(values, fitted, solution.cell_variances[at]),
      worst_miss: WorstMiss.of_pair(values, fitted, solution.cell_variances[at]),
      mean: cells[at].mean,
      fitted,
      pull: solution.pulls[at],
    }
  })

  (solution, pairs)
}

pub fn residues_by(side: Side, group: Group, pairs: [Leftover]) -> List<Residue> {
  var residues = List.filled(group.members(side).size, Residue {})
  for pair in pairs { residues[pair.pairing.member(side)] += pair.residue }
  residues
}

pub fn says_by(side: Side, group: Group, pairs: [Leftover], shared: Reading) -> List<List<Say>> {
  worst = worst_discords(group, pairs)
  var says = List.filled(group.members(side).size, List<Say>())
  for at, pair in pairs {
    says[pair.pairing.member(side)].push(Say {
      stop_count: pair.stop_count,
      mean: pair.mean - shared,
      miss: pair.mean - pair.fitted,
      misfit: pair.residue.misfit,
      pull: if side is :robot { pair.pull.row } else { pair.pull.column },
      worst: worst[at],
    })
  }

  says
}

// Returns the greatest discord among each pair's robot's and dock's pairs.
fn worst_discords(group: Group, pairs: [Leftover]) -> List<Reading> {
  discords = pairs.map(pair => sway.discord(pair.residue.misfit))
  of_robot = greatest_by(:robot, group, pairs, discords)
  of_dock = greatest_by(:dock, group, pairs, discords)
  pairs.map(pair => of_robot[pair.pairing.robot].max(of_dock[pair.pairing.dock]))
}

// Takes a figure for each pair.
pub fn greatest_by(
  side: Side,
  group: Group,
  pairs: [Leftover],
  figures: [Reading],
) -> List<Reading> {
  var greatest = List.filled(group.members(side).size, Reading.zero())
  for at, pair in pairs {
    edit own = greatest[pair.pairing.member(side)]
    own = own.max(figures[at])
  }

  greatest
}

// Returns how far each pair is from where the others put it, on the axes where it's odd. It has to
// be repeated, fit about the worst, and be well beyond the scatter of its robot's and dock's
// repeats.
pub fn gaps_of(group: Group, pairs: [Leftover]) -> List<Reading> {
  (robots, docks) = (residues_by(:robot, group, pairs), residues_by(:dock, group, pairs))
  worst = worst_discords(group, pairs)
  List.filled_by(pairs.size, at => {
    pair = pairs[at]
    if pair.stop_count == 1 { return Reading.zero() }
    by_chance = robots[pair.pairing.robot].random.rare_square()
      .max(docks[pair.pairing.dock].random.rare_square())
    limit = (by_chance * 2.0).max(worst[at] * sway.about_as_bad)
    readings.each_axis(axis => {
      is_odd = sway.discord(pair.residue.misfit).component(axis) > limit.component(axis)
      if is_odd {
        (pair.mean - pair.fitted).component(axis).abs() / pair.residue.misfit.freedom
      } else {
        0.0
      }
    })
  })
}

pub fn compare_repeats(side: Side, group: Group, pairs: [Leftover]) -> List<Comparison> {
  partners = residues_by(side.other(), group, pairs)
  var comparisons = List.filled(group.members(side).size, Comparison {})
  for pair in pairs {
    own = pair.residue.random
    others = partners[pair.pairing.member(side.other())].random - own
    comparisons[pair.pairing.member(side)] += Comparison.of(own, others)
  }

  comparisons
}

pub fn compare_distances(side: Side, group: Group, pairs: [Leftover]) -> List<Comparison> {
  partners = residues_by(side.other(), group, pairs)
  stop_counts = stop_counts_by(side.other(), group, pairs)
  var comparisons = List.filled(group.members(side).size, Comparison {})
  for pair in pairs {
    partner = pair.pairing.member(side.other())
    peers = pair.rest_of(partners[partner], stop_counts[partner])
    comparisons[pair.pairing.member(side)] += Comparison.of(pair.residue.total(), peers)
  }

  comparisons
}

pub fn calmest_by(side: Side, group: Group, pairs: [Leftover]) -> List<Reading?> {
  (residues, stop_counts) = (residues_by(side, group, pairs), stop_counts_by(side, group, pairs))
  var calmest = List<Reading?>.filled(residues.size, none)
  for pair in pairs {
    at = pair.pairing.member(side)
    without_pair = pair.rest_of(residues[at], stop_counts[at]).sound_variance()
    for rest in [without_pair, residues[at].variance_without(pair.worst_miss)] {
      if rest is some(variance) { calmest[at] = variance.min(calmest[at] else variance) }
    }
  }

  calmest
}

// Takes the residue and the count of all its robot's stops, or its dock's, and returns the scatter
// of the others. A miss pulls the offset along, and so leaves them off the other way. That part is
// taken out, or a shaky one would make them look shaky too.
fn Leftover.rest_of(self, all: Residue, stop_count: Int) -> Scatter {
  others = stop_count - @stop_count
  if others == 0 { return Scatter {} }
  all.total() - @residue.total() - @residue.misfit * (F64(@stop_count) / F64(others))
}

fn stop_counts_by(side: Side, group: Group, pairs: [Leftover]) -> List<Int> {
  var counts = List.filled(group.members(side).size, 0)
  for pair in pairs { counts[pair.pairing.member(side)] += pair.stop_count }
  counts
}

// A partner whose scatter can't be measured adds nothing.
pub fn partners_noise_by(side: Side, group: Group, pairs: [Leftover]) -> List<Reading> {
  variances = residues_by(side.other(), group, pairs).map(it => it.total().variance())
  counts = stop_counts_by(side, group, pairs)
  var totals = List.filled(counts.size, Reading.zero())
  for pair in pairs {
    if variances[pair.pairing.member(side.other())] is some(variance) {
      totals[pair.pairing.member(side)] += variance * F64(pair.stop_count)
    }
  }

  List.filled_by(counts.size, at => totals[at] / F64(counts[at]))
}
