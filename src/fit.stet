// Fits a steady offset to each robot and each dock, and one that each linked group shares.
import ./baseline
import ./groups { Group }
import ./pose { Pose }
import ./readings
import ./scatter { Comparison, Residue, Scatter, Stray }
import ./suspects { Subject }
import ./sway { Say }
import ./trial { Side, Stop }
import ./two_way { Cell, Pull, Reading, Solution }
import ./winding

pub data Estimate {
  offset: Pose,      // the subject's own
  shared: Pose,      // what that comes on top of, which is zero for a whole group
  variance: F64,     // of the offset, as a multiple of one stop's
  leeway: Reading,   // how much of the offset could as well be the partners'
  scatter: Scatter,  // of all its stops, where the residue may be without a shaky partner's
  residue: Residue,
  group_residue: Residue,
  calmest: Reading? = none,  // its variance without the one stop or pairing that adds most to it
  by_repeats: Comparison = Comparison {},
  by_fit: Comparison = Comparison {},        // of how far its stops and its peers' lie from the fit
  partners_noise: Reading = Reading.zero(),  // the variance of its partner, at its average stop
  peers_reach: Reading = Reading.zero(),     // beyond this, the offset is clear of some peer
  pairing_reach: Reading = Reading.zero(),   // up to this, one odd pairing could account for it
  widest_gap: Reading = Reading.zero(),      // from an odd pairing to where the others put it
}

// Where the subject would stop on average, if its partners had no offsets of their own.
pub fn Estimate.center(self) -> Pose { @shared.plus(@offset) }

// How far chance could have moved the offset. This takes the worst view of the noise: the whole
// group's, the subject's own, its partners', or how much its offset changes with the partner.
pub fn Estimate.error(self) -> Reading? {
  pooled = @group_residue.total()
  var noise = @partners_noise.max(try pooled.variance())
  for own in [@residue.total(), @residue.misfit] {
    if own.variance() is some(variance) { noise = noise.max(variance) }
  }

  scatter.root(noise * @variance) * scatter.critical_value(pooled.freedom)
}

// How large the offset has to be to be clear.
pub fn Estimate.margin(self) -> Reading? {
  own = (try @error()).max(@pairing_reach)
  (own + @leeway).max(@peers_reach) + 1.0  // The 1 is for rounding.
}

pub fn Estimate.is_clear(self) -> Bool {
  @margin() is some(margin) and readings.exceeds(readings.from_pose(@offset).abs(), margin)
}

pub type Fit {
  pub readonly estimates: Map<Subject, Estimate> = Map(),
  pub readonly set_aside: Set<Subject> = Set(),  // those whose stops the others were fitted without
}

// A group may name a visitor that has none of its stops. That one is given no offset.
pub fn Fit.of(linked: [Group]) -> Fit {
  var fit = Fit {}
  for group in linked { fit.add_group(group) }
  fit
}

// Adds the fit of other groups.
pub fn Fit.add_all(edit self, take other: Fit) {
  @set_aside.add_all(other.set_aside)
  for subject, estimate in other.estimates { @estimates[subject] = estimate }
}

// Takes the estimates for the core of a group, and for the group itself, from a fit of just the
// core's stops. The group's other members stay as far from the core's as they were.
pub fn Fit.prefer(edit self, group: Group, core: Group, of_core: Fit) {
  together = of_core.estimates[Subject.of(core)]
  for side in Side.all {
    shift = readings.to_pose(scatter.mean(readings.of(core.members(side).map(name => {
      of_core.estimates[:alone(side, name)].offset.minus(@estimates[:alone(side, name)].offset)
    }))))

    (inside, measured) = (Set.of(core.members(side)), Set.of(groups.names(group.stops, side)))
    for name in group.members(side) {
      edit own = @estimates[:alone(side, name)]
      own.shared = together.offset
      if inside.has(name) {
        own = Estimate { ..of_core.estimates[:alone(side, name)], scatter: own.scatter }
      } else if measured.has(name) {
        own.offset = readings.to_pose(readings.from_pose(own.offset.plus(shift)))
        @set_aside.add(:alone(side, name))
      }
    }
  }

  edit whole = @estimates[Subject.of(group)]
  whole = Estimate { ..together, scatter: whole.scatter, calmest: whole.calmest }
}

// Returns the sum of the offsets that apply to this stop.
pub fn Fit.expected(self, stop: Stop) -> Pose {
  @estimates[:alone(:robot, stop.robot)].center().plus(@estimates[:alone(:dock, stop.dock)].offset)
}

// One robot at one dock, by their positions in the group.
type Pair {
  robot: Size,
  dock: Size,
  stop_count: Int,
  residue: Residue,
  stray: Stray,
  mean: Reading,
  fitted: Reading,
  pull: Pull,
}

fn Pair.position(self, side: Side) -> Size {
  if side is :robot { @robot } else { @dock }
}

fn Fit.add_group(edit self, with_visitors: Group) {
  group = Group.of(with_visitors.stops)
  (solution, pairs) = solve(group)
  (for_robots, for_docks, leeway) = baseline.of(solution)
  shared = readings.to_pose(for_robots + for_docks)
  gaps = gaps_of(group, pairs)
  var residue = Residue {}, stray = Stray {}
  for pair in pairs {
    (residue, stray) = (residue + pair.residue, stray.max(pair.stray))
  }

  @estimates[Subject.of(with_visitors)] = Estimate {
    offset: shared,
    shared: Pose {},
    variance: solution.overall_variance,
    leeway: Reading.zero(),
    scatter: residue.scatter(),
    residue,
    group_residue: residue,
    calmest: residue.variance_without(stray),
    widest_gap: readings.greatest(gaps),
  }

  for side in Side.all {
    (effects, zero) = if side is :robot {
      (solution.rows, for_robots)
    } else {
      (solution.columns, for_docks)
    }

    residues = residues_by(side, group, pairs)
    widest_gaps = greatest_by(side, group, pairs, gaps)
    calmest = calmest_by(side, group, pairs)
    by_repeats = compare_repeats(side, group, pairs)
    by_fit = compare_distances(side, group, pairs)
    partners_noise = partners_noise_by(side, group, pairs)
    var members = List.filled_by(effects.size, at => Estimate {
      offset: readings.to_pose(effects[at].value - zero),
      shared,
      variance: effects[at].variance,
      leeway,
      scatter: residues[at].scatter(),
      residue: residues[at],
      group_residue: residue,
      calmest: calmest[at],
      by_repeats: by_repeats[at],
      by_fit: by_fit[at],
      partners_noise: partners_noise[at],
      widest_gap: widest_gaps[at],
    })

    set_peers_reach(edit members)
    for at, says in says_by(side, group, pairs, for_robots + for_docks) {
      edit member = members[at]
      offset = readings.from_pose(member.offset)
      member.pairing_reach = sway.reach(says, offset, member.variance, residue.total())
    }

    for name in with_visitors.members(side) { @estimates[:alone(side, name)] = unmeasured(shared) }
    for at, name in group.members(side) { @estimates[:alone(side, name)] = members[at] }
  }
}

fn unmeasured(shared: Pose) -> Estimate {
  Estimate {
    offset: Pose {},
    shared,
    variance: 0.0,
    leeway: Reading.zero(),
    scatter: Scatter {},
    residue: Residue {},
    group_residue: Residue {},
  }
}

// Offsets are measured from a baseline that one member may have set with a single stop. So one only
// stands out if it's beyond some peer by more than that peer's own error.
fn set_peers_reach(edit members: [Estimate]) {
  var up = readings.each_axis(_ => F64.infinity()), down = up
  for member in members {
    error = member.error() else return
    offset = readings.from_pose(member.offset)
    (up, down) = (up.min(error + offset), down.min(error - offset))
  }

  for edit member in members {
    offset = readings.from_pose(member.offset)
    member.peers_reach = readings.each_axis(axis => {
      if offset.component(axis) > 0.0 { up.component(axis) } else { down.component(axis) }
    })
  }
}

fn solve(group: Group) -> (Solution, List<Pair>) {
  values = by_pair(group)

  // They're sorted, so that the order of the file's rows can't change how the fit rounds.
  cells = values
    .map(((row, column), own) => Cell { row, column, count: own.size, mean: scatter.mean(own) })
    .sorted_by(cell => (cell.row, cell.column))

  solution = two_way.solve(group.robots.size, group.docks.size, cells)
  pairs = List.filled_by(cells.size, at => {
    (robot, dock) = (cells[at].row, cells[at].column)
    fitted = solution.rows[robot].value + solution.columns[dock].value
    Pair {
      robot,
      dock,
      stop_count: cells[at].count,
      residue: Residue.of_pair(values[(robot, dock)], fitted, solution.cell_variances[at]),
      stray: Stray.of_pair(values[(robot, dock)], fitted, solution.cell_variances[at]),
      mean: cells[at].mean,
      fitted,
      pull: solution.pulls[at],
    }
  })

  (solution, pairs)
}

fn residues_by(side: Side, group: Group, pairs: [Pair]) -> List<Residue> {
  var residues = List.filled(group.members(side).size, Residue {})
  for pair in pairs { residues[pair.position(side)] += pair.residue }
  residues
}

fn says_by(side: Side, group: Group, pairs: [Pair], shared: Reading) -> List<List<Say>> {
  worst = worst_discords(group, pairs)
  var says = List.filled(group.members(side).size, List<Say>())
  for at, pair in pairs {
    says[pair.position(side)].push(Say {
      stop_count: pair.stop_count,
      mean: pair.mean - shared,
      miss: pair.mean - pair.fitted,
      misfit: pair.residue.misfit,
      pull: if side is :robot { pair.pull.row } else { pair.pull.column },
      worst: worst[at],
    })
  }

  says
}

// Returns the greatest discord among each pair's robot's and dock's pairs.
fn worst_discords(group: Group, pairs: [Pair]) -> List<Reading> {
  discords = pairs.map(pair => sway.discord(pair.residue.misfit))
  of_robot = greatest_by(:robot, group, pairs, discords)
  of_dock = greatest_by(:dock, group, pairs, discords)
  pairs.map(pair => of_robot[pair.robot].max(of_dock[pair.dock]))
}

// Takes a figure for each pair.
fn greatest_by(side: Side, group: Group, pairs: [Pair], figures: [Reading]) -> List<Reading> {
  var greatest = List.filled(group.members(side).size, Reading.zero())
  for at, pair in pairs {
    edit own = greatest[pair.position(side)]
    own = own.max(figures[at])
  }

  greatest
}

// Returns how far each pair is from where the others put it, on the axes where it's odd. It has to
// be repeated, fit about the worst, and be well beyond the scatter of its robot's and dock's
// repeats.
fn gaps_of(group: Group, pairs: [Pair]) -> List<Reading> {
  (robots, docks) = (residues_by(:robot, group, pairs), residues_by(:dock, group, pairs))
  worst = worst_discords(group, pairs)
  List.filled_by(pairs.size, at => {
    pair = pairs[at]
    if pair.stop_count == 1 { return Reading.zero() }
    by_chance = robots[pair.robot].random.rare_square().max(docks[pair.dock].random.rare_square())
    limit = (by_chance * 2.0).max(worst[at] * sway.about_as_bad)
    readings.each_axis(axis => {
      is_odd = sway.discord(pair.residue.misfit).component(axis) > limit.component(axis)
      if is_odd {
        (pair.mean - pair.fitted).component(axis).abs() / pair.residue.misfit.freedom
      } else {
        0.0
      }
    })
  })
}

fn compare_repeats(side: Side, group: Group, pairs: [Pair]) -> List<Comparison> {
  partners = residues_by(side.other(), group, pairs)
  var comparisons = List.filled(group.members(side).size, Comparison {})
  for pair in pairs {
    own = pair.residue.random
    others = partners[pair.position(side.other())].random - own
    comparisons[pair.position(side)] += Comparison.of(own, others)
  }

  comparisons
}

fn compare_distances(side: Side, group: Group, pairs: [Pair]) -> List<Comparison> {
  partners = residues_by(side.other(), group, pairs)
  stop_counts = stop_counts_by(side.other(), group, pairs)
  var comparisons = List.filled(group.members(side).size, Comparison {})
  for pair in pairs {
    partner = pair.position(side.other())
    peers = pair.rest_of(partners[partner], stop_counts[partner])
    comparisons[pair.position(side)] += Comparison.of(pair.residue.total(), peers)
  }

  comparisons
}

fn calmest_by(side: Side, group: Group, pairs: [Pair]) -> List<Reading?> {
  (residues, stop_counts) = (residues_by(side, group, pairs), stop_counts_by(side, group, pairs))
  var calmest = List<Reading?>.filled(residues.size, none)
  for pair in pairs {
    at = pair.position(side)
    without_pair = pair.rest_of(residues[at], stop_counts[at]).sound_variance()
    for rest in [without_pair, residues[at].variance_without(pair.stray)] {
      if rest is some(variance) { calmest[at] = variance.min(calmest[at] else variance) }
    }
  }

  calmest
}

// Takes the residue and the count of all its robot's stops, or its dock's, and returns the scatter
// of the others. A miss pulls the offset along, and so leaves them off the other way. That part is
// taken out, or a shaky one would make them look shaky too.
fn Pair.rest_of(self, all: Residue, stop_count: Int) -> Scatter {
  others = stop_count - @stop_count
  if others == 0 { return Scatter {} }
  all.total() - @residue.total() - @residue.misfit * (F64(@stop_count) / F64(others))
}

fn stop_counts_by(side: Side, group: Group, pairs: [Pair]) -> List<Int> {
  var counts = List.filled(group.members(side).size, 0)
  for pair in pairs { counts[pair.position(side)] += pair.stop_count }
  counts
}

// A partner whose scatter can't be measured adds nothing.
fn partners_noise_by(side: Side, group: Group, pairs: [Pair]) -> List<Reading> {
  variances = residues_by(side.other(), group, pairs).map(it => it.total().variance())
  counts = stop_counts_by(side, group, pairs)
  var totals = List.filled(counts.size, Reading.zero())
  for pair in pairs {
    if variances[pair.position(side.other())] is some(variance) {
      totals[pair.position(side)] += variance * F64(pair.stop_count)
    }
  }

  List.filled_by(counts.size, at => totals[at] / F64(counts[at]))
}

// Sorts a group's readings by the positions of their robot and their dock.
fn by_pair(group: Group) -> Map<(Size, Size), List<Reading>> {
  var pairs = Map<(Size, Size), List<Reading>>()
  for vote in winding.votes_of(group) {
    pairs.get_or_insert((vote.robot, vote.dock), []).push(vote.reading)
  }

  pairs
}
