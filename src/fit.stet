// Fits a steady offset to each robot and each dock, and one that each linked group shares.
import ./baseline
import ./groups { Group }
import ./leftovers
import ./pose { Pose }
import ./readings
import ./scatter { Comparison, Residue, Scatter, WorstMiss }
import ./suspects { Subject }
import ./sway
import ./trial { Side, Stop }
import ./two_way { Reading }

pub data Estimate {
  offset: Pose,      // the subject's own
  shared: Pose,      // what that comes on top of, which is zero for a whole group
  variance: F64,     // of the offset, as a multiple of one stop's
  leeway: Reading,   // how much of the offset could as well be the partners'
  scatter: Scatter,  // of all its stops, where the residue may be without a shaky partner's
  residue: Residue,
  group_residue: Residue,
  calmest: Reading? = none,  // its variance without the one stop or pairing that adds most to it
  by_repeats: Comparison = Comparison {},
  by_fit: Comparison = Comparison {},        // of how far its stops and its peers' lie from the fit
  partners_noise: Reading = Reading.zero(),  // the variance of its partner, at its average stop
  peers_reach: Reading = Reading.zero(),     // beyond this, the offset is clear of some peer
  pairing_reach: Reading = Reading.zero(),   // up to this, one odd pairing could account for it
  widest_gap: Reading = Reading.zero(),      // from an odd pairing to where the others put it
}

// Where the subject would stop on average, if its partners had no offsets of their own.
pub fn Estimate.center(self) -> Pose { @shared.plus(@offset) }

// How far chance could have moved the offset. This takes the worst view of the noise: the whole
// group's, the subject's own, its partners', or how much its offset changes with the partner.
pub fn Estimate.error(self) -> Reading? {
  pooled = @group_residue.total()
  var noise = @partners_noise.max(try pooled.variance())
  for own in [@residue.total(), @residue.misfit] {
    if own.variance() is some(variance) { noise = noise.max(variance) }
  }

  scatter.root(noise * @variance) * scatter.critical_value(pooled.freedom)
}

// How large the offset has to be to be clear.
pub fn Estimate.margin(self) -> Reading? {
  own = (try @error()).max(@pairing_reach)
  (own + @leeway).max(@peers_reach) + 1.0  // The 1 is for rounding.
}

pub fn Estimate.is_beyond_margin(self) -> Bool {
  @margin() is some(margin) and readings.exceeds(readings.from_pose(@offset).abs(), margin)
}

pub type Fit {
  pub readonly estimates: Map<Subject, Estimate> = Map(),
  pub readonly set_aside: Set<Subject> = Set(),  // those whose stops the others were fitted without
}

// A group may name a visitor that has none of its stops. That one is given no offset.
pub fn Fit.of(linked: [Group]) -> Fit {
  var fit = Fit {}
  for group in linked { fit.add_group(group) }
  fit
}

// Adds the fit of other groups.
pub fn Fit.add_all(edit self, take other: Fit) {
  @set_aside.add_all(other.set_aside)
  for subject, estimate in other.estimates { @estimates[subject] = estimate }
}

// Takes the estimates for the core of a group, and for the group itself, from a fit of just the
// core's stops. The group's other members stay as far from the core's as they were.
pub fn Fit.prefer(edit self, group: Group, core: Group, of_core: Fit) {
  together = of_core.estimates[Subject.of(core)]
  for side in Side.all {
    shift = readings.to_pose(scatter.mean(readings.of(core.members(side).map(name => {
      of_core.estimates[:alone(side, name)].offset.minus(@estimates[:alone(side, name)].offset)
    }))))

    (inside, measured) = (Set.of(core.members(side)), Set.of(groups.names(group.stops, side)))
    for name in group.members(side) {
      edit own = @estimates[:alone(side, name)]
      own.shared = together.offset
      if inside.has(name) {
        own = Estimate { ..of_core.estimates[:alone(side, name)], scatter: own.scatter }
      } else if measured.has(name) {
        own.offset = readings.to_pose(readings.from_pose(own.offset.plus(shift)))
        @set_aside.add(:alone(side, name))
      }
    }
  }

  edit whole = @estimates[Subject.of(group)]
  whole = Estimate { ..together, scatter: whole.scatter, calmest: whole.calmest }
}

// Returns the sum of the offsets that apply to this stop.
pub fn Fit.expected(self, stop: Stop) -> Pose {
  @estimates[:alone(:robot, stop.robot)].center().plus(@estimates[:alone(:dock, stop.dock)].offset)
}

fn Fit.add_group(edit self, with_visitors: Group) {
  group = Group.of(with_visitors.stops)
  (solution, pairs) = leftovers.solve(group)
  (for_robots, for_docks, leeway) = baseline.of(solution)
  shared = readings.to_pose(for_robots + for_docks)
  gaps = leftovers.gaps_of(group, pairs)
  var residue = Residue {}, worst_miss = WorstMiss {}
  for pair in pairs {
    (residue, worst_miss) = (residue + pair.residue, worst_miss.max(pair.worst_miss))
  }

  @estimates[Subject.of(with_visitors)] = Estimate {
    offset: shared,
    shared: Pose {},
    variance: solution.overall_variance,
    leeway: Reading.zero(),
    scatter: residue.scatter(),
    residue,
    group_residue: residue,
    calmest: residue.variance_without(worst_miss),
    widest_gap: readings.greatest(gaps),
  }

  for side in Side.all {
    (effects, zero) = if side is :robot {
      (solution.rows, for_robots)
    } else {
      (solution.columns, for_docks)
    }

    residues = leftovers.residues_by(side, group, pairs)
    widest_gaps = leftovers.greatest_by(side, group, pairs, gaps)
    calmest = leftovers.calmest_by(side, group, pairs)
    by_repeats = leftovers.compare_repeats(side, group, pairs)
    by_fit = leftovers.compare_distances(side, group, pairs)
    partners_noise = leftovers.partners_noise_by(side, group, pairs)
    var members = List.filled_by(effects.size, at => Estimate {
      offset: readings.to_pose(effects[at].value - zero),
      shared,
      variance: effects[at].variance,
      leeway,
      scatter: residues[at].scatter(),
      residue: residues[at],
      group_residue: residue,
      calmest: calmest[at],
      by_repeats: by_repeats[at],
      by_fit: by_fit[at],
      partners_noise: partners_noise[at],
      widest_gap: widest_gaps[at],
    })

    set_peers_reach(edit members)
    for at, says in leftovers.says_by(side, group, pairs, for_robots + for_docks) {
      edit member = members[at]
      offset = readings.from_pose(member.offset)
      member.pairing_reach = sway.reach(says, offset, member.variance, residue.total())
    }

    for name in with_visitors.members(side) { @estimates[:alone(side, name)] = unmeasured(shared) }
    for at, name in group.members(side) { @estimates[:alone(side, name)] = members[at] }
  }
}

fn unmeasured(shared: Pose) -> Estimate {
  Estimate {
    offset: Pose {},
    shared,
    variance: 0.0,
    leeway: Reading.zero(),
    scatter: Scatter {},
    residue: Residue {},
    group_residue: Residue {},
  }
}

// Offsets are measured from a baseline that one member may have set with a single stop. So one only
// stands out if it's beyond some peer by more than that peer's own error.
fn set_peers_reach(edit members: [Estimate]) {
  var up = readings.each_axis(_ => F64.infinity()), down = up
  for member in members {
    error = member.error() else return
    offset = readings.from_pose(member.offset)
    (up, down) = (up.min(error + offset), down.min(error - offset))
  }

  for edit member in members {
    offset = readings.from_pose(member.offset)
    member.peers_reach = readings.each_axis(axis => {
      if offset.component(axis) > 0.0 { up.component(axis) } else { down.component(axis) }
    })
  }
}
