// Fits a steady offset to each robot and each dock, and one that each linked group shares.
import ./certainty { Certainty, PeersReach }
import ./groups { Group }
import ./leftovers { Member, Solved }
import ./pose { Pose }
import ./readings
import ./scatter { Scatter }
import ./suspects { Subject }
import ./trial { Side, Stop }
import ./variation { Variation }

// What a card shows.
pub data Estimate {
  offset: Pose = Pose {},  // the subject's own
  shared: Pose = Pose {},  // what that comes on top of, which is zero for a whole group
  scatter: Scatter = Scatter {},
}

// Where the subject would stop on average, if its partners had no offsets of their own.
pub fn Estimate.center(self) -> Pose { @shared.plus(@offset) }

// Returns the sum of the offsets that apply to this robot at that dock.
pub fn Estimate.at(self, dock: Estimate) -> Pose { @center().plus(dock.offset) }

// What one fit says of a robot, a dock or a group.
pub data Fitted {
  estimate: Estimate,
  certainty: Certainty? = none,  // of the offset, if there are enough stops to tell
  variation: Variation = Variation {},
}

pub fn Fitted.is_beyond_margin(self) -> Bool {
  @certainty is some(it) and readings.exceeds(readings.from_pose(@estimate.offset).abs(), it.margin)
}

pub type Fit {
  pub readonly subjects: Map<Subject, Fitted> = Map(),
  pub readonly set_aside: Set<Subject> = Set(),  // those whose stops the others were fitted without
}

// A group may name a visitor that has none of its stops. That one is given no offset.
pub fn Fit.of(linked: [Group]) -> Fit {
  var fit = Fit {}
  for group in linked { fit.add_group(group) }
  fit
}

// Adds the fit of other groups.
pub fn Fit.add_all(edit self, take other: Fit) {
  @set_aside.add_all(other.set_aside)
  for subject, fitted in other.subjects { @subjects[subject] = fitted }
}

// Takes the figures for the core of a group, and for the group itself, from a fit of just the
// core's stops. The group's other members stay as far from the core's as they were.
pub fn Fit.prefer(edit self, group: Group, core: Group, of_core: Fit) {
  together = of_core.subjects[Subject.of(core)]
  for side in Side.all {
    shift = readings.to_pose(scatter.mean(readings.of(core.members(side).map(name => {
      of_core.subjects[:alone(side, name)].estimate.offset.minus(
        @subjects[:alone(side, name)].estimate.offset
      )
    }))))

    (inside, measured) = (Set.of(core.members(side)), Set.of(groups.names(group.stops, side)))
    for name in group.members(side) {
      edit own = @subjects[:alone(side, name)]
      own.estimate.shared = together.estimate.offset
      if inside.has(name) {
        steady = of_core.subjects[:alone(side, name)]
        own = Fitted {
          ..steady,
          estimate: Estimate { ..steady.estimate, scatter: own.estimate.scatter },
        }
      } else if measured.has(name) {
        own.estimate.offset = readings.to_pose(readings.from_pose(own.estimate.offset.plus(shift)))
        @set_aside.add(:alone(side, name))
      }
    }
  }

  edit whole = @subjects[Subject.of(group)]
  whole = Fitted {
    ..together,
    estimate: Estimate { ..together.estimate, scatter: whole.estimate.scatter },
    variation: Variation { ..together.variation, calmest: whole.variation.calmest },
  }
}

pub fn Fit.expected(self, stop: Stop) -> Pose {
  @subjects[:alone(:robot, stop.robot)].estimate.at(@subjects[:alone(:dock, stop.dock)].estimate)
}

fn Fit.add_group(edit self, with_visitors: Group) {
  group = Group.of(with_visitors.stops)
  solved = Solved.of(group)
  @subjects[Subject.of(with_visitors)] = Fitted.of_group(solved)
  unmeasured = Fitted { estimate: Estimate { shared: readings.to_pose(solved.shared) } }
  for side in Side.all {
    for name in with_visitors.members(side) { @subjects[:alone(side, name)] = unmeasured }
    members = solved.members(side)
    peers = PeersReach.of(members, solved)
    for at, name in group.members(side) {
      @subjects[:alone(side, name)] = Fitted.of_member(members[at], peers, solved)
    }
  }
}

fn Fitted.of_group(solved: Solved) -> Fitted {
  Fitted {
    estimate: Estimate {
      offset: readings.to_pose(solved.shared),
      scatter: solved.totals.residue.scatter(),
    },
    certainty: Certainty.of_group(solved),
    variation: Variation.of_group(solved),
  }
}

fn Fitted.of_member(member: Member, peers: PeersReach, solved: Solved) -> Fitted {
  Fitted {
    estimate: Estimate {
      offset: member.offset,
      shared: readings.to_pose(solved.shared),
      scatter: member.totals.residue.scatter(),
    },
    certainty: Certainty.of_member(member, peers, solved),
    variation: Variation.of_member(member, solved),
  }
}
