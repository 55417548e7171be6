// Fits a steady offset to each robot and each dock, and one that each linked group shares.
import ./certainty { Certainty, PeersReach }
import ./groups { Group }
import ./leftovers { Member, Solved }
import ./pose { Pose }
import ./readings
import ./scatter { Scatter }
import ./suspects { Subject }
import ./trial { Side, Stop }
import ./variation { Variation }

// What a card shows.
pub data Estimate {
  offset: Pose = Pose {},  // the subject's own
  shared: Pose = Pose {},  // what that comes on top of, which is zero for a whole group
  scatter: Scatter = Scatter {},
}

// Where the subject would stop on average, if its partners had no offsets of their own.
pub fn Estimate.center(self) -> Pose { @shared.plus(@offset) }

// Returns the sum of the offsets that apply to this robot at that dock.
pub fn Estimate.at(self, dock: Estimate) -> Pose { @center().plus(dock.offset) }

// What one fit says of a robot, a dock or a group.
pub data Fitted {
  estimate: Estimate,
  certainty: Certainty? = none,  // of the offset, if there are enough stops to tell
  variation: Variation = Variation {},
}

pub fn Fitted.is_beyond_margin(self) -> Bool {
  @certainty is some(it) and readings.exceeds(readings.from_pose(@estimate.offset).abs(), it.margin)
}

// One plain least-squares fit. Nothing changes it once it's made.
pub type Fit { pub readonly subjects: Map<Subject, Fitted> = Map() }

// A group may name a visitor that has none of its stops. That one is given no offset.
pub fn Fit.of(linked: [Group]) -> Fit {
  var fit = Fit {}
  for group in linked { fit.add_group(group) }
  fit
}

pub fn Fit.expected(self, stop: Stop) -> Pose {
  @subjects[:alone(:robot, stop.robot)].estimate.at(@subjects[:alone(:dock, stop.dock)].estimate)
}

fn Fit.add_group(edit self, with_visitors: Group) {
  group = Group.of(with_visitors.stops)
  solved = Solved.of(group)
  @subjects[Subject.of(with_visitors)] = Fitted.of_group(solved)
  unmeasured = Fitted { estimate: Estimate { shared: readings.to_pose(solved.shared) } }
  for side in Side.all {
    for name in with_visitors.members(side) { @subjects[:alone(side, name)] = unmeasured }
    members = solved.members(side)
    peers = PeersReach.of(members, solved)
    for at, name in group.members(side) {
      @subjects[:alone(side, name)] = Fitted.of_member(members[at], peers, solved)
    }
  }
}

fn Fitted.of_group(solved: Solved) -> Fitted {
  Fitted {
    estimate: Estimate {
      offset: readings.to_pose(solved.shared),
      scatter: solved.totals.residue.scatter(),
    },
    certainty: Certainty.of_group(solved),
    variation: Variation.of_group(solved),
  }
}

fn Fitted.of_member(member: Member, peers: PeersReach, solved: Solved) -> Fitted {
  Fitted {
    estimate: Estimate {
      offset: member.offset,
      shared: readings.to_pose(solved.shared),
      scatter: member.totals.residue.scatter(),
    },
    certainty: Certainty.of_member(member, peers, solved),
    variation: Variation.of_member(member, solved),
  }
}
