// Works out how sure one fit is of an offset. verdict.stet decides whether it's a fault.
import ./leftovers { Member, Solved }
import ./pose { Pose }
import ./readings
import ./scatter { Residue, Scatter }
import ./sway
import ./two_way { Reading }

pub data Certainty {
  error: Reading,   // how far chance could have moved the offset
  margin: Reading,  // how large the offset has to be to be clear
  leeway: Reading,  // how much of it could as well be the partners'
}

// An offset is rounded to a whole unit, which mustn't be what makes it clear.
const rounding = 1.0

// Returns none if the group has too few stops to measure its scatter.
pub fn Certainty.of_group(solved: Solved) -> Certainty? {
  error =
    try error_of(solved.shared_variance, solved.totals.residue, solved.pooled(), Reading.zero())
  Certainty { error, margin: error + rounding, leeway: Reading.zero() }
}

// `peers` is for all the robots of its group, or all the docks.
pub fn Certainty.of_member(member: Member, peers: PeersReach, solved: Solved) -> Certainty? {
  error = try member_error(member, solved)
  own_reach = error.max(sway.reach(member, solved)) + solved.leeway
  margin = own_reach.max(peers.toward(member.offset)) + rounding
  Certainty { error, margin, leeway: solved.leeway }
}

// Offsets are measured from a baseline that one member may have set with a single stop. So one only
// stands out if it's beyond some peer by more than that peer's own error. This is how large it has
// to be for that, in either direction.
pub type PeersReach { up: Reading, down: Reading }

pub fn PeersReach.of(members: [Member], solved: Solved) -> PeersReach {
  var up = readings.each_axis(_ => F64.infinity()), down = up
  for member in members {
    error = member_error(member, solved) else continue
    offset = readings.from_pose(member.offset)
    (up, down) = (up.min(error + offset), down.min(error - offset))
  }

  PeersReach { up, down }
}

fn PeersReach.toward(self, offset: Pose) -> Reading {
  readings.each_axis(axis => {
    is_up = readings.from_pose(offset).component(axis) > 0.0
    if is_up { @up.component(axis) } else { @down.component(axis) }
  })
}

fn member_error(member: Member, solved: Solved) -> Reading? {
  error_of(member.variance, member.totals.residue, solved.pooled(), partners_noise(member, solved))
}

// This takes the worst view of the noise: the whole group's, the subject's own, its partners', or
// how much its offset changes with the partner. `variance` is the offset's, as a multiple of that.
fn error_of(variance: F64, own: Residue, pooled: Scatter, partners: Reading) -> Reading? {
  var noise = partners.max(try pooled.variance())
  for part in [own.total(), own.misfit] {
    if part.variance() is some(of_part) { noise = noise.max(of_part) }
  }

  scatter.root(noise * variance) * scatter.critical_value(pooled.freedom)
}

// The variance of its partner, at its average stop. One whose scatter can't be measured adds
// nothing.
fn partners_noise(member: Member, solved: Solved) -> Reading {
  var total = Reading.zero()
  for one in solved.leftovers_of(member) {
    if solved.totals_of(member.side.other(), one).residue.total().variance() is some(variance) {
      total += variance * F64(one.stop_count)
    }
  }

  total / F64(member.totals.stop_count)
}
