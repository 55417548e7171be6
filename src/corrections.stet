// Replays the measured stops with one offset taken away, and ranks the results.
import ./pose { Pose, Tolerance, is_inside }
import ./suspects { Subject, Suspect }
import ./tally { passes }
import ./trial { Stop }

// What would have happened if `offset` had been taken from each of the subject's stops.
pub data Correction { subject: Subject, offset: Pose, brought_in: Int, pushed_out: Int }

pub spec fn would_pass(stop: Stop, offset: Pose, tolerance: Tolerance) -> Bool {
  at = stop.pose
  is_inside(tolerance, at.forward - offset.forward, at.left - offset.left, at.turn - offset.turn)
}

pub spec fn is_honest(correction: Correction, stops: [Stop], tolerance: Tolerance) -> Bool {
  offset = correction.offset
  correction.brought_in
      == stops.count(stop => not passes(stop, tolerance) and would_pass(stop, offset, tolerance))
    and correction.pushed_out
      == stops.count(stop => passes(stop, tolerance) and not would_pass(stop, offset, tolerance))
}

pub fn Correction.of(suspect: Suspect, offset: Pose, tolerance: Tolerance) -> Correction {
  claim result.subject == suspect.subject and result.offset == offset
  claim is_honest(result, suspect.stops, tolerance)

  // No loss is hidden: the two counts explain the whole change in the number of passes.
  claim suspect.stops.count(stop => would_pass(stop, offset, tolerance))
    == suspect.stops.count(stop => passes(stop, tolerance)) + result.brought_in - result.pushed_out

  var brought_in = 0, pushed_out = 0
  for stop in suspect.stops {
    (before, after) = (tolerance.allows(stop.pose), tolerance.allows(stop.pose.minus(offset)))
    if after and not before { brought_in += 1 }
    if before and not after { pushed_out += 1 }
  }

  Correction { subject: suspect.subject, offset, brought_in, pushed_out }
}

// A tie goes to the correction that does less harm, and then to the earlier one.
pub fn ranked(corrections: [Correction]) -> List<Correction> {
  claim is_permutation(result, corrections)
  claim every at in 1..result.size { result[at - 1].brought_in >= result[at].brought_in }

  corrections.sorted_by(correction => (-correction.brought_in, correction.pushed_out))
}
