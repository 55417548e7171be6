// Tells a steady offset from chance, and decides whether it's a fault.
import ./certainty { Certainty }
import ./corrections { Correction }
import ./pose { Pose, Tolerance }
import ./readings { limits }
import ./steadied { Steadied }
import ./suspects { Suspect }
import ./tally { passes }
import ./two_way { Reading }

pub type Offset =
  | unknown  // There are too few stops to measure the scatter.
  | uncompared  // Nothing in the fit compares it with a peer.
  | unclear  // Scatter could have caused what matters of it, or it could as well be the partners'.
  | slight  // It's real, but what matters of it is at most a tenth of the tolerance.
  | steady  // It's real, but correcting it wouldn't have gained a pass.
  | differs  // It's out of tolerance, but only from its peers: its own stops all passed.
  | costly

pub fn Offset.is_clear(self) -> Bool { self is :slight | :steady | :differs | :costly }

// A shaky partner's stops had no say in the offset, and have none in the verdict. If they're all
// that a steady offset would gain by, that's luck, and mustn't make it a step.
pub fn Offset.in_fit(fit: Steadied, evidence: Suspect, tolerance: Tolerance) -> Offset {
  claim if evidence.subject is :alone(_, _) and result is :costly {
    any stop in evidence.stops { not passes(stop, tolerance) }
  }

  (offset, certainty) =
    (fit.estimates[evidence.subject].offset, fit.standing_fit(evidence.subject).certainty)
  if fit.set_aside.is_empty() or fit.set_aside.has(evidence.subject) {
    return Offset.of(offset, certainty, evidence, tolerance)
  }

  basis = Suspect {
    subject: evidence.subject,
    stops: suspects.not_of(evidence.stops, fit.set_aside),
  }

  judged = Offset.of(offset, certainty, basis, tolerance)
  if judged is :steady and gains_passes(offset, evidence, tolerance) { :unclear } else { judged }
}

// Each axis has to be clear by itself, or a harmless offset would vouch for a chance one.
fn Offset.of(
  offset: Pose,
  certainty: Certainty?,
  evidence: Suspect,
  tolerance: Tolerance,
) -> Offset {
  claim if evidence.subject is :alone(_, _) and result is :costly {
    any stop in evidence.stops { not passes(stop, tolerance) }
  }

  Certainty { margin, leeway, .. } = certainty else return :unknown
  clear = part_beyond(margin, offset, leeway)
  large = part_beyond(margin.max(limits(tolerance) / 10.0), offset, leeway)
  if clear == Pose {} { return :unclear }

  // When a robot and a dock are both out, neither correction gains anything alone.
  if not tolerance.allows(large) {
    has_failure = evidence.stops.any(stop => not tolerance.allows(stop.pose))
    return if has_failure or evidence.subject is :together(_, _) { :costly } else { :differs }
  }

  if not gains_passes(offset, evidence, tolerance) {
    return if large == Pose {} { :slight } else { :steady }
  }

  if gains_passes(large, evidence, tolerance) { return :costly }
  if gains_passes(clear, evidence, tolerance) { :slight } else { :unclear }
}

// Keeps the axes on which the offset is over the limit, less what could as well be the partners'.
fn part_beyond(limit: Reading, offset: Pose, leeway: Reading) -> Pose {
  parts = readings.from_pose(offset)
  readings.to_pose(readings.each_axis(axis => {
    (part, either) = (parts.component(axis), leeway.component(axis))
    if part.abs() > limit.component(axis) { part - part.clamp(-either, either) } else { 0.0 }
  }))
}

fn gains_passes(offset: Pose, evidence: Suspect, tolerance: Tolerance) -> Bool {
  correction = Correction.of(evidence, tolerance.rounded(offset), tolerance)
  correction.brought_in > correction.pushed_out
}
