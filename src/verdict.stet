// Tells a steady offset from chance, and decides whether it's a fault.
import ./corrections { Correction }
import ./fit { Estimate, Fit }
import ./pose { Pose, Tolerance }
import ./readings { limits }
import ./suspects { Suspect }
import ./tally { passes }
import ./two_way { Reading }

pub type Offset =
  | unknown  // There are too few stops to measure the scatter.
  | uncompared  // Nothing in the fit compares it with a peer.
  | unclear  // Scatter could have caused what matters of it, or it could as well be the partners'.
  | slight  // It's real, but what matters of it is at most a tenth of the tolerance.
  | steady  // It's real, but correcting it wouldn't have gained a pass.
  | differs  // It's out of tolerance, but only from its peers: its own stops all passed.
  | costly

pub fn Offset.is_clear(self) -> Bool { self is :slight | :steady | :differs | :costly }

// A shaky partner's stops had no say in the offset, and have none in the verdict. If they're all
// that a steady offset would gain by, that's luck, and mustn't make it a step.
pub fn Offset.in_fit(fit: Fit, evidence: Suspect, tolerance: Tolerance) -> Offset {
  claim if evidence.subject is :alone(_, _) and result is :costly {
    any stop in evidence.stops { not passes(stop, tolerance) }
  }

  estimate = fit.estimates[evidence.subject]
  if fit.set_aside.is_empty() or fit.set_aside.has(evidence.subject) {
    return Offset.of(estimate, evidence, tolerance)
  }

  basis = Suspect {
    subject: evidence.subject,
    stops: suspects.not_of(evidence.stops, fit.set_aside),
  }

  offset = Offset.of(estimate, basis, tolerance)
  if offset is :steady and gains_passes(estimate.offset, evidence, tolerance) {
    :unclear
  } else {
    offset
  }
}

// Each axis has to be clear by itself, or a harmless offset would vouch for a chance one.
fn Offset.of(estimate: Estimate, evidence: Suspect, tolerance: Tolerance) -> Offset {
  claim if evidence.subject is :alone(_, _) and result is :costly {
    any stop in evidence.stops { not passes(stop, tolerance) }
  }

  margin = estimate.margin() else return :unknown
  clear = part_beyond(margin, estimate)
  large = part_beyond(margin.max(limits(tolerance) / 10.0), estimate)
  if clear == Pose {} { return :unclear }

  // When a robot and a dock are both out, neither correction gains anything alone.
  if not tolerance.allows(large) {
    has_failure = evidence.stops.any(stop => not tolerance.allows(stop.pose))
    return if has_failure or evidence.subject is :together(_, _) { :costly } else { :differs }
  }

  if not gains_passes(estimate.offset, evidence, tolerance) {
    return if large == Pose {} { :slight } else { :steady }
  }

  if gains_passes(large, evidence, tolerance) { return :costly }
  if gains_passes(clear, evidence, tolerance) { :slight } else { :unclear }
}

// Keeps the axes on which the offset is over the limit, less what could as well be the partners'.
fn part_beyond(limit: Reading, estimate: Estimate) -> Pose {
  offset = readings.from_pose(estimate.offset)
  readings.to_pose(readings.each_axis(axis => {
    (part, leeway) = (offset.component(axis), estimate.leeway.component(axis))
    if part.abs() > limit.component(axis) { part - part.clamp(-leeway, leeway) } else { 0.0 }
  }))
}

fn gains_passes(offset: Pose, evidence: Suspect, tolerance: Tolerance) -> Bool {
  correction = Correction.of(evidence, tolerance.rounded(offset), tolerance)
  correction.brought_in > correction.pushed_out
}
