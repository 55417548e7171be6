// Tells a steady offset or a wide scatter from chance, and decides whether it's a fault.
import ./corrections { Correction }
import ./fit { Estimate, Fit }
import ./pose { Pose, Tolerance }
import ./readings { exceeds, limits }
import ./scatter { Comparison, critical_value, root }
import ./suspects { Subject, Suspect }
import ./tally { Tally, passes }
import ./trial { Side, Stop }
import ./two_way { Reading }

pub type Offset =
  | unknown  // There are too few stops to measure the scatter.
  | uncompared  // Nothing in the fit compares it with a peer.
  | unclear  // Scatter could have caused what matters of it, or it could as well be the partners'.
  | slight  // It's real, but what matters of it is at most a tenth of the tolerance.
  | steady  // It's real, but correcting it wouldn't have gained a pass.
  | differs  // It's out of tolerance, but only from its peers: its own stops all passed.
  | costly

pub fn Offset.is_clear(self) -> Bool { self is :slight | :steady | :differs | :costly }

// Each axis has to be clear by itself, or a harmless offset would vouch for a chance one.
pub fn Offset.of(estimate: Estimate, evidence: Suspect, tolerance: Tolerance) -> Offset {
  claim if evidence.subject is :alone(_, _) and result is :costly {
    any stop in evidence.stops { not passes(stop, tolerance) }
  }

  margin = margin_of_error(estimate) else return :unknown
  clear = part_beyond(margin, estimate)
  large = part_beyond(margin.max(limits(tolerance) / 10.0), estimate)
  if clear == Pose {} { return :unclear }

  // When a robot and a dock are both out, neither correction gains anything alone.
  if not tolerance.allows(large) {
    has_failure = evidence.stops.any(stop => not tolerance.allows(stop.pose))
    return if has_failure or evidence.subject is :together(_, _) { :costly } else { :differs }
  }

  if not gains_passes(estimate.offset, evidence, tolerance) {
    return if large == Pose {} { :slight } else { :steady }
  }

  if gains_passes(large, evidence, tolerance) { return :costly }
  if gains_passes(clear, evidence, tolerance) { :slight } else { :unclear }
}

// Keeps the axes on which the offset is over the limit, less what could as well be the partners'.
fn part_beyond(limit: Reading, estimate: Estimate) -> Pose {
  offset = readings.from_pose(estimate.offset)
  readings.to_pose(readings.each_axis(axis => {
    (part, leeway) = (offset.component(axis), estimate.leeway.component(axis))
    if part.abs() > limit.component(axis) { part - part.clamp(-leeway, leeway) } else { 0.0 }
  }))
}

fn gains_passes(offset: Pose, evidence: Suspect, tolerance: Tolerance) -> Bool {
  correction = Correction.of(evidence, tolerance.rounded(offset), tolerance)
  correction.brought_in > correction.pushed_out
}

// What's left once the offsets are taken away. It's only held against a subject that had a failure.
pub type Spread =
  | ordinary
  | wide    // For a group, it overflows the tolerance. For a member, it's well beyond its peers'.
  | uneven  // The offset depends on the partner, so no one correction fits.

// `wide` has the robots and docks whose scatter is wide. Their groups aren't blamed for it too.
pub fn Spread.of(evidence: Suspect, fit: Fit, wide: Set<Subject>, tolerance: Tolerance) -> Spread {
  tally = Tally.of(evidence.stops, tolerance)
  if tally.failed == 0 { return :ordinary }

  estimate = fit.estimates[evidence.subject]
  uneven = is_uneven(estimate, tally, tolerance)
  is_wide = match evidence.subject {
    :alone(side, _) => is_wider_than_peers(estimate.by_repeats, tolerance)
      or (has_too_few_repeats(estimate, uneven)
        and is_wider_than_peers(estimate.by_fit, tolerance)
        and partners_missed(side, evidence.stops, fit, tolerance) >= 3)
    :together(_, _) => overflows(estimate, tolerance) and not evidence.subject.involves_any(wide)
  }

  if is_wide { return :wide }
  if uneven { :uneven } else { :ordinary }
}

// A repeat or two mustn't clear a shaky one, unless they show that it's steady at each partner.
fn has_too_few_repeats(estimate: Estimate, uneven: Bool) -> Bool {
  repeats = estimate.by_repeats.count
  repeats == 0.0 or (scatter.are_few(repeats, estimate.residue.misfit) and not uneven)
}

// Counts the partners at which a stop would fail with every offset taken away.
fn partners_missed(side: Side, stops: [Stop], fit: Fit, tolerance: Tolerance) -> Int {
  missed = stops.filter(stop => not tolerance.allows(stop.pose.minus(fit.expected(stop))))
  Set.of(missed.map(stop => stop.name(side.other()))).size
}

fn is_wider_than_peers(comparison: Comparison, tolerance: Tolerance) -> Bool {
  freedom = comparison.freedom() else return false

  // By chance, the log of a ratio of standard deviations varies by about 1 / sqrt(freedom).
  ratio = freedom.map(it => max((critical_value(it) / it.sqrt()).exp(), 1.5))
  limit = root(comparison.peers / comparison.count) * ratio
  exceeds(root(comparison.own / comparison.count), limit.max(limits(tolerance) / 4.0))
}

fn overflows(estimate: Estimate, tolerance: Tolerance) -> Bool {
  estimate.residue.scatter().variance() is some(variance)
    and exceeds(root(variance) * 2.0, limits(tolerance))
}

fn is_uneven(estimate: Estimate, tally: Tally, tolerance: Tolerance) -> Bool {
  (random, misfit) = (estimate.residue.random, estimate.residue.misfit)
  (some(noise), some(_)) = (random.variance(), misfit.variance()) else return false
  by_chance = noise * misfit.freedom * critical_value(random.freedom).powi(2)
  noticeable = limits(tolerance) / 4.0
  exceeds(misfit.squares, by_chance.max(noticeable * noticeable * F64(tally.total())))
}

fn margin_of_error(estimate: Estimate) -> Reading? {
  own = try estimate.error()
  (own + estimate.leeway).max(estimate.peers_reach) + 1.0  // The 1 is for rounding.
}
