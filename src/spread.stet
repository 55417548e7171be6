// Decides whose fault it is that stops still scatter once the offsets are taken away.
import ./fit { Fit, Fitted }
import ./groups
import ./pose { Tolerance }
import ./readings { exceeds, limits }
import ./scatter { Comparison, critical_value, root }
import ./suspects { Subject }
import ./tally { Tally }
import ./trial { Side, Stop }
import ./two_way { Reading }
import ./variation { Variation }

// It's only held against a subject that had a failure.
pub type Spread =
  | ordinary
  | wide    // For a group, it overflows the tolerance. For a member, it's well beyond its peers'.
  | uneven  // The offset depends on the partner, so no one correction fits.

// `wide` has the robots and docks whose scatter is wide. Their groups aren't blamed for it too.
pub fn Spread.of(
  subject: Subject,
  fitted: Fitted,
  tally: Tally,
  wide: Set<Subject>,
  tolerance: Tolerance,
) -> Spread {
  if tally.failed == 0 { return :ordinary }

  is_wide = match subject {
    :alone(_, _) => wide.has(subject)
    :together(_, _) => overflows(fitted, tolerance) and not subject.involves_any(wide)
  }

  if is_wide { return :wide }
  if is_uneven(fitted.variation, tally, tolerance) { :uneven } else { :ordinary }
}

// Returns the robots and docks whose scatter is wide. One bad robot's misses may be widest at one
// dock. So one with a suspect partner has to have missed elsewhere too, or to often go astray.
// Its standard deviation has to be over `least_ratio` times its peers'.
pub fn wide_members(
  evidence: [Stop],
  fit: Fit,
  astray: Set<Subject>,
  least_ratio: F64,
  tolerance: Tolerance,
) -> Set<Subject> {
  var wide = Map<Subject, List<Stop>>()
  for side in Side.all {
    candidates = names_that_stand_out(side, fit, least_ratio, tolerance)
    if candidates.is_empty() { continue }
    theirs = evidence.filter(stop => candidates.has(stop.name(side)))
    for name, stops in suspects.by_name(theirs, side) {
      if is_beyond_peers(side, name, stops, fit, least_ratio, tolerance) {
        wide[:alone(side, name)] = stops
      }
    }
  }

  if wide.is_empty() { return Set() }
  suspected = Set.of(fit.subjects.keys().filter(it => wide.has(it) or astray.has(it)))
  Set.of(wide.keys().filter(member => {
    elsewhere = suspects.not_between(wide[member], suspected)
    elsewhere.size == wide[member].size
      or astray.has(member)
      or elsewhere.any(stop => is_miss(stop, fit, tolerance))
  }))
}

// This saves gathering everyone's stops.
fn names_that_stand_out(side: Side, fit: Fit, least_ratio: F64, tolerance: Tolerance) -> Set<Text> {
  var names = Set<Text>()
  for subject, fitted in fit.subjects {
    variation = fitted.variation
    is_wider = [variation.by_repeats, variation.by_fit].any(
      it => is_wider_than_peers(it, variation, least_ratio, tolerance)
    )
    if is_wider and subject is :alone(its_side, name) and its_side == side { names.add(name) }
  }

  names
}

fn is_beyond_peers(
  side: Side,
  name: Text,
  stops: [Stop],
  fit: Fit,
  least_ratio: F64,
  tolerance: Tolerance,
) -> Bool {
  (variation, tally) = (fit.subjects[:alone(side, name)].variation, Tally.of(stops, tolerance))
  if tally.failed == 0 { return false }
  if is_wider_than_peers(variation.by_repeats, variation, least_ratio, tolerance) { return true }
  has_too_few_repeats(variation, tally, tolerance)
    and is_wider_than_peers(variation.by_fit, variation, least_ratio, tolerance)
    and groups.names(stops.filter(stop => is_miss(stop, fit, tolerance)), side.other()).size >= 3
}

// A repeat or two mustn't clear a shaky one, unless they show that it's steady at each partner.
fn has_too_few_repeats(variation: Variation, tally: Tally, tolerance: Tolerance) -> Bool {
  repeats = variation.by_repeats.count
  repeats == 0.0
    or (scatter.are_few(repeats, variation.residue.misfit)
      and not is_uneven(variation, tally, tolerance))
}

// Whether it would fail with every offset taken away.
fn is_miss(stop: Stop, fit: Fit, tolerance: Tolerance) -> Bool {
  not tolerance.allows(stop.pose.minus(fit.expected(stop)))
}

fn is_wider_than_peers(
  comparison: Comparison,
  variation: Variation,
  least_ratio: F64,
  tolerance: Tolerance,
) -> Bool {
  freedom = comparison.freedom() else return false
  (own, peers) = (comparison.own / comparison.count, comparison.peers / comparison.count)

  // By chance, the log of a ratio of standard deviations varies by about 1 / sqrt(freedom).
  ratio = freedom.map(it => max((critical_value(it) / it.sqrt()).exp(), least_ratio))
  is_beyond(variation, own, peers, peers * ratio * ratio, tolerance)
}

// Whether its own variance is over the limit and large enough to matter, on an axis where its other
// stops bear out its worst stop or pairing.
pub fn is_beyond(
  variation: Variation,
  own: Reading,
  peers: Reading,
  limit: Reading,
  tolerance: Tolerance,
) -> Bool {
  calmest = variation.calmest else return false
  (noticeable, slight) = (limits(tolerance) / 4.0, limits(tolerance) / 10.0)
  (least, narrow) = (limit.max(noticeable * noticeable), peers.max(slight * slight))
  readings.any_axis(axis => {
    own.component(axis) > least.component(axis)
      and is_likelier(calmest.component(axis), own.component(axis), narrow.component(axis))
  })
}

// Whether stops with this variance are likelier to come of the wide scatter than of the narrow.
fn is_likelier(variance: F64, wide: F64, narrow: F64) -> Bool {
  variance / narrow - variance / wide > (wide / narrow).ln()
}

fn overflows(fitted: Fitted, tolerance: Tolerance) -> Bool {
  variance = fitted.estimate.scatter.variance() else return false
  (all, rest) = (root(variance) * 2.0, root(fitted.variation.calmest else variance) * 3.0)
  exceeds(all.min(rest), limits(tolerance))
}

// The fit bends to a busy pairing, and its many stops then thin out what misfit is left. So one odd
// pairing is enough.
fn is_uneven(variation: Variation, tally: Tally, tolerance: Tolerance) -> Bool {
  if exceeds(variation.widest_gap, limits(tolerance) * 0.75) { return true }

  (random, misfit) = (variation.residue.random, variation.residue.misfit)
  (some(_), some(_)) = (random.variance(), misfit.variance()) else return false
  by_chance = random.rare_square() * misfit.freedom
  noticeable = limits(tolerance) / 4.0
  exceeds(misfit.squares, by_chance.max(noticeable * noticeable * F64(tally.total())))
}
