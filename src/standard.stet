// The standard that a robot's or a dock's scatter is held to, in one fit.
import ./fit { Fit }
import ./groups
import ./pose { Tolerance }
import ./scatter { Comparison, critical_value }
import ./suspects { Subject }
import ./tally { Tally }
import ./trial { Side, Stop }
import ./variation { Variation }

// It takes this many times its peers' scatter to be at fault. Each that's set aside makes the peers
// look steadier, so it then takes more, or a fleet that only varies would be blamed a few at a
// time.
const first_ratio = 1.5
const later_ratio = 2.0

pub type Standard {
  least_ratio: F64,           // of its standard deviation to its peers'
  astray: read Set<Subject>,  // the robots and docks that often go astray
  pub readonly tolerance: Tolerance,
}

pub fn Standard.first(astray: Set<Subject>, tolerance: Tolerance) -> Standard {
  Standard { least_ratio: first_ratio, astray, tolerance }
}

// The standard once anyone has been set aside.
pub fn Standard.later(self) -> Standard { Standard { ..self, least_ratio: later_ratio } }

// Returns the robots and docks whose scatter is wide. One bad robot's misses may be widest at one
// dock. So one with a suspect partner has to have missed elsewhere too, or to often go astray.
pub fn Standard.wide_members(self, evidence: [Stop], fit: Fit) -> Set<Subject> {
  var wide = Map<Subject, List<Stop>>()
  for side in Side.all {
    candidates = @names_that_stand_out(side, fit)
    if candidates.is_empty() { continue }
    theirs = evidence.filter(stop => candidates.has(stop.name(side)))
    for name, stops in suspects.by_name(theirs, side) {
      if @is_beyond_peers(side, name, stops, fit) { wide[:alone(side, name)] = stops }
    }
  }

  if wide.is_empty() { return Set() }
  suspected = Set.of(fit.subjects.keys().filter(it => wide.has(it) or @astray.has(it)))
  Set.of(wide.keys().filter(member => {
    elsewhere = suspects.not_between(wide[member], suspected)
    elsewhere.size == wide[member].size
      or @astray.has(member)
      or elsewhere.any(stop => is_miss(stop, fit, @tolerance))
  }))
}

// This saves gathering everyone's stops.
fn Standard.names_that_stand_out(self, side: Side, fit: Fit) -> Set<Text> {
  var names = Set<Text>()
  for subject, fitted in fit.subjects {
    own = fitted.variation
    is_wider = @is_wider(own, own.by_repeats) or @is_wider(own, own.by_fit)
    if is_wider and subject is :alone(its_side, name) and its_side == side { names.add(name) }
  }

  names
}

fn Standard.is_beyond_peers(self, side: Side, name: Text, stops: [Stop], fit: Fit) -> Bool {
  (own, tally) = (fit.subjects[:alone(side, name)].variation, Tally.of(stops, @tolerance))
  if tally.failed == 0 { return false }
  if @is_wider(own, own.by_repeats) { return true }
  has_too_few_repeats(own, tally, @tolerance)
    and @is_wider(own, own.by_fit)
    and groups.names(stops.filter(stop => is_miss(stop, fit, @tolerance)), side.other()).size >= 3
}

fn Standard.is_wider(self, variation: Variation, comparison: Comparison) -> Bool {
  freedom = comparison.freedom() else return false
  (own, peers) = (comparison.own / comparison.count, comparison.peers / comparison.count)

  // By chance, the log of a ratio of standard deviations varies by about 1 / sqrt(freedom).
  ratio = freedom.map(it => max((critical_value(it) / it.sqrt()).exp(), @least_ratio))
  variation.is_beyond(own, peers, peers * ratio * ratio, @tolerance)
}

// A repeat or two mustn't clear a shaky one, unless they show that it's steady at each partner.
fn has_too_few_repeats(variation: Variation, tally: Tally, tolerance: Tolerance) -> Bool {
  repeats = variation.by_repeats.count
  repeats == 0.0
    or (scatter.are_few(repeats, variation.residue.misfit)
      and not variation.is_uneven(tally, tolerance))
}

// Whether it would fail with every offset taken away.
fn is_miss(stop: Stop, fit: Fit, tolerance: Tolerance) -> Bool {
  not tolerance.allows(stop.pose.minus(fit.expected(stop)))
}
