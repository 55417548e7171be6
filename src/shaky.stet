// Finds the robots and docks that are shaky, and fits the others without their stops. One that's
// shaky would otherwise blur everyone's offset, and pass for what's usual among its peers.
import vectors { vec3 }
import ./fit { Fit }
import ./groups { Group }
import ./pose { Tolerance }
import ./readings { limits }
import ./scatter
import ./spread
import ./suspects { Subject }
import ./trial { Side, Stop }
import ./two_way { Reading }
import ./variation { Variation }

// It takes this many times its peers' scatter to be at fault. Each that's set aside makes the peers
// look steadier, so it then takes more, or a fleet that only varies would be blamed a few at a
// time.
const first_ratio = 1.5
const later_ratio = 2.0

// `wide` has the robots and docks that are at fault for scatter.
pub data Steadied { fit: Fit, wide: Set<Subject> }

// Some of a group's stops, with the groups that they alone would make, and their fit.
type Rest { stops: List<Stop>, linked: List<Group>, fit: Fit }

// `astray` has the robots and docks that often go astray.
pub fn Steadied.of(linked: [Group], astray: Set<Subject>, tolerance: Tolerance) -> Steadied {
  var all = Steadied { fit: Fit.of([]), wide: Set() }
  for at, group in linked {
    var fit = Fit.of(linked[at..at + 1])
    (wide, rest) = search(group.stops, fit, astray, first_ratio, tolerance)
    if rest is some(steady)
        and steady.core() is some(core)
        and is_surer(core, steady.fit, fit, tolerance) {
      fit.prefer(group, core, steady.fit)
    }

    all.fit.add_all(fit)
    all.wide.add_all(wide)
  }

  all
}

// Returns those whose scatter is wide, and what's left without the shaky ones, if there are any.
fn search(
  stops: [Stop],
  fit: Fit,
  astray: Set<Subject>,
  least_ratio: F64,
  tolerance: Tolerance,
) -> (Set<Subject>, Rest?) {
  wide = confirmed_wide(stops, fit, astray, least_ratio, tolerance)
  if not wide.is_empty() {
    return search_on(Rest.without(stops, wide), wide, astray, tolerance)
  }

  // Two that are as shaky as each other only stand out once one of them is set aside.
  suspect = shakiest(fit, tolerance) else return (Set(), none)
  rest = Rest.without(stops, Set.of([suspect]))
  hidden = confirmed_wide(rest.stops, rest.fit, astray, later_ratio, tolerance)
  if not hidden.is_empty() {
    return search_on(Rest.without(stops, hidden), hidden, astray, tolerance)
  }

  if not rest.is_far_steadier_than(fit.subjects[suspect].variation, tolerance) {
    return (Set(), none)
  }

  search_on(rest, Set(), astray, tolerance)
}

fn search_on(
  take rest: Rest,
  wide: Set<Subject>,
  astray: Set<Subject>,
  tolerance: Tolerance,
) -> (Set<Subject>, Rest?) {
  (more, last) = search(rest.stops, rest.fit, astray, later_ratio, tolerance)
  (wide.union(more), last else rest)
}

// One that's very shaky bends the fit, and its partners can then seem to miss everywhere. So if
// there are both robots and docks, those across from the widest have to stand out without its side
// too.
fn confirmed_wide(
  stops: [Stop],
  fit: Fit,
  astray: Set<Subject>,
  least_ratio: F64,
  tolerance: Tolerance,
) -> Set<Subject> {
  wide = spread.wide_members(stops, fit, astray, least_ratio, tolerance)
  some(:alone(side, _)) = wide.keys()
      .max_by(it => shakiness(fit.subjects[it].variation, tolerance).max_abs_component())
    else return wide
  first = wide.filter(it => it is :alone(its_side, _) and its_side == side)
  if first.size == wide.size { return wide }
  rest = Rest.without(stops, first)
  spread.wide_members(rest.stops, rest.fit, astray, least_ratio, tolerance)
    .intersection(wide)
    .union(first)
}

// Its standard deviation without its worst stop or pairing, in tolerances.
fn shakiness(variation: Variation, tolerance: Tolerance) -> Reading {
  scatter.root(variation.calmest else Reading.zero()).over(limits(tolerance))
}

fn Rest.without(stops: [Stop], members: Set<Subject>) -> Rest {
  kept = suspects.not_of(stops, members)
  linked = groups.linked(kept)
  Rest { stops: kept, fit: Fit.of(linked), linked }
}

// Returns the robot or the dock that scatters most, but for its worst stop or pairing, of those
// that have a quarter of all their group's squares.
fn shakiest(fit: Fit, tolerance: Tolerance) -> Subject? {
  fit.subjects
    .filter_map((subject, fitted) => {
      (own, all) = (fitted.variation.residue.total(), fitted.variation.pooled)
      (some(variance), some(pooled)) = (own.variance(), all.variance()) else return none
      calmest = shakiness(fitted.variation, tolerance)
      widest = readings
        .each_axis(axis => {
          has_much = 4.0 * own.squares.component(axis) >= all.squares.component(axis)
          is_wider = variance.component(axis) > pooled.component(axis) * 1.01
          is_noticeable = 4.0 * variance.component(axis).sqrt() > limits(tolerance).component(axis)
          if has_much and is_wider and is_noticeable { calmest.component(axis) } else { 0.0 }
        })
        .max_abs_component()
      if widest > 0.0 { (subject, widest) } else { none }
    })
    .max_by(it => it.1)
    .map(it => it.0)
}

// Too few repeats can leave it short of a fault, though it would still hide the others'.
fn Rest.is_far_steadier_than(self, suspect: Variation, tolerance: Tolerance) -> Bool {
  core = @core() else return false
  steady = @fit.subjects[Subject.of(core)].variation.residue.total()
  (some(own), some(peers)) =
    (suspect.residue.total().variance(), steady.sound_variance()) else return false
  spread.is_beyond(suspect, own, peers, steady.rare_square(), tolerance)
}

// Returns the group that has most of the robots and docks, if the shaky ones weren't their only
// link.
fn Rest.core(self) -> read Group? {
  members = @linked.sum(group => group.robots.size + group.docks.size)
  @linked.first_where(group => 2 * (group.robots.size + group.docks.size) > members)
}

// Whether the core's offsets are surer for losing those stops. One that's left with no peer would
// lose its offset to the group, so that mustn't have been clear.
fn is_surer(core: Group, steady: Fit, whole: Fit, tolerance: Tolerance) -> Bool {
  var gained = 0.0
  for side in Side.all {
    for name in core.members(side) {
      (now, before) = (steady.subjects[:alone(side, name)], whole.subjects[:alone(side, name)])
      (some(error), some(old_error)) =
        (now.certainty?.error, before.certainty?.error) else return false
      if core.members(side).size == 1 and before.is_beyond_margin() { return false }
      gained += (old_error - error).over(limits(tolerance)).dot(vec3(1.0, 1.0, 1.0))
    }
  }

  gained > 0.0
}
