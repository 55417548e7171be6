// Finds the robots and docks that are shaky, and what's left without their stops.
import ./fit { Fit }
import ./groups { Group }
import ./pose { Tolerance }
import ./readings { limits }
import ./scatter { beyond_rounding }
import ./standard { Standard }
import ./suspects { Subject }
import ./trial { Stop }
import ./two_way { Reading }
import ./variation { Variation }

// Some of a group's stops, with the groups that they alone would make, and their fit.
pub data Rest { stops: List<Stop>, linked: List<Group>, fit: Fit }

// `wide` has those that are at fault for scatter. `rest` may be without others too.
pub data Shaky { wide: Set<Subject>, rest: Rest }

// Sets them aside a round at a time, until nobody who's left is shaky. Returns none if nobody was.
// `astray` has the robots and docks that often go astray.
pub fn search(stops: [Stop], fit: Fit, astray: Set<Subject>, tolerance: Tolerance) -> Shaky? {
  standard = Standard.first(astray, tolerance)
  var found = try one_round(stops, fit, standard)
  while one_round(found.rest.stops, found.rest.fit, standard.later()) is some(more) {
    found = Shaky { wide: found.wide.union(more.wide), rest: more.rest }
  }

  found
}

fn one_round(stops: [Stop], fit: Fit, standard: Standard) -> Shaky? {
  wide = confirmed_wide(stops, fit, standard)
  if not wide.is_empty() { return Shaky { rest: Rest.without(stops, wide), wide } }

  // Two that are as shaky as each other only stand out once one of them is set aside.
  suspect = try shakiest(fit, standard.tolerance)
  rest = Rest.without(stops, Set.of([suspect]))
  hidden = confirmed_wide(rest.stops, rest.fit, standard.later())
  if not hidden.is_empty() {
    return Shaky { rest: Rest.without(stops, hidden), wide: hidden }
  }

  if not rest.is_far_steadier_than(fit.subjects[suspect].variation, standard.tolerance) {
    return none
  }

  Shaky { wide: Set(), rest }
}

// One that's very shaky bends the fit, and its partners can then seem to miss everywhere. So if
// there are both robots and docks, those across from the widest have to stand out without its side
// too.
fn confirmed_wide(stops: [Stop], fit: Fit, standard: Standard) -> Set<Subject> {
  wide = standard.wide_members(stops, fit)
  some(:alone(side, _)) = wide.keys()
      .max_by(it => shakiness(fit.subjects[it].variation, standard.tolerance).max_abs_component())
    else return wide
  first = wide.filter(it => it is :alone(its_side, _) and its_side == side)
  if first.size == wide.size { return wide }
  rest = Rest.without(stops, first)
  standard.wide_members(rest.stops, rest.fit).intersection(wide).union(first)
}

// Its standard deviation without its worst stop or pairing, in tolerances.
fn shakiness(variation: Variation, tolerance: Tolerance) -> Reading {
  scatter.root(variation.calmest else Reading.zero()).over(limits(tolerance))
}

fn Rest.without(stops: [Stop], members: Set<Subject>) -> Rest {
  kept = suspects.not_of(stops, members)
  linked = groups.linked(kept)
  Rest { stops: kept, fit: Fit.of(linked), linked }
}

// Returns the robot or the dock that scatters most, but for its worst stop or pairing, of those
// that have a quarter of all their group's squares. It has to scatter more than its group, which
// rules out the group itself, and a member that has all its stops.
fn shakiest(fit: Fit, tolerance: Tolerance) -> Subject? {
  fit.subjects
    .filter_map((subject, fitted) => {
      (own, all) = (fitted.variation.residue.total(), fitted.variation.pooled)
      (some(variance), some(pooled)) = (own.variance(), all.variance()) else return none
      calmest = shakiness(fitted.variation, tolerance)
      widest = readings
        .each_axis(axis => {
          has_much = 4.0 * own.squares.component(axis) >= all.squares.component(axis)
          is_wider = variance.component(axis) > pooled.component(axis) * beyond_rounding
          is_noticeable = 4.0 * variance.component(axis).sqrt() > limits(tolerance).component(axis)
          if has_much and is_wider and is_noticeable { calmest.component(axis) } else { 0.0 }
        })
        .max_abs_component()
      if widest > 0.0 { (subject, widest) } else { none }
    })
    .max_by(it => it.1)
    .map(it => it.0)
}

// Too few repeats can leave it short of a fault, though it would still hide the others'.
fn Rest.is_far_steadier_than(self, suspect: Variation, tolerance: Tolerance) -> Bool {
  core = @core() else return false
  steady = @fit.subjects[Subject.of(core)].variation.residue.total()
  (some(own), some(peers)) =
    (suspect.residue.total().variance(), steady.sound_variance()) else return false
  suspect.is_beyond(own, peers, steady.rare_square(), tolerance)
}

// Returns the group that has most of the robots and docks, if the shaky ones weren't their only
// link.
pub fn Rest.core(self) -> read Group? {
  members = @linked.sum(group => group.robots.size + group.docks.size)
  @linked.first_where(group => 2 * (group.robots.size + group.docks.size) > members)
}
