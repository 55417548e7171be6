// Decides what counts as "no offset" for a group's robots and for its docks, on one axis.
//
// A trial only measures a robot's effect plus a dock's, so this takes the simplest story: the one
// whose offsets add up to the least, counting an offset that they all share as one more. Averages
// wouldn't do, since they spread one robot's fault over all the good ones.
import vectors { vec3 }
import ./pose { half_turn, nearest_unit, units_per_degree }
import ./readings { nearest_heading, turn_size }
import ./two_way { Reading, Solution }

// A robot's own offset is its effect less `robots`, and a dock's is its effect less `docks`. The
// sum of the two is the offset that they share. Moving up to `leeway` from one side to the other
// would make just as simple a story.
pub data Baseline { robots: F64, docks: F64, leeway: F64 = 0.0 }

// Returns the robots' baseline, the docks' and the leeway between them, on all three axes.
pub fn of(solution: Solution) -> (Reading, Reading, Reading) {
  [x, y, z] = [0, 1, 2].map(axis => {
    robots = solution.rows.map(effect => effect.value.component(axis))
    docks = solution.columns.map(effect => effect.value.component(axis))
    if axis == 2 { choose_around_circle(robots, docks) } else { choose(robots, docks) }
  }) else panic("there are three axes")

  (
    vec3(x.robots, y.robots, z.robots),
    vec3(x.docks, y.docks, z.docks),
    vec3(x.leeway, y.leeway, z.leeway),
  )
}

pub fn choose(robot_effects: [F64], dock_effects: [F64]) -> Baseline {
  (robots, docks) = (middle(robot_effects, 3), middle(dock_effects, 3))
  shared = Span { low: robots.low + docks.low, high: robots.high + docks.high }.nearest(0.0)

  // Given that much shared, the median of everyone's effects makes their own offsets least.
  allowed = Span {
    low: robots.nearest(shared - docks.high),
    high: robots.nearest(shared - docks.low),
  }

  median = middle(robot_effects + dock_effects.map(effect => shared - effect), 2)
  (low, high) = (allowed.nearest(median.low), allowed.nearest(median.high))
  for_robots = (low + high) / 2.0
  Baseline { robots: for_robots, docks: shared - for_robots, leeway: (high - low) / 2.0 }
}

// A pair of baselines for headings, and what its offsets add up to.
type Story { robots: F64, docks: F64, total: F64 }

// Headings have no lowest or highest. So this finds roughly where the baselines belong, cuts the
// circle opposite each, and chooses on the lines that are left.
fn choose_around_circle(robot_effects: [F64], dock_effects: [F64]) -> Baseline {
  stories = rough_stories(robot_effects, dock_effects)
  best = stories.min_by(story => story.total) else panic("a group has a robot and a dock")
  for_docks = nearest_heading(best.docks, -best.robots)
  var chosen = choose(
    robot_effects.map(effect => nearest_heading(effect, best.robots)),
    dock_effects.map(effect => nearest_heading(effect, for_docks)),
  )

  // A story from across the circle that's as simple, but for scatter, is a tie too.
  for rival in stories.filter(story => story.total < best.total + F64(4 * units_per_degree)) {
    apart = max(turn_size(rival.robots - chosen.robots), turn_size(rival.docks - chosen.docks))
    if apart > F64(half_turn / 2) { chosen.leeway = max(chosen.leeway, apart) }
  }

  chosen
}

// Each baseline is at one of its side's effects, or cancels one of the other side's. One in each
// degree is enough to try. The shared offset counts a little extra, so that less of it wins a tie.
fn rough_stories(robot_effects: [F64], dock_effects: [F64]) -> List<Story> {
  var places = Map<Int, F64>()
  for place in robot_effects + dock_effects.map(effect => -effect) {
    places[nearest_unit(nearest_heading(place, 0.0) / F64(units_per_degree))] = place
  }

  for_robots = totals_at(places.values(), robot_effects)
  for_docks = totals_at(places.map((_, place) => -place), dock_effects)
  for_robots.flat_map(((robots, of_robots)) => for_docks.map(((docks, of_docks)) => Story {
    robots,
    docks,
    total: of_robots + of_docks + 1.1 * turn_size(robots + docks),
  }))
}

// Pairs each place with the sum of the turns from there. A member with no peers is its own
// baseline.
fn totals_at(places: [F64], effects: [F64]) -> List<(F64, F64)> {
  if effects is [only] { return [(only, 0.0)] }
  places.map(place => (place, effects.sum(effect => turn_size(effect - place))))
}

type Span { low: F64, high: F64 }

fn Span.nearest(self, value: F64) -> F64 { max(@low, min(value, @high)) }

// Drops the lowest and highest values until at most `keep` are left. Within the middle three,
// moving a baseline costs the members no more than it saves in the shared offset. A member with no
// peers is its own baseline, and so never has an offset of its own.
fn middle(values: [F64], keep: Int) -> Span {
  ordered = values.sorted_by(value => value)
  dropped = max(ordered.size - keep + 1, 0) / 2
  Span { low: ordered[dropped], high: ordered[ordered.size - 1 - dropped] }
}
