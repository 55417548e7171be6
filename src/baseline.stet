// Decides what counts as "no offset" for a group's robots and for its docks, on one axis.
//
// A trial only measures a robot's effect plus a dock's, so this takes the simplest story: the one
// whose offsets add up to the least, counting an offset that they all share as one more. Averages
// wouldn't do, since they spread one robot's fault over all the good ones.
import vectors { vec3 }
import ./two_way { Reading, Solution }

// A robot's own offset is its effect less `robots`, and a dock's is its effect less `docks`. The
// sum of the two is the offset that they share. Moving up to `leeway` from one side to the other
// would make just as simple a story.
pub data Baseline { robots: F64, docks: F64, leeway: F64 = 0.0 }

// Returns the robots' baseline, the docks' and the leeway between them, on all three axes.
pub fn of(solution: Solution) -> (Reading, Reading, Reading) {
  [x, y, z] = [0, 1, 2].map(axis => {
    choose(
      solution.rows.map(effect => effect.value.component(axis)),
      solution.columns.map(effect => effect.value.component(axis)),
    )
  }) else panic("there are three axes")

  (
    vec3(x.robots, y.robots, z.robots),
    vec3(x.docks, y.docks, z.docks),
    vec3(x.leeway, y.leeway, z.leeway),
  )
}

pub fn choose(robot_effects: [F64], dock_effects: [F64]) -> Baseline {
  (robots, docks) = (middle(robot_effects, 3), middle(dock_effects, 3))
  shared = Span { low: robots.low + docks.low, high: robots.high + docks.high }.nearest(0.0)

  // Given that much shared, the median of everyone's effects makes their own offsets least.
  allowed = Span {
    low: robots.nearest(shared - docks.high),
    high: robots.nearest(shared - docks.low),
  }

  median = middle(robot_effects + dock_effects.map(effect => shared - effect), 2)
  (low, high) = (allowed.nearest(median.low), allowed.nearest(median.high))
  for_robots = (low + high) / 2.0
  Baseline { robots: for_robots, docks: shared - for_robots, leeway: (high - low) / 2.0 }
}

type Span { low: F64, high: F64 }

fn Span.nearest(self, value: F64) -> F64 { max(@low, min(value, @high)) }

// Drops the lowest and highest values until at most `keep` are left. Within the middle three,
// moving a baseline costs the members no more than it saves in the shared offset. A member with no
// peers is its own baseline, and so never has an offset of its own.
fn middle(values: [F64], keep: Int) -> Span {
  ordered = values.sorted_by(value => value)
  dropped = max(ordered.size - keep + 1, 0) / 2
  Span { low: ordered[dropped], high: ordered[ordered.size - 1 - dropped] }
}
