// Fits a steady offset to each robot and each dock, and one that each linked group shares.
import vectors { vec3 }
import ./baseline
import ./groups { Group }
import ./pose { Pose }
import ./readings
import ./suspects { Subject }
import ./trial { Side }
import ./two_way { Cell, Reading, Solution }

// `offset` is the subject's own, and comes on top of `shared`, which is zero for a whole group.
pub data Estimate { offset: Pose, shared: Pose }

pub type Fit { pub readonly estimates: Map<Subject, Estimate> = Map() }

pub fn Fit.of(linked: [Group]) -> Fit {
  var fit = Fit {}
  for group in linked { fit.add_group(group) }
  fit
}

fn Fit.add_group(edit self, group: Group) {
  cells = by_pair(group).map(((robot, dock), own) => {
    Cell { row: robot, column: dock, count: own.size, mean: mean(own) }
  })

  solution = two_way.solve(group.robots.size, group.docks.size, cells)
  (for_robots, for_docks) = baselines(solution)
  shared = readings.to_pose(for_robots + for_docks)

  @estimates[Subject.of(group)] = Estimate { offset: shared, shared: Pose {} }
  @add_members(:robot, group.robots, solution.rows.map(it => it.value - for_robots), shared)
  @add_members(:dock, group.docks, solution.columns.map(it => it.value - for_docks), shared)
}

fn Fit.add_members(edit self, side: Side, names: [Text], offsets: [Reading], shared: Pose) {
  for at, name in names {
    @estimates[:alone(side, name)] = Estimate { offset: readings.to_pose(offsets[at]), shared }
  }
}

// Sorts a group's readings by the positions of their robot and their dock.
fn by_pair(group: Group) -> Map<(Size, Size), List<Reading>> {
  (robots, docks) = (groups.positions(group.robots), groups.positions(group.docks))
  var pairs = Map<(Size, Size), List<Reading>>()
  for at, reading in readings.of(group.stops.map(stop => stop.pose)) {
    stop = group.stops[at]
    pairs.get_or_insert((robots[stop.robot], docks[stop.dock]), []).push(reading)
  }

  pairs
}

fn mean(values: [Reading]) -> Reading {
  var total = Reading.zero()
  for value in values { total += value }
  total / F64(values.size)
}

fn baselines(solution: Solution) -> (Reading, Reading) {
  [x, y, z] = [0, 1, 2].map(axis => {
    baseline.choose(
      solution.rows.map(effect => effect.value.component(axis)),
      solution.columns.map(effect => effect.value.component(axis)),
    )
  }) else panic("there are three axes")

  (vec3(x.robots, y.robots, z.robots), vec3(x.docks, y.docks, z.docks))
}
