// Makes up trials whose true offsets are known.
import random
import ./pose { Pose, nearest_unit, shortest_turn }
import ./trial { Stop }

// The robot stopped this many micrometers long.
pub fn stop(robot: Str, dock: Str, forward: Int) -> Stop {
  Stop { robot, dock, pose: Pose { forward } }
}

// Each miss is how many millimeters long the robot stopped. It goes through them this many times.
pub fn stops_at(robot: Int, dock: Int, misses: [Int], times: Int = 1) -> List<Stop> {
  List.filled_by(
    times * misses.size,
    at => stop("R{robot}", "D{dock}", misses[at % misses.size] * 1000),
  )
}

pub fn at_four_docks(robot: Int, times: Int, misses: [Int]) -> List<Stop> {
  [1, 2, 3, 4].flat_map(dock => stops_at(robot, dock, misses, times))
}

// Robots are named R1, R2 and so on, and docks D1, D2. Each has the offset at its place in the
// list.
pub fn stop_of(robots: [Pose], docks: [Pose], robot: Int, dock: Int) -> Stop {
  (a, b) = (robots[robot - 1], docks[dock - 1])
  turn = shortest_turn(a.turn + b.turn)
  pose = Pose { forward: a.forward + b.forward, left: a.left + b.left, turn }
  Stop { robot: "R{robot}", dock: "D{dock}", pose }
}

// Every robot stops at every dock, with no scatter.
pub fn full_trial(robots: [Pose], docks: [Pose], repeats: Int) -> List<Stop> {
  var stops = List<Stop>()
  for robot in 1..=robots.size {
    for dock in 1..=docks.size {
      for _ in 0..repeats { stops.push(stop_of(robots, docks, robot, dock)) }
    }
  }

  stops
}

pub fn pick<T: Copy>(edit rng: random.Rng, choices: [T]) -> T { choices[rng.below(choices.size)] }

// Up to four fifths of the pairings are never tried. The rest have from one to twelve stops, with
// no scatter.
pub fn sparse_trial(edit rng: random.Rng, robots: [Pose], docks: [Pose]) -> List<Stop> {
  coverage = pick(edit rng, [0.2, 0.3, 0.5, 0.8])
  var stops = List<Stop>()
  for robot in 1..=robots.size {
    for dock in 1..=docks.size {
      repeats = if rng.chance(coverage) { pick(edit rng, [1, 1, 2, 4, 12]) } else { 0 }
      stops.grow_by(repeats, stop_of(robots, docks, robot, dock))
    }
  }

  stops
}

// Adds normal scatter with these standard deviations.
pub fn scattered(stops: [Stop], deviations: Pose, seed: Int) -> List<Stop> {
  var rng = random.new(seed), noisy = List<Stop>()
  for stop in stops {
    noise = Pose {
      forward: nearest_unit(rng.normal() * F64(deviations.forward)),
      left: nearest_unit(rng.normal() * F64(deviations.left)),
      turn: nearest_unit(rng.normal() * F64(deviations.turn)),
    }

    noisy.push(moved(stop, noise))
  }

  noisy
}

// The names stay as they are, so R1 becomes a dock.
pub fn swapped(stops: [Stop]) -> List<Stop> {
  stops.map(stop => Stop { ..stop, robot: stop.dock, dock: stop.robot })
}

// Moves the stops of the robot or the dock with this name.
pub fn with_offset(stops: [Stop], name: Str, offset: Pose) -> List<Stop> {
  stops.map(stop => if is_of(stop, name) { moved(stop, offset) } else { stop })
}

pub fn moved(stop: Stop, by: Pose) -> Stop { Stop { ..stop, pose: stop.pose.plus(by) } }

fn is_of(stop: Stop, name: Str) -> Bool { stop.robot == name or stop.dock == name }

// Standard deviations, and the seed to draw from.
pub data Shake { deviations: Pose = Pose {}, seed: Int = 0 }

// Adds scatter to the stops of the robot or the dock with this name, and perhaps less to the
// others.
pub fn with_shaky(stops: [Stop], name: Str, own: Shake, others: Shake = Shake {}) -> List<Stop> {
  scattered(stops.filter(stop => not is_of(stop, name)), others.deviations, others.seed)
    + scattered(stops.filter(stop => is_of(stop, name)), own.deviations, own.seed)
}
