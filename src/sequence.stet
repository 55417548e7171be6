// Chooses the order of a plan's steps. It keeps running counts, so that a step only costs as much
// as the stops that it moves.
import ./adjustments { Adjustment, Effect }
import ./pose { Pose, Tolerance }
import ./trial { Stop }

// Returns the positions of the candidates to adjust, in order. A tie goes to the earlier candidate.
pub fn best(stops: [Stop], candidates: [Adjustment], tolerance: Tolerance) -> List<Size> {
  var search = Search.new(stops, candidates, tolerance), chosen = List<Size>()
  while search.best_alone() is some(candidate) {
    search.make(candidate)
    chosen.push(candidate)
  }

  chosen
}

// Where a stop is by now, and the unused candidates that would move it, in their order.
type Place { pose: Pose, movers: List<Size> }

// A candidate that has been used moves no stop, so it can't gain again.
type Search {
  tolerance: Tolerance,
  offsets: List<Pose>,
  rows: List<List<Size>>,  // each candidate's stops
  places: List<Place>,
  alone: List<Effect>,  // what each candidate would do next
}

fn Search.new(stops: [Stop], candidates: [Adjustment], tolerance: Tolerance) -> Search {
  var search = Search {
    tolerance,
    offsets: candidates.map(it => it.offset),
    rows: List.filled(candidates.size, []),
    places: places_of(stops, candidates),
    alone: List.filled(candidates.size, Effect {}),
  }

  for row in 0..stops.size {
    for mover in search.places[row].movers { search.rows[mover].push(row) }
    search.count(row, 1)
  }

  search
}

fn places_of(stops: [Stop], candidates: [Adjustment]) -> List<Place> {
  var of_robot = Map<Text, List<Size>>(), of_dock = Map<Text, List<Size>>()
  for at, candidate in candidates {
    match candidate.subject {
      :alone(:robot, name) => of_robot.get_or_insert(name, []).push(at)
      :alone(:dock, name) => of_dock.get_or_insert(name, []).push(at)
      :together(robots, _) => for name in robots { of_robot.get_or_insert(name, []).push(at) }
    }
  }

  stops.map(stop => Place {
    pose: stop.pose,
    movers: ((of_robot.get(stop.robot) else []) + (of_dock.get(stop.dock) else [])).sorted(),
  })
}

// Adds a stop to the running counts, or with a weight of -1, takes it out of them.
fn Search.count(edit self, row: Size, weight: Int) {
  place = @places[row]
  for mover in place.movers {
    @alone[mover] = @alone[mover].plus(effect_on(place.pose, @offsets[mover], @tolerance), weight)
  }
}

fn effect_on(pose: Pose, offset: Pose, tolerance: Tolerance) -> Effect {
  match (tolerance.allows(pose), tolerance.allows(pose.minus(offset))) {
    (false, true) => Effect { brought_in: 1 }
    (true, false) => Effect { pushed_out: 1 }
    else => Effect {}
  }
}

fn Search.make(edit self, candidate: Size) {
  for row in replace(edit @rows[candidate], []) {
    @count(row, -1)
    @places[row].pose = @places[row].pose.minus(@offsets[candidate])
    @places[row].movers.retain(mover => mover != candidate)
    @count(row, 1)
  }
}

// The least is the best.
fn rank(effect: Effect) -> (Int, Int) { (-effect.gain(), effect.pushed_out) }

fn Search.best_alone(self) -> Size? {
  candidate = try @alone.find_min_by(rank)
  if @alone[candidate].gain() > 0 { candidate } else { none }
}
