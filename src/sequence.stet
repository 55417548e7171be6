// Chooses the order of a plan's steps. It keeps running counts, so that a step only costs as much
// as the stops that it moves.
import ./adjustments { Adjustment, Effect }
import ./pose { Pose, Tolerance }
import ./trial { Stop }

// The positions of the candidates that make up a step, in their order.
pub type Choice = one(Size) | two(Size, Size)

// A tie goes to the earlier candidate.
pub fn best(stops: [Stop], candidates: [Adjustment], tolerance: Tolerance) -> List<Choice> {
  var search = Search.new(stops, candidates, tolerance), chosen = List<Choice>()
  while (search.best_one() else search.best_two()) is some(choice) {
    match choice {
      :one(only) => search.make(only)
      :two(first, second) => {
        search.make(first)
        search.make(second)
      }
    }

    chosen.push(choice)
  }

  chosen
}

// Where a stop is by now, and the unused candidates that would move it, in their order.
type Tracked { pose: Pose, movers: List<Size> }

// A candidate that has been used moves no stop, so it adds nothing to a later choice.
type Search {
  tolerance: Tolerance,
  offsets: List<Pose>,
  rows: List<List<Size>>,  // each candidate's stops
  tracked: List<Tracked>,
  alone: List<Effect>,                          // what each candidate would do next
  overlaps: Map<(Size, Size), Effect> = Map(),  // what two would do together, less what each would
}

fn Search.new(stops: [Stop], candidates: [Adjustment], tolerance: Tolerance) -> Search {
  var search = Search {
    tolerance,
    offsets: candidates.map(it => it.offset),
    rows: List.filled(candidates.size, []),
    tracked: track(stops, candidates),
    alone: List.filled(candidates.size, Effect {}),
  }

  for row in 0..stops.size {
    for mover in search.tracked[row].movers { search.rows[mover].push(row) }
    search.count(row, 1)
  }

  search
}

fn track(stops: [Stop], candidates: [Adjustment]) -> List<Tracked> {
  var of_robot = Map<Text, List<Size>>(), of_dock = Map<Text, List<Size>>()
  for at, candidate in candidates {
    edit movers = if candidate.side() is :robot { of_robot } else { of_dock }
    for name in candidate.names() { movers.get_or_insert(name, []).push(at) }
  }

  stops.map(stop => Tracked {
    pose: stop.pose,
    movers: ((of_robot.get(stop.robot) else []) + (of_dock.get(stop.dock) else [])).sorted(),
  })
}

// Adds a stop to the running counts, or with a weight of -1, takes it out of them.
fn Search.count(edit self, row: Size, weight: Int) {
  stop = @tracked[row]
  for at, second in stop.movers {
    by_second = effect_on(stop.pose, @offsets[second], @tolerance)
    @alone[second] = @alone[second].plus(by_second, weight)
    for first in stop.movers[..at] {
      by_first = effect_on(stop.pose, @offsets[first], @tolerance)
      by_both = effect_on(stop.pose, @offsets[first].plus(@offsets[second]), @tolerance)
      edit overlap = @overlaps.get_or_insert((first, second), Effect {})
      overlap = overlap.plus(by_both, weight).plus(by_first.plus(by_second), -weight)
    }
  }
}

fn effect_on(pose: Pose, offset: Pose, tolerance: Tolerance) -> Effect {
  match (tolerance.allows(pose), tolerance.allows(pose.minus(offset))) {
    (false, true) => Effect { brought_in: 1 }
    (true, false) => Effect { pushed_out: 1 }
    else => Effect {}
  }
}

fn Search.make(edit self, candidate: Size) {
  for row in replace(edit @rows[candidate], []) {
    @count(row, -1)
    @tracked[row].pose = @tracked[row].pose.minus(@offsets[candidate])
    @tracked[row].movers.retain(mover => mover != candidate)
    @count(row, 1)
  }
}

// The least is the best.
fn rank(effect: Effect) -> (Int, Int) { (-effect.gain(), effect.pushed_out) }

fn Search.best_one(self) -> Choice? {
  candidate = try @alone.find_min_by(rank)
  if @alone[candidate].gain() > 0 { :one(candidate) } else { none }
}

// Only two that share a stop have an overlap.
fn Search.best_two(self) -> Choice? {
  gaining = @overlaps.filter_map(((first, second), overlap) => {
    effect = @alone[first].plus(@alone[second]).plus(overlap)
    if effect.gain() > 0 { (rank(effect), first, second) } else { none }
  })

  (_, first, second) = try gaining.min()
  :two(first, second)
}
