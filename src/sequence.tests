import random
import ./made_up { pick }
import ./suspects { Subject }
import ./trial { Side }

const tolerance = Tolerance { forward: 1, left: 1, turn: 1 }

fn is_moved(stop: Stop, adjustment: Adjustment) -> Bool {
  match adjustment.subject {
    :alone(:robot, name) => stop.robot == name
    :alone(:dock, name) => stop.dock == name
    :together(_, docks) if adjustment.given_to is some(:dock) => docks.has(stop.dock)
    :together(robots, _) => robots.has(stop.robot)
  }
}

fn after(stops: [Stop], adjustments: [Adjustment]) -> List<Stop> {
  var moved = copy stops
  for adjustment in adjustments {
    for edit stop in moved {
      if is_moved(stop, adjustment) { stop.pose = stop.pose.minus(adjustment.offset) }
    }
  }

  moved
}

fn positions(choice: Choice) -> List<Size> {
  match choice {
    :one(only) => [only]
    :two(first, second) => [first, second]
  }
}

// Returns the first of the choices with the greatest gain and then the fewest pushed out.
fn best_of(choices: [Choice], stops: [Stop], candidates: [Adjustment]) -> Choice? {
  var found: Choice? = none, most = 0, fewest_out = 0
  for choice in choices {
    var gain = 0, out = 0
    for row, stop in after(stops, positions(choice).map(at => candidates[at])) {
      (passed, passes) = (tolerance.allows(stops[row].pose), tolerance.allows(stop.pose))
      if passes and not passed { gain += 1 }
      if passed and not passes { (gain, out) = (gain - 1, out + 1) }
    }

    if gain > most or (gain == most and out < fewest_out) {
      (found, most, fewest_out) = (choice, gain, out)
    }
  }

  found
}

// The rule in NOTES.md, with everything counted again for each choice.
fn plain_order(measured: [Stop], candidates: [Adjustment]) -> List<Choice> {
  var stops = copy measured, order = List<Choice>()
  var unused = List.filled_by(candidates.size, at => Size(at))
  loop {
    ones = unused.map(at => Choice.one(at))
    twos = unused.flat_map(first => unused.filter_map(second => {
      share = stops.any(stop => [first, second].all(at => is_moved(stop, candidates[at])))
      if first < second and share { Choice.two(first, second) } else { none }
    }))

    choice =
      (best_of(ones, stops, candidates) else best_of(twos, stops, candidates)) else return order
    stops = after(stops, positions(choice).map(at => candidates[at]))
    unused.retain(at => not positions(choice).has(at))
    order.push(choice)
  }
}

// The offsets are few and small, so that they often tie and cancel. Most stops bear them out.
fn draw(seed: Int, given_to: Side?) -> (List<Stop>, List<Adjustment>) {
  var rng = random.new(seed)
  (robots, docks) = (["R1", "R2", "R3", "R4"], ["D1", "D2", "D3"])
  subjects = robots.map(name => Subject.alone(:robot, name))
    + docks.map(name => Subject.alone(:dock, name))
    + [Subject.together(["R1", "R2", "R3"], ["D1", "D2"]), :together(["R4"], ["D3"])]
  offsets = [Pose { forward: 2 }, Pose { forward: -2 }, Pose { left: 3 }, Pose { turn: 180_000 }]
  candidates = subjects
    .filter(_ => rng.chance(0.8))
    .map(subject => Adjustment { subject, offset: pick(edit rng, offsets), given_to })
  scatter = List.filled_by(rng.between(1, 25), _ => Stop {
    robot: pick(edit rng, robots),
    dock: pick(edit rng, docks),
    pose: Pose { forward: pick(edit rng, [-2, -1, 0, 0, 1, 2]) },
  })

  faults = candidates.filter(_ => rng.chance(0.8))
  (
    after(scatter, faults.map(it => Adjustment { ..it, offset: Pose {}.minus(it.offset) })),
    candidates,
  )
}

test "the steps are those of a plain model, whichever side takes a group's" {
  given_to: Side? = each(none, some(Side.robot), some(Side.dock))
  var ones = 0, twos = 0, ones_after_two = 0
  for seed in 0..2000 {
    (stops, candidates) = draw(seed, given_to)
    order = best(stops, candidates, tolerance)
    expect order == plain_order(stops, candidates)
    for at, choice in order {
      if choice is :one(_) { ones += 1 } else { twos += 1 }
      if at > 0 and choice is :one(_) and order[at - 1] is :two(_, _) { ones_after_two += 1 }
    }
  }

  expect ones > 2000 and twos > 200 and ones_after_two > 100
}
