// Tries the whole report on trials with gaps, in which just one robot or dock is bad.
import random
import ./made_up { pick, scattered, sparse_trial, visit }
import ./pose { Pose }
import ./trial { Side }

const tolerance = Tolerance { forward: 10_000, left: 10_000, turn: 1000 }
const good = Pose {}

const faults = [
  Pose { forward: 15_000 },
  Pose { left: -15_000, turn: 400 },
  Pose { turn: -1500 },
  Pose { forward: -700_000 },
  Pose { turn: 180_000 },
]

// The bad one is R1 or D1, as `side` says.
type Trial { stops: List<Stop>, side: Side }

fn Trial.bad_name(self) -> Str {
  if @side is :robot { "R1" } else { "D1" }
}

fn Trial.bad_one(self) -> Subject { :alone(@side, @bad_name()) }

fn Trial.bad_group(self) -> groups.Group? {
  groups.linked(@stops).first_where(group => group.members(@side).has(@bad_name()))
}

// The bad one answers for its offset, unless it has no peer to be compared with.
fn Trial.answerable(self, group: groups.Group) -> Subject {
  if group.members(@side).size > 1 { @bad_one() } else { Subject.of(group) }
}

fn Trial.blamed(self) -> List<Subject> {
  Report.of(@stops, tolerance).findings.filter(it => it.is_at_fault()).map(it => it.subject)
}

// How many stops a group has beyond those that it takes to fit its offsets.
fn spare_stops(group: groups.Group) -> Int {
  group.stops.size - (group.robots.size + group.docks.size - 1)
}

// Draws up to eight robots and eight docks, with no scatter.
fn draw(seed: Int, fault: Pose) -> Trial {
  var rng = random.new(seed)
  var robots = List.filled(rng.between(2, 8), good), docks = List.filled(rng.between(2, 8), good)
  side = pick(edit rng, Side.all)
  if side is :robot { robots[0] = fault } else { docks[0] = fault }
  Trial { stops: sparse_trial(edit rng, robots, docks), side }
}

// Adds normal scatter, whose standard deviation is this many tenths of the tolerance.
fn Trial.with_scatter(self, tenths: Int, seed: Int) -> Trial {
  deviations = Pose { forward: 1000 * tenths, left: 1000 * tenths, turn: 100 * tenths }
  Trial { ..self, stops: scattered(@stops, deviations, seed + 1_000_000) }
}

test "in every table of three robots and three docks, only the bad one is blamed" {
  (side, fault, repeats) = (each(Side.all), each(faults), each(1, 2))
  (bad, sound) = ([fault, good, good], [good, good, good])
  (robots, docks) = if side is :robot { (bad, sound) } else { (sound, bad) }
  for tried in 1..512 {
    var trial = Trial { stops: [], side }
    for pairing in 0..9 {
      if (tried >> pairing) % 2 == 1 {
        trial.stops.grow_by(repeats, visit(robots, docks, pairing / 3 + 1, pairing % 3 + 1))
      }
    }

    if trial.bad_group() is some(group) and spare_stops(group) > 0 {
      expect trial.blamed() == [trial.answerable(group)]
    } else {
      expect trial.blamed() == []
    }
  }
}

test "in a sparse trial with a little scatter, the bad one is found and nobody else is blamed" {
  seed = each(0..1000)
  trial = draw(seed, faults[seed % faults.size]).with_scatter(1, seed)
  if trial.bad_group() is some(group) {
    expect trial.blamed().all(subject => subject == trial.answerable(group))
    if spare_stops(group) >= 10 { expect trial.blamed() == [trial.answerable(group)] }
  } else {
    expect trial.blamed() == []
  }
}

// Half of the bad one's stops fail, so a chance offset in any of its partners would gain passes.
test "an offset at the edge of the tolerance gets a good one blamed in under one trial in 100" {
  wrong = List.filled_by(1000, seed => seed).count(seed => {
    trial = draw(seed, Pose { forward: 10_000 }).with_scatter(3, seed)
    trial.blamed().any(subject => subject is :alone(_, _) and subject != trial.bad_one())
  })

  expect wrong < 10
}
