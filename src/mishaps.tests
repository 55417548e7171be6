import random
import ./findings { Report }
import ./made_up { full_trial, pick, scattered }
import ./pose { Pose, Tolerance }
import ./wording

const tolerance = Tolerance { forward: 10_000, left: 10_000, turn: 1000 }
const aborted = Pose { forward: -700_000 }

// The stops of one robot at one dock, of which under half are aborted.
type Pairing { robot: Text, dock: Text, wild: Int, all: Int }

fn Pairing.name(self, side: Side) -> Str {
  if side is :robot { @robot } else { @dock }
}

fn stops_of(pairings: [Pairing]) -> List<Stop> {
  pairings.flat_map(it => List.filled_by(it.all, at => Stop {
    robot: it.robot,
    dock: it.dock,
    pose: if at < it.wild { aborted } else { Pose {} },
  }))
}

// The test in NOTES.md, word for word.
fn meets_test(pairings: [Pairing], side: Side, name: Str) -> Bool {
  own = pairings.filter(it => it.name(side) == name)
  peers = pairings.filter(it => {
    it.name(side) != name and own.any(mine => mine.name(side.other()) == it.name(side.other()))
  })

  (wild, all) = (own.sum(it => it.wild), own.sum(it => it.all))
  wild >= 4
    and 10 * wild >= all
    and wild * peers.sum(it => it.all) > 5 * peers.sum(it => it.wild) * all
}

fn is_at_fault(pairings: [Pairing], side: Side, name: Str) -> Bool {
  counted = pairings.filter(it => not Side.all.all(its => meets_test(pairings, its, it.name(its))))
  meets_test(pairings, side, name) and meets_test(counted, side, name)
}

// Up to one robot and one dock are prone to aborting, and any pairing may abort now and then.
fn draw(seed: Int) -> List<Pairing> {
  var rng = random.new(seed), pairings = List<Pairing>()
  (robots, docks) = (rng.between(1, 6), rng.between(1, 6))
  (bad_robot, bad_dock) = (rng.between(1, 2 * robots), rng.between(1, 2 * docks))
  for robot in 1..=robots {
    for dock in 1..=docks {
      if robot + dock > 2 and rng.chance(0.3) { continue }
      all = pick(edit rng, [5, 10, 10, 20])
      is_prone = robot == bad_robot or dock == bad_dock or rng.chance(0.1)
      wild = if is_prone { rng.below((all + 1) / 2) } else { 0 }
      pairings.push(Pairing { robot: "R{robot}", dock: "D{dock}", wild, all })
    }
  }

  pairings
}

test "just those that meet the test are said to often go astray" {
  var blamed = 0, excused = 0
  for seed in 0..1000 {
    pairings = draw(seed)
    report = Report.of(stops_of(pairings), tolerance)
    expect report.wild_count == pairings.sum(it => it.wild)
    for finding in report.findings {
      words = wording.verdict(finding).join(" ")
      if finding.subject is :alone(side, name) and is_at_fault(pairings, side, name) {
        expect words.ends_with(" at fault: often goes astray")
        blamed += 1
      } else {
        expect not words.contains("astray") and not finding.is_at_fault()
        if finding.subject is :alone(side, name) and meets_test(pairings, side, name) {
          excused += 1
        }
      }
    }
  }

  expect blamed > 100 and excused > 20
}

test "one that aborts a third of its stops is found, and gets none of its partners blamed" {
  (side, seed) = (each(Side.all), each(0..200))
  var rng = random.new(seed)
  (robots, docks) =
    (List.filled(rng.between(3, 6), Pose {}), List.filled(rng.between(3, 6), Pose {}))
  bad = if side is :robot { "R1" } else { "D1" }
  var stops = scattered(full_trial(robots, docks, 30), Pose { forward: 1000, left: 1000 }, seed)
  for edit stop in stops {
    if stop.name(side) == bad and rng.chance(0.3) {
      stop.pose.forward -= rng.between(100_000, 900_000)
    }
  }

  faults = Report.of(stops, tolerance).findings.filter(it => it.is_at_fault())
  expect faults.map(it => it.subject) == [:alone(side, bad)]
}
