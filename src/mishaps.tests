import random
import ./findings { Report }
import ./judged { at_fault, blamed, tolerance }
import ./made_up { full_trial, pick, scattered }
import ./pose { Pose }
import ./wording

const aborted = Pose { forward: -700_000 }

// How many of a pairing's stops are aborted, which is under half.
type Aborts { robot: Text, dock: Text, wild: Int, all: Int }

fn Aborts.name(self, side: Side) -> Str {
  if side is :robot { @robot } else { @dock }
}

fn stops_of(pairings: [Aborts]) -> List<Stop> {
  pairings.flat_map(it => List.filled_by(it.all, at => Stop {
    robot: it.robot,
    dock: it.dock,
    pose: if at < it.wild { aborted } else { Pose {} },
  }))
}

// The test in NOTES.md, word for word.
fn meets_test(pairings: [Aborts], side: Side, name: Str) -> Bool {
  own = pairings.filter(it => it.name(side) == name)
  peers = pairings.filter(it => {
    it.name(side) != name and own.any(mine => mine.name(side.other()) == it.name(side.other()))
  })

  (wild, all) = (own.sum(it => it.wild), own.sum(it => it.all))
  wild >= 4
    and 10 * wild >= all
    and wild * peers.sum(it => it.all) > 5 * peers.sum(it => it.wild) * all
}

fn is_at_fault(pairings: [Aborts], side: Side, name: Str) -> Bool {
  counted = pairings.filter(it => not Side.all.all(its => meets_test(pairings, its, it.name(its))))
  own = pairings.filter(it => it.name(side) == name)
  meets_test(pairings, side, name)
    and meets_test(counted, side, name)
    and (own.size == 1 or own.count(it => it.wild > 0) >= 2)
}

// Up to one robot and one dock are prone to aborting, and any pairing may abort now and then.
fn draw(seed: Int) -> List<Aborts> {
  var rng = random.new(seed), pairings = List<Aborts>()
  (robots, docks) = (rng.between(1, 6), rng.between(1, 6))
  (bad_robot, bad_dock) = (rng.between(1, 2 * robots), rng.between(1, 2 * docks))
  for robot in 1..=robots {
    for dock in 1..=docks {
      if robot + dock > 2 and rng.chance(0.3) { continue }
      all = pick(edit rng, [5, 10, 10, 20])
      is_prone = robot == bad_robot or dock == bad_dock or rng.chance(0.1)
      wild = if is_prone { rng.below((all + 1) / 2) } else { 0 }
      pairings.push(Aborts { robot: "R{robot}", dock: "D{dock}", wild, all })
    }
  }

  pairings
}

test "just those that meet the test are said to often go astray" {
  var blamed = 0, excused = 0
  for seed in 0..1000 {
    pairings = draw(seed)
    report = Report.of(stops_of(pairings), tolerance)
    expect report.wild_count == pairings.sum(it => it.wild)
    for finding in report.findings {
      words = wording.verdict(finding).join(" ")
      if finding.subject is :alone(side, name) and is_at_fault(pairings, side, name) {
        expect words.ends_with(" at fault: often goes astray")
        blamed += 1
      } else {
        expect not words.contains("astray") and not finding.is_at_fault()
        if finding.subject is :alone(side, name) and meets_test(pairings, side, name) {
          excused += 1
        }
      }
    }
  }

  expect blamed > 100 and excused > 20
}

test "one that aborts a third of its stops is found, and gets none of its partners blamed" {
  (side, seed) = (each(Side.all), each(0..200))
  var rng = random.new(seed)
  (robots, docks) =
    (List.filled(rng.between(3, 6), Pose {}), List.filled(rng.between(3, 6), Pose {}))
  bad = if side is :robot { "R1" } else { "D1" }
  var stops = scattered(full_trial(robots, docks, 30), Pose { forward: 1000, left: 1000 }, seed)
  for edit stop in stops {
    if stop.name(side) == bad and rng.chance(0.3) {
      stop.pose.forward -= rng.between(100_000, 900_000)
    }
  }

  expect at_fault(Report.of(stops, tolerance)) == [:alone(side, bad)]
}

// R1 stops at D1 as it's told, and R2 stops there 100 times.
fn beside_peer(wild: Int, all: Int, peers_wild: Int) -> List<Stop> {
  stops_of([
    Aborts { robot: "R1", dock: "D1", wild, all },
    Aborts { robot: "R2", dock: "D1", wild: peers_wild, all: 100 },
  ])
}

fn verdict_of_first(stops: [Stop]) -> Text {
  wording.verdict(Report.of(stops, tolerance).findings[0]).join(" ")
}

test "it takes four wild stops, a tenth of them all, and over five times the peers' share" {
  for (wild, all, peers_wild, is_blamed) in [
    (4, 40, 0, true),
    (3, 10, 0, false),
    (4, 41, 0, false),
    (4, 10, 7, true),
    (4, 10, 8, false),
  ] {
    expect verdict_of_first(beside_peer(wild, all, peers_wild)).contains("astray") == is_blamed
  }
}

// Five robots and three docks, or the reverse, with ten stops in each pairing. The first of the
// five aborts this often with each of its partners.
fn first_aborting(side: Side, wild: [Int]) -> List<Stop> {
  stops_of([1, 2, 3, 4, 5].flat_map(own => List.filled_by(wild.size, at => {
    (robot, dock) = if side is :robot { (own, at + 1) } else { (at + 1, own) }
    Aborts {
      robot: "R{robot}",
      dock: "D{dock}",
      wild: if own == 1 { wild[at] } else { 0 },
      all: 10,
    }
  })))
}

test "one that has several partners has to have wild stops at two" {
  (side, title) = each((Side.robot, "Robot R1"), (Side.dock, "Dock D1"))
  expect blamed(first_aborting(side, [4, 0, 0])) == ""
  expect blamed(first_aborting(side, [3, 1, 0])) == title
  expect blamed(first_aborting(side, [4])) == title
}

test "a visit is neither a second partner nor a second place to go astray" {
  visit = Stop { robot: "R1", dock: "Visited", pose: Pose { left: 700_000 } }
  expect blamed(first_aborting(:robot, [4, 0, 0]) + [visit]) == ""
  expect blamed(first_aborting(:robot, [4]) + [visit]) == "Robot R1"
}

test "aborts in one pairing get nobody blamed, where each has several partners" {
  (robots, docks, all) = (each(2..=6), each(2..=6), each(9, 10, 20))
  var stops = full_trial(List.filled(robots, Pose {}), List.filled(docks, Pose {}), all)
  for edit stop in stops[..(all - 1) / 2] { stop.pose = aborted }
  expect blamed(stops) == ""
}

test "it's said beside another fault" {
  var stops = beside_peer(4, 10, 0)
  for edit stop in stops[..10] { stop.pose.left = 12_000 }
  expect verdict_of_first(stops) == "Robot at fault: steady offset and often goes astray"
}

test "it isn't said of one that only its wild stops compare" {
  (four, far) = (List.filled(4, Pose {}), 700_000)
  misses = [Pose { forward: far }, Pose { forward: -far }, Pose { left: far }, Pose { left: -far }]
  stops = List.filled(10, Stop { robot: "R0", dock: "Own", pose: Pose {} })
    + List.filled_by(4, at => Stop { robot: "R0", dock: "D{at + 1}", pose: misses[at] })
    + full_trial(four, four, 3)
  expect Report.of(stops, tolerance).wild_count == 4
  expect verdict_of_first(stops) == "Nothing to compare it with"
}

test "visitors' stops don't count against their dock" {
  visits =
    [1, 2, 3, 4].map(at => Stop { robot: "V{at}", dock: "D1", pose: Pose { left: at * 100_000 } })
  report = Report.of(full_trial([Pose {}, Pose {}], [Pose {}, Pose {}], 5) + visits, tolerance)
  expect report.wild_count == 4 and not report.findings.any(it => it.is_at_fault())
}

// The bad robots miss by 40 mm in 4 stops of 10 at D2 and D3, which is wild. At D1 they miss by
// 25 mm in half their stops, which isn't. One such pairing is too little to blame D1 for in any
// case. With two, it's only cleared because their robots often go astray.
test "a robot that often goes astray doesn't get a dock blamed for the misses that aren't wild" {
  (robots, bad, titles) = each((4, 1, "Robot R1"), (8, 2, "Robot R1, Robot R2"))
  sound = full_trial(List.filled(robots, Pose {}), List.filled(3, Pose {}), 10)
  var stops = scattered(sound, Pose { forward: 1000 }, 1)
  for at, edit stop in stops[..30 * bad] {
    (count, miss) = if stop.dock == "D1" { (5, 25_000) } else { (4, 40_000) }
    if at % 10 < count { stop.pose.forward += miss }
  }

  report = Report.of(stops, tolerance)
  expect report.wild_count == 8 * bad and report.off_count == 0
  expect report.left_out.wild.all(stop => stop.dock != "D1")
  expect blamed(stops) == titles
}

test "one that misses by 40 mm at random gets a good one blamed in under one trial in 50" {
  (side, (partners, repeats)) = (each(Side.all), each((3, 10), (6, 10), (4, 4), (3, 30)))
  (own, others) = (List.filled(4, Pose {}), List.filled(partners, Pose {}))
  (robots, docks, bad) = if side is :robot { (own, others, "R1") } else { (others, own, "D1") }
  var wrong = 0, found = 0
  for seed in 0..150 {
    var rng = random.new(seed + 1000)
    var stops =
      scattered(full_trial(robots, docks, repeats), Pose { forward: 1000, left: 1000 }, seed)
    for edit stop in stops {
      if stop.name(side) == bad and rng.chance(0.4) { stop.pose.forward += 40_000 }
    }

    faults = Report.of(stops, tolerance).findings
      .filter(it => it.is_at_fault() and it.subject is :alone(_, _))
    if faults.any(it => it.subject == :alone(side, bad)) { found += 1 }
    if faults.any(it => it.subject != :alone(side, bad)) { wrong += 1 }
  }

  expect wrong * 50 < 150
  expect found >= if repeats < 10 { 75 } else { 135 }
}
