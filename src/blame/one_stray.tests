// Draws trials that may have faults, and adds a stray, a visit or a bad pairing, which mustn't
// change the blame.
import random
import ../findings { Report }
import ../groups
import ../judged { strays_and_odd_repeats, tolerance }
import ../made_up { full_trial, pick, scattered, stop_of }
import ../pose { Pose, Tolerance }
import ../trial { Side, Stop }
import ../wording

const noise = Pose { forward: 500, left: 500, turn: 50 }
const small_faults = [Pose { forward: 12_000 }, Pose { left: -12_000 }, Pose { turn: 1500 }]

const far_faults = [
  Pose { forward: -700_000 },
  Pose { forward: 60_000 },
  Pose { forward: -50_000, left: 200_000 },
  Pose { turn: 8000 },
]

const mishaps = [
  Pose { forward: -700_000 },
  Pose { forward: -100_000 },
  Pose { forward: -2_000_000, left: 300_000, turn: -15_000 },
  Pose { turn: 40_000 },
  Pose { turn: 180_000 },
]

// A made-up trial, and one more stop that went astray from where it was aimed.
type Drawn { stops: List<Stop>, stray: Stop, aimed: Pose, has_opposite_faults: Bool }

// Draws up to six robots and six docks, with up to three faults. A pairing has up to four stops,
// and most have few or none.
fn draw(seed: Int, faults: [Pose]) -> Drawn {
  var rng = random.new(seed)
  var robots = List.filled(rng.between(1, 6), Pose {})
  var docks = List.filled(rng.between(1, 6), Pose {})
  for _ in 0..rng.below(4) {
    edit side = if rng.chance(0.5) { robots } else { docks }
    side[rng.below(side.size)] = pick(edit rng, faults)
  }

  coverage = pick(edit rng, [0.3, 0.5, 0.8, 1.0])
  var stops = List<Stop>()
  for robot in 1..=robots.size {
    for dock in 1..=docks.size {
      repeats = if rng.chance(coverage) { pick(edit rng, [1, 1, 1, 2, 2, 4]) } else { 0 }
      stops.grow_by(repeats, stop_of(robots, docks, robot, dock))
    }
  }

  aimed = stop_of(robots, docks, rng.between(1, robots.size), rng.between(1, docks.size))
  Drawn {
    stops: scattered(stops, noise, seed),
    stray: Stop { ..aimed, pose: aimed.pose.plus(pick(edit rng, mishaps)) },
    aimed: aimed.pose,
    has_opposite_faults: robots.any(robot => docks.any(dock => robot.forward * dock.forward < 0)),
  }
}

fn are_linked(stops: [Stop], robot: Text, dock: Text) -> Bool {
  groups.linked(stops).any(group => group.robots.has(robot) and group.docks.has(dock))
}

// Whether the other stops outvote the stray: they link its robot to its dock in two separate ways.
fn Drawn.is_settled(self) -> Bool {
  for at in 0..@stops.size {
    if not are_linked(@stops[..at] + @stops[at + 1..], @stray.robot, @stray.dock) { return false }
  }

  not @stops.is_empty()
}

fn Drawn.is_lone_pair_of_two(self) -> Bool {
  @stops.count(stop => stop.robot == @stray.robot or stop.dock == @stray.dock) == 1
}

// Returns who is at fault, and the correction that each is given.
fn verdicts(report: Report) -> List<(Text, Pose)> {
  report.findings
    .filter(finding => finding.is_at_fault())
    .map(finding => (wording.subject(finding.subject), finding.correction.offset))
}

// README.md gives the limit: a visitor's stop isn't wild beside any other at its dock, even a
// stray.
fn Drawn.bears_out(self, only_stop: Stop) -> Bool {
  (only_stop.robot == @stray.robot or only_stop.dock == @stray.dock)
    and Tolerance { forward: 30_000, left: 30_000, turn: 3000 }.allows(
      only_stop.pose.minus(@stray.pose)
    )
}

// The stray changes no verdict, and is counted once for each kind of plot.
fn Drawn.expect_no_harm(self) {
  before = Report.of(@stops, tolerance)
  after = Report.of(@stops + [@stray], tolerance)
  expect before.left_out.wild == before.left_out.visits
  expect after.wild_count == before.left_out.visits.count(stop => not @bears_out(stop)) + 1
  if not before.left_out.visits.any(stop => @bears_out(stop)) {
    expect verdicts(after) == verdicts(before)
  }

  expect before.findings.all(was => after.findings.any(now => now.subject == was.subject))
  for finding in after.findings {
    if finding.subject is :alone(side, name) {
      expect finding.stops == (@stops + [@stray]).filter(stop => stop.name(side) == name)
    }
  }

  group_plots = after.findings.filter(finding => finding.subject is :together(_, _))
  expect group_plots.sum(finding => finding.tally.total()) == @stops.size + 1
}

test "a stray that the other stops outvote changes no verdict, whatever is far off" {
  drawn = draw(each(0..1000), small_faults[..] + far_faults)
  if drawn.is_settled() { drawn.expect_no_harm() }
}

test "where nothing is far off, any other stops of its robot and its dock show up a stray" {
  drawn = draw(each(0..1000), small_faults)
  if Side.all.any(side => not groups.names(drawn.stops, side).has(drawn.stray.name(side))) {
    return
  }

  if drawn.is_lone_pair_of_two() {
    expect Report.of(drawn.stops + [drawn.stray], tolerance).wild_count == 0
  } else {
    drawn.expect_no_harm()
  }
}

// Where a robot's and a dock's faults cancel, a stop that's their only link to the rest looks just
// like a stray.
test "no stop is wild for its robot's or its dock's offset" {
  drawn = draw(each(0..1000), far_faults)
  for stop in strays_and_odd_repeats(drawn.stops) {
    expect drawn.has_opposite_faults
    expect not are_linked(drawn.stops.filter(it => it != stop), stop.robot, stop.dock)
  }
}

test "aborted stops don't hide a fault in a log of 600 stops by 20 robots at 15 docks" {
  seed = each(0..100)
  var rng = random.new(seed)
  robots = List.filled_by(20, at => Pose { forward: if at == 1 { 12_000 } else { 0 } })
  docks = List.filled(15, Pose {})
  var log = List<Stop>()
  for _ in 0..600 {
    log.push(stop_of(robots, docks, rng.between(1, 20), rng.between(1, 15)))
  }

  var stops = scattered(log, Pose { forward: 1500, left: 1500, turn: 150 }, seed)
  aborted = each(1, 3)
  for edit stop in stops[..aborted] { stop.pose.forward -= 700_000 }
  report = Report.of(stops, tolerance)
  expect verdicts(report).map(((name, _)) => name) == ["Robot R2"]
  expect report.wild_count == aborted
}

// Here R1 scatters more than its peers, and R2 is off at D2 alone, mostly within the tolerance.
test "a wild stop changes nothing that's said of anyone's offset or scatter" {
  seed = each(0..200)
  var rng = random.new(seed), stops = List<Stop>()
  for at, stop in full_trial(List.filled(4, Pose {}), List.filled(3, Pose {}), rng.between(2, 6)) {
    left = if stop.robot == "R2" and stop.dock == "D2" { 8000 } else { 0 }
    deviations = if stop.robot == "R1" { Pose { ..noise, forward: 3500 } } else { noise }
    stops += scattered([Stop { ..stop, pose: Pose { left } }], deviations, seed * 100 + at)
  }

  stray = Stop { ..pick(edit rng, stops), pose: pick(edit rng, mishaps) }
  [before, after] = [stops, stops + [stray]].map(trial => {
    Report.of(trial, tolerance).findings.map(it => (it.subject, it.offset, it.spread))
  }) else panic("there are two")

  expect after == before
}

// README.md gives the limit: two strays or more can vouch for each other here.
test "where each robot keeps to its own dock, one stray in any pairing changes no verdict" {
  (robots, docks) = ([Pose {}, small_faults[0], Pose {}, Pose {}], List.filled(4, Pose {}))
  at_home = [1, 2, 3, 4].flat_map(own => List.filled(6, stop_of(robots, docks, own, own)))
  aimed = stop_of(robots, docks, each(1..5), each(1..5))
  drawn = Drawn {
    stops: scattered(at_home, noise, 1),
    stray: Stop { ..aimed, pose: aimed.pose.plus(each(mishaps)) },
    aimed: aimed.pose,
    has_opposite_faults: false,
  }

  expect verdicts(Report.of(drawn.stops, tolerance)).map(((name, _)) => name) == ["R2 + D2"]
  drawn.expect_no_harm()
}

test "the order of the rows changes no verdict, no figure, and no stop's being wild" {
  seed = each(0..2000)
  var rng = random.new(seed)
  (first, second) = (draw(seed, small_faults[..] + far_faults), draw(seed + 5000, small_faults))
  var stops = first.stops + [first.stray, second.stray]
  before = Report.of(stops, tolerance)
  rng.shuffle(edit stops)
  after = Report.of(stops, tolerance)
  expect after.left_out == before.left_out
  expect verdicts(after) == verdicts(before)
  for at, was in before.findings {
    now = after.findings[at]
    expect (now.subject, now.offset, now.spread) == (was.subject, was.offset, was.spread)
    expect wording.figures(now, tolerance)[..2] == wording.figures(was, tolerance)[..2]
    expect (now.enclosing.radius - was.enclosing.radius).abs() <= 2  // README.md allows that.
  }
}

// Returns all that's said of the robots, the docks and the groups that these stops link.
fn said_of(report: Report, stops: [Stop]) -> List<(Text, Pose)> {
  plotted = Report.of(stops, tolerance).findings.map(it => it.subject)
  report.findings
    .filter(it => it.subject is :together(_, _) or plotted.has(it.subject))
    .map(it => (wording.verdict(it).join(", "), it.correction.offset))
}

// The visit is farther out than any other stop, which settles it if they're a dock's only two.
test "a visitor's one aborted stop changes nothing that's said of anyone else" {
  (seed, side) = (each(0..1000), each(Side.all))
  var rng = random.new(seed)
  drawn = draw(seed, small_faults[..] + far_faults)
  stops = drawn.stops + [drawn.stray]
  host = pick(edit rng, stops)
  pose = pick(edit rng, [Pose { forward: 9_000_000 }, Pose { left: -9_000_000, turn: -90_000 }])
  aborted = if side is :robot {
    Stop { ..host, robot: "Visitor", pose }
  } else {
    Stop { ..host, dock: "Visitor", pose }
  }

  (before, after) = (Report.of(stops, tolerance), Report.of(stops + [aborted], tolerance))
  expect said_of(after, stops) == said_of(before, stops)
  expect after.left_out.wild == before.left_out.wild.union(Set.of([aborted]))
  expect after.findings.any(it => it.subject == :alone(side, "Visitor"))
  for finding in after.findings {
    if finding.subject is :alone(_, name)
        and not before.findings.any(it => it.subject == finding.subject) {
      expect finding.correction.offset == Pose {}
      expect wording.verdict(finding).join(", ")
        == if name == "Visitor" { "Too few stops to judge" } else { "Nothing to compare it with" }
    }
  }
}

// Repeats a pairing that the trial didn't have, and sends all but a few of its stops astray.
fn Drawn.bad_pairing(self, seed: Int) -> List<Stop> {
  var rng = random.new(seed + 1_000_000)
  stops = scattered(List.filled(pick(edit rng, [2, 2, 3, 5, 30]), @stray), noise, seed + 1)
  (bad, lucky) = (stops[stops.size / 4..], stops[..stops.size / 4])
  bad + lucky.map(stop => Stop { ..stop, pose: @aimed })
}

fn Drawn.has_room_for_pairing(self) -> Bool {
  not @stops.any(stop => stop.robot == @stray.robot and stop.dock == @stray.dock)
    and Side.all.all(side => groups.names(@stops, side).has(@stray.name(side)))
}

// Whether the other pairings link the stray's robot to its dock in two separate ways.
fn Drawn.outvotes_pairing(self) -> Bool {
  @stops.all(cut => {
    others = @stops.filter(stop => stop.robot != cut.robot or stop.dock != cut.dock)
    are_linked(others, @stray.robot, @stray.dock)
  })
}

// Nobody's offset or blame changes, and only the pairing's own robot and dock are called uneven.
fn Drawn.expect_pairing_has_no_say(self, seed: Int) {
  before = Report.of(@stops, tolerance)
  after = Report.of(@stops + @bad_pairing(seed), tolerance)
  expect verdicts(after) == verdicts(before)
  expect after.left_out.wild == before.left_out.wild
  for now in after.findings {
    was = before.findings.first_where(it => it.subject == now.subject)
    expect now.correction.offset == (was?.correction.offset else Pose {})
    if now.subject is :alone(side, name) and not now.is_at_fault() {
      words = wording.verdict(now).join(", ")
      expect words.starts_with("Its offset changes") == (name == @stray.name(side))
    }
  }
}

test "a bad pairing that the others outvote has no say, whatever is far off" {
  seed = each(0..3000)
  drawn = draw(seed, small_faults[..] + far_faults)
  if drawn.has_room_for_pairing()
      and drawn.outvotes_pairing()
      and Report.of(drawn.stops, tolerance).wild_count == 0 {
    drawn.expect_pairing_has_no_say(seed)
  }
}

test "where nothing is far off, any other stops of its robot and its dock show up a bad pairing" {
  seed = each(0..3000)
  drawn = draw(seed, small_faults)
  if drawn.has_room_for_pairing() { drawn.expect_pairing_has_no_say(seed) }
}
