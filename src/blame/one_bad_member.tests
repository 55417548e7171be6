// Draws trials with gaps, in which just one robot or dock is off or shaky.
import random
import ../findings { Report }
import ../groups
import ../judged { at_fault, report_of, tolerance }
import ../made_up { Shake, full_trial, pick, scattered, sparse_trial, stop_of, with_shaky }
import ../pose { Pose, Tolerance, shortest_turn }
import ../suspects { Subject }
import ../trial { Side, Stop }
import ../wording

const good = Pose {}

const faults = [
  Pose { forward: 15_000 },
  Pose { left: -15_000, turn: 400 },
  Pose { turn: -1500 },
  Pose { forward: -700_000 },
  Pose { turn: 180_000 },
]

// The bad one is R1 or D1, as `side` says.
type Trial { stops: List<Stop>, side: Side }

fn Trial.bad_name(self) -> Str {
  if @side is :robot { "R1" } else { "D1" }
}

fn Trial.bad_one(self) -> Subject { :alone(@side, @bad_name()) }

fn Trial.bad_group(self) -> groups.Group? {
  groups.linked(@stops).first_where(group => group.members(@side).has(@bad_name()))
}

// The bad one answers for its offset, unless it has no peer to be compared with.
fn Trial.answerable(self, group: groups.Group) -> Subject {
  if group.members(@side).size > 1 { @bad_one() } else { Subject.of(group) }
}

// README.md gives the limit: one that's far off, and was tried once, goes unblamed.
fn Trial.is_visit(self, fault: Pose) -> Bool {
  not Tolerance { forward: 30_000, left: 30_000, turn: 3000 }.allows(fault)
    and @stops.count(stop => stop.name(@side) == @bad_name()) == 1
}

// How many stops a group has beyond those that it takes to fit its offsets.
fn spare_stops(group: groups.Group) -> Int {
  group.stops.size - (group.robots.size + group.docks.size - 1)
}

// Draws up to eight robots and eight docks, with no scatter.
fn draw(seed: Int, fault: Pose) -> Trial {
  var rng = random.new(seed)
  var robots = List.filled(rng.between(2, 8), good), docks = List.filled(rng.between(2, 8), good)
  side = pick(edit rng, Side.all)
  if side is :robot { robots[0] = fault } else { docks[0] = fault }
  Trial { stops: sparse_trial(edit rng, robots, docks), side }
}

// Normal scatter, whose standard deviation is this many tenths of the tolerance.
fn shake(tenths: Int, seed: Int) -> Shake {
  deviations = Pose { forward: 1000 * tenths, left: 1000 * tenths, turn: 100 * tenths }
  Shake { deviations, seed: seed + 1_000_000 }
}

// Everyone scatters by `tenths`, or the bad one by its own, if that's given.
fn Trial.with_scatter(self, tenths: Int, seed: Int, bad_one: Int? = none) -> Trial {
  stops = if bad_one is some(own) {
    with_shaky(@stops, @bad_name(), shake(own, seed), shake(tenths, -seed - 1))
  } else {
    Shake { deviations, seed: drawn_from } = shake(tenths, seed)
    scattered(@stops, deviations, drawn_from)
  }

  Trial { ..self, stops }
}

test "in every table of three robots and three docks, only the bad one is blamed" {
  (side, fault, repeats) = (each(Side.all), each(faults), each(1, 2))
  (bad, sound) = ([fault, good, good], [good, good, good])
  (robots, docks) = if side is :robot { (bad, sound) } else { (sound, bad) }
  for tried in 1..512 {
    var trial = Trial { stops: [], side }
    for pairing in 0..9 {
      if (tried >> pairing) % 2 == 1 {
        trial.stops.grow_by(repeats, stop_of(robots, docks, pairing / 3 + 1, pairing % 3 + 1))
      }
    }

    if trial.bad_group() is some(group) and spare_stops(group) > 0 and not trial.is_visit(fault) {
      expect at_fault(report_of(trial.stops)) == [trial.answerable(group)]
    } else {
      expect at_fault(report_of(trial.stops)) == []
    }
  }
}

test "in a sparse trial with a little scatter, the bad one is found and nobody else is blamed" {
  seed = each(0..1000)
  fault = faults[seed % faults.size]
  trial = draw(seed, fault).with_scatter(1, seed)
  if trial.bad_group() is some(group) {
    expect at_fault(report_of(trial.stops)).all(subject => subject == trial.answerable(group))
    if trial.is_visit(fault) {
      expect at_fault(report_of(trial.stops)) == []
    } else if spare_stops(group) >= 10 {
      expect at_fault(report_of(trial.stops)) == [trial.answerable(group)]
    }
  } else {
    expect at_fault(report_of(trial.stops)) == []
  }
}

// Half of the bad one's stops fail, so a chance offset in any of its partners would gain passes.
test "an offset at the edge of the tolerance gets a good one blamed in under one trial in 100" {
  wrong = List.filled_by(1000, seed => seed).count(seed => {
    trial = draw(seed, Pose { forward: 10_000 }).with_scatter(3, seed)
    at_fault(report_of(trial.stops))
      .any(subject => subject is :alone(_, _) and subject != trial.bad_one())
  })

  expect wrong < 10
}

// D4 is good, but all that's known of it comes from R1, which is plainly shaky at the other docks.
test "a shaky robot doesn't get a dock blamed that it alone used, nor a shaky dock a robot" {
  (side, repeats) = (each(Side.all), each(1, 2))
  four = List.filled(4, good)
  only_use = if side is :robot { stop_of(four, four, 1, 4) } else { stop_of(four, four, 4, 1) }
  stops = full_trial(four[..3], four[..3], 12) + List.filled(repeats, only_use)
  var wrong = 0
  for seed in 0..300 {
    trial = Trial { stops, side }.with_scatter(1, seed, bad_one: 9)
    faulted = at_fault(report_of(trial.stops))
    expect faulted.has(trial.bad_one())
    if faulted.size > 1 { wrong += 1 }
  }

  expect wrong <= 6
}

test "in sparse trials, a shaky one gets under one good one in 200 blamed" {
  var judged = 0, wrong = 0
  for seed in 0..1000 {
    trial = draw(seed, good).with_scatter(1, seed, bad_one: 9)
    good_ones = Report.of(trial.stops, tolerance).findings
      .filter(it => it.subject is :alone(_, _) and it.subject != trial.bad_one())
    judged += good_ones.size
    wrong += good_ones.count(it => it.is_at_fault())
  }

  expect wrong * 200 < judged
}

test "eight shaky stops or more are passed off as an offset in under one sparse trial in 100" {
  var judged = 0, wrong = 0
  for seed in 0..1000 {
    trial = draw(seed, good).with_scatter(1, seed, bad_one: 9)
    findings = Report.of(trial.stops, tolerance).findings
    if findings.first_where(it => it.subject == trial.bad_one()) is some(own)
        and own.stops.size >= 8 {
      judged += 1
      if own.offset is :costly { wrong += 1 }
    }
  }

  expect wrong * 100 < judged
}

// Every robot and dock is moved up to 2 mm sideways, which is too little to fail.
test "offsets on an axis where nothing fails change no blame" {
  seed = each(0..500)
  trial = draw(seed, Pose { forward: 10_000 })
  stops = scattered(trial.stops, Pose { forward: 2000, left: 300, turn: 100 }, seed)
  var rng = random.new(seed + 1_000_000), sideways = Map<Text, Int>()
  for side in Side.all {
    for name in groups.names(stops, side) { sideways[name] = rng.between(-2000, 2000) }
  }

  imperfect = stops.map(stop => Stop {
    ..stop,
    pose: stop.pose.plus(Pose { left: sideways[stop.robot] + sideways[stop.dock] }),
  })

  expect at_fault(report_of(imperfect)) == at_fault(report_of(stops))
}

fn Trial.is_called_shaky(self) -> Bool {
  Report.of(@stops, tolerance).findings.any(it => it.subject == @bad_one() and it.spread is :wide)
}

test "more of the same scatter, with a partner that nobody else used, never clears a shaky one" {
  seed = each(0..300)
  trial = draw(seed, good).with_scatter(1, seed, bad_one: 9)
  (robot, dock) = if trial.side is :robot { ("R1", "Own") } else { ("Own", "D1") }
  repeats = List.filled(each(3, 30, 300), Stop { robot, dock, pose: good })
  more = Trial { ..trial, stops: repeats }.with_scatter(1, seed + 1000, bad_one: 9)
  if trial.is_called_shaky() {
    expect Trial { ..trial, stops: trial.stops + more.stops }.is_called_shaky()
  }
}

// NOTES.md allows one in 100. That has to hold for each shape of trial, and not just on average.
test "an offset that they all share gets few good ones blamed, however uneven their stops" {
  shapes: List<List<Int>> = [
    [60, 1],
    [60, 60, 1],
    [30, 30, 2],
    [60, 1, 1],
    [9, 9, 9],
    [60, 8, 2],
    [30, 30, 30, 1, 1],
  ]
  (side, counts) = (each(Side.all), each(shapes))
  var stops = List<Stop>(), wrong = 0
  for at, count in counts {
    (robot, dock) = if side is :robot { ("R{at}", "D") } else { ("R", "D{at}") }
    stops.grow_by(count, Stop { robot, dock, pose: Pose { forward: 10_000 } })
  }

  for seed in 0..500 {
    trial = Trial { stops, side }.with_scatter(3, seed)
    wrong += at_fault(report_of(trial.stops)).count(it => it is :alone(_, _))
  }

  expect wrong * 100 < 500 * counts.size
}

test "a robot's turn and a dock's explain every stop, however far around they add up" {
  seed = each(0..1000)
  var rng = random.new(seed)
  var robots = List.filled(rng.between(3, 6), good), docks = List.filled(rng.between(3, 6), good)
  robots[0].turn = 30_000 * rng.below(12)
  docks[0].turn = 30_000 * rng.below(12)
  stops = if seed % 2 == 0 {
    full_trial(robots, docks, rng.between(1, 3))
  } else {
    sparse_trial(edit rng, robots, docks)
  }

  measured = Trial { stops, side: :robot }.with_scatter(1, seed).stops
  report = Report.of(measured, tolerance)

  // A good visitor to one that's turned is wild too, though the fit explains its stop.
  explained = report.left_out.visits.count(
    stop => tolerance.allows(stop.pose.minus(report.fit.expected(stop)))
  )
  expect report.failed_without_offsets == report.wild_count + report.off_count - explained

  // As README.md warns, faults that cancel make their only link to the rest look like a stray,
  // or like a bad pairing.
  sizes = [robots[0], docks[0], robots[0].plus(docks[0])].map(it => shortest_turn(it.turn).abs())
  for stop in report.left_out.wild.union(report.left_out.off) {
    if report.left_out.visits.has(stop) {
      expect stop.robot == "R1" or stop.dock == "D1"
      continue
    }

    expect sizes[2] < sizes[0] + sizes[1]
    others = measured.filter(it => it.robot != stop.robot or it.dock != stop.dock)
    expect report.left_out.off.has(stop) or others.size == measured.size - 1
    expect groups.linked(others).size > groups.linked(measured).size
  }
}

test "the one good member among bad ones is only said to differ, even if it once went astray" {
  (side, fault, seed) = (each(Side.all), each(faults[..3]), each(0..20))
  var rng = random.new(seed)
  (peers, partners) =
    ([good] + List.filled(rng.between(4, 8), fault), List.filled(rng.between(1, 4), good))
  repeats = rng.between(3, 6)
  stops = if side is :robot {
    full_trial(peers, partners, repeats)
  } else {
    full_trial(partners, peers, repeats)
  }

  trial = Trial { stops, side }.with_scatter(1, seed)
  strays = List.filled(each(0, 1), Stop { robot: "R1", dock: "D1", pose: Pose { left: 700_000 } })
  report = Report.of(trial.stops + strays, tolerance)
  own = report.findings.first_where(it => it.subject == trial.bad_one()) else panic("it has peers")
  expect wording.verdict(own).join(", ") == "Differs from its peers, but passed"
  expect report.ranking.all(it => it.subject != own.subject)
}

// Everyone stops once with each of 20 partners, and twice with the first few.
fn seldom_repeated(side: Side, peers: Int, repeated: Int) -> Trial {
  (own, partners) = (List.filled(peers + 1, good), List.filled(20, good))
  [once, again] = [20, repeated].map(count => {
    if side is :robot {
      full_trial(own, partners[..count], 1)
    } else {
      full_trial(partners[..count], own, 1)
    }
  }) else panic("there are two")

  Trial { stops: once + again, side }
}

// With few peers, its partners' offsets take up much of each miss. README.md gives that limit.
test "a shaky one is found with few repeats or none, and its misses aren't held against others" {
  (side, (peers, least), repeated) =
    (each(Side.all), each((2, 10), (3, 22), (4, 25), (9, 25)), each(0, 1, 3, 6))
  var found = 0
  for seed in 0..25 {
    trial = seldom_repeated(side, peers, repeated).with_scatter(1, seed, bad_one: 9)
    wide = Report.of(trial.stops, tolerance).findings.filter(it => it.spread is :wide)
    is_found = wide.any(it => it.subject == trial.bad_one())
    if is_found { found += 1 }
    for other in wide.filter(it => it.subject != trial.bad_one()) {
      expect other.subject is :together(_, _) and not is_found
    }
  }

  expect found >= least
}

test "without repeats, scatter that they all have gets under one good one in 100 blamed for it" {
  (side, peers) = (each(Side.all), each(1, 2, 4))
  var wrong = 0, judged = 0
  for seed in 0..100 {
    stops = seldom_repeated(side, peers, 0).with_scatter(9, seed).stops
    members = Report.of(stops, tolerance).findings.filter(it => it.subject is :alone(_, _))
    wrong += members.count(it => it.spread is :wide)
    judged += members.size
  }

  expect wrong * 100 < judged
}
