// Draws full trials whose pairings were repeated unevenly, and adds one thing that's wrong. Each is
// written with a robot as the odd one, and is tried again with the sides swapped.
import random
import ../findings { Report }
import ../groups
import ../judged { at_fault }
import ../made_up { Shake, full_trial, moved, pick, scattered, swapped, with_offset, with_shaky }
import ../plan { Plan }
import ../pose { Pose, Tolerance }
import ../suspects { Subject }
import ../trial { Side, Stop }

const tolerance = Tolerance { forward: 10_000, left: 8000, turn: 1000 }
const noise = Pose { forward: 1000, left: 800, turn: 100 }

// How often each pairing is repeated.
type Repetition =
  | even
  | busy_dock     // often at D1, and once or twice elsewhere
  | own_docks     // often at the dock with the robot's number
  | busy_pairing  // often just for R1 at D1
  | mixed

// Three to six good robots stop at each of three to six good docks.
fn draw(layout: Repetition, seed: Int) -> List<Stop> {
  var rng = random.new(seed), stops = List<Stop>()
  (robots, docks) = (rng.between(3, 6), rng.between(3, 6))
  (many, few) = (pick(edit rng, [10, 30, 100]), pick(edit rng, [1, 1, 2]))
  usual = pick(edit rng, [3, 4, 10])
  for robot in 1..=robots {
    for dock in 1..=docks {
      repeats = match layout {
        :even => usual
        :busy_dock => if dock == 1 { many } else { few }
        :own_docks => if dock == robot { many } else { few }
        :busy_pairing => if dock == 1 and robot == 1 { many } else { few }
        :mixed => pick(edit rng, [1, 1, 2, 3, 10, 30])
      }

      stops.grow_by(repeats, Stop { robot: "R{robot}", dock: "D{dock}", pose: Pose {} })
    }
  }

  scattered(stops, noise, seed)
}

// The names stay as they are, so with `side` as :dock, R1 is a dock.
fn seen_from(side: Side, stops: [Stop]) -> List<Stop> {
  if side is :robot { copy stops } else { swapped(stops) }
}

fn name_of(subject: Subject) -> Text {
  if subject is :alone(_, name) { name } else { "the group" }
}

fn names_of(subjects: [Subject]) -> List<Text> { subjects.map(name_of).sorted() }

// Returns who the work order adjusts, and by how much.
fn adjusted(stops: [Stop], report: Report) -> List<(Text, Pose)> {
  Plan.of(stops, report, none).steps
    .flat_map(step => step.adjustments.map(it => (name_of(it.subject), it.offset)))
}

// Each of R1's pairings is given up to three aborts for each stop that it has, so that at least a
// quarter of its stops pass. They all land together, or each in its own place.
fn aborts_beside(stops: [Stop], seed: Int) -> List<Stop> {
  var rng = random.new(seed + 1_000_000), aborts = List<Stop>()
  spread = pick(edit rng, [0, 600_000])
  for own in stops.filter(stop => stop.robot == "R1").chunks_by(stop => stop.dock[..]) {
    for _ in 0..rng.between(if own.size == 1 { 2 } else { 1 }, 3 * own.size) {
      miss = Pose { forward: -700_000 + rng.between(-spread, spread) }
      aborts.push(moved(own[0], miss))
    }
  }

  aborts
}

test "aborts are wild, however many, and change no step and nobody else's blame" {
  (side, layout, seed) = (each(Side.all), each(Repetition.all), each(0..40))
  sound = with_offset(draw(layout, seed), "R2", Pose { left: seed % 2 * 12_000 })
  (stops, aborts) = (seen_from(side, sound), seen_from(side, aborts_beside(sound, seed)))
  (before, after) = (Report.of(stops, tolerance), Report.of(stops + aborts, tolerance))
  expect after.left_out.wild == Set.of(aborts) and after.off_count == 0
  expect adjusted(stops + aborts, after) == adjusted(stops, before)
  expect names_of(at_fault(after)) == ["R1"] + names_of(at_fault(before))
}

// Returns a miss that fails, but is too small to be wild.
fn small_miss(seed: Int) -> Pose {
  var rng = random.new(seed + 2_000_000)
  percent = rng.between(120, 270) * pick(edit rng, [-1, 1])
  pick(edit rng, [
    Pose { forward: 100 * percent },
    Pose { left: 80 * percent },
    Pose { turn: 10 * percent },
  ])
}

// Moves the first stops of R1 at D1, up to this many.
fn with_misses(stops: [Stop], count: Int, miss: Pose) -> List<Stop> {
  own = stops.count(stop => stop.robot == "R1" and stop.dock == "D1")
  List.filled_by(stops.size, at => if at < min(count, own) {
    moved(stops[at], miss)
  } else {
    stops[at]
  })
}

test "one small stray or bad pairing gets nobody blamed or adjusted, however they were repeated" {
  (side, layout, seed) = (each(Side.all), each(Repetition.all), each(0..100))
  stops = seen_from(side, with_misses(draw(layout, seed), each(1, 100), small_miss(seed)))
  report = Report.of(stops, tolerance)
  expect at_fault(report) == [] and adjusted(stops, report) == []
}

test "nor does one small stray, with just one stop or two for each pairing" {
  (robots, docks) = (List.filled(each(3..=5), Pose {}), List.filled(each(3..=5), Pose {}))
  (repeats, seed) = (each(1, 2), each(0..20))
  stops =
    with_misses(scattered(full_trial(robots, docks, repeats), noise, seed), 1, small_miss(seed))
  expect at_fault(Report.of(stops, tolerance)) == []
}

// Returns those whose cards say that an offset changes with the partner, or that pairings are off.
fn called_uneven(report: Report) -> List<Text> {
  report.findings
    .filter(it => it.spread is :uneven or it.astray is :in_pairing)
    .map(it => name_of(it.subject))
    .sorted()
}

test "a busy pairing that's 20 mm off is said to be, however the others were repeated" {
  (side, layout, seed) = (each(Side.all), each(Repetition.all), each(0..100))
  stops = with_misses(draw(layout, seed), 100, Pose { forward: 20_000 })
  if stops.count(stop => stop.robot == "R1" and stop.dock == "D1") >= 10 {
    expect called_uneven(Report.of(seen_from(side, stops), tolerance)) == ["D1", "R1", "the group"]
  }
}

type Defect = none_at_all | long_robot | long_dock | shaky_robot

const long = Pose { forward: 12_000 }

// One more robot, with 20 times the scatter, stops this often at each dock.
fn shaky_beside(stops: [Stop], repeats: Int, seed: Int) -> List<Stop> {
  own = groups.names(stops, :dock)
    .flat_map(dock => List.filled(repeats, Stop { robot: "Shaky", dock, pose: Pose {} }))
  scattered(own, Pose { ..noise, forward: 20 * noise.forward }, seed + 4_000_000)
}

// Returns all that's held against the robots and docks but that one, and their steps.
fn said_of_others(stops: [Stop]) -> (List<Text>, List<Text>, List<(Text, Pose)>) {
  report = Report.of(stops, tolerance)
  (
    names_of(at_fault(report)).filter(name => name != "Shaky" and name != "the group"),
    called_uneven(report).filter(name => name != "Shaky"),
    adjusted(stops, report).filter(step => step.0 != "Shaky"),
  )
}

// A few of its stops can line up by chance, and then nothing shows that it's shaky. Where the
// others' stops don't show their own fault, there's nothing for it to hide.
test "one more that's shaky changes no other verdict or step, in 19 trials of 20" {
  set_time_limit(120s)
  (side, layout, fault) = (each(Side.all), each(Repetition.all), each(Defect.all))
  var shown = 0, changed = 0
  for seed in 0..40 {
    sound = draw(layout, seed)
    stops = match fault {
      :none_at_all => sound
      :long_robot => with_offset(sound, "R2", long)
      :long_dock => with_offset(sound, "D2", long)
      :shaky_robot => with_shaky(sound, "R2", Shake { deviations: long, seed: seed + 3_000_000 })
    }

    without = said_of_others(seen_from(side, stops))
    if fault is not :none_at_all and without.0.is_empty() { continue }
    shown += 1
    if said_of_others(seen_from(side, stops + shaky_beside(stops, 3, seed))) != without {
      changed += 1
    }
  }

  expect shown >= if fault is :shaky_robot { 10 } else { 40 }
  expect changed <= 2
}
