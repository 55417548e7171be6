import ../findings { Report }
import ../judged { card, tolerance }
import ../made_up { full_trial, scattered }
import ../pose { Pose }
import ../wording

// Four good robots stop twice at each of four docks, and a fifth as it's told. Each of its stops
// is a dock, and how many millimeters long it stopped there.
fn with_fifth(misses: [(Int, Int)]) -> List<Stop> {
  four = List.filled(4, Pose {})
  full_trial(four, four, 2) + misses.map(((dock, mm)) => Stop {
    robot: "R5",
    dock: "D{dock}",
    pose: Pose { forward: mm * 1000 },
  })
}

// Returns how many stops were left out with their pairings, and how many were wild.
fn left_out(misses: [(Int, Int)]) -> (Int, Int) {
  report = Report.of(with_fifth(misses), tolerance)
  (report.off_count, report.wild_count)
}

fn verdict_of(stops: [Stop], title: Str) -> Text { wording.verdict(card(stops, title)).join(", ") }

const elsewhere: List<(Int, Int)> = [(1, 0), (1, 0), (2, 0), (2, 0), (3, 0), (3, 0)]

test "a pairing is off if its median is over three tolerances out, and a smaller miss stays" {
  expect left_out(elsewhere + [(4, 31), (4, 31)]) == (2, 0)
  expect left_out(elsewhere + [(4, 29), (4, 33)]) == (2, 0)
  expect left_out(elsewhere + [(4, 29), (4, 29)]) == (0, 0)
}

test "none of its stops is wild, whatever the others among them did" {
  expect left_out(elsewhere + List.filled(3, (4, 80)) + [(4, -700)]) == (4, 0)
  expect left_out(elsewhere + List.filled(4, (4, 80)) + [(4, 0)]) == (5, 0)
}

test "if a quarter of its stops passed, the far ones are wild, and it isn't off" {
  expect left_out(elsewhere + List.filled(3, (4, 80)) + [(4, 0)]) == (0, 3)
}

test "far stops that nothing bears out are still wild" {
  expect left_out(elsewhere + [(4, -700)]) == (0, 1)
  expect left_out(elsewhere + [(4, -700), (4, 0)]) == (0, 1)
  expect left_out(elsewhere + [(4, -700), (4, -300)]) == (0, 2)
}

test "a shaky robot's pairing is only off at ten times its usual miss" {
  shaky: List<(Int, Int)> = [(1, -25), (1, 20), (2, 25), (2, -15), (3, 15), (3, -20)]
  expect left_out(shaky + [(4, 60), (4, 70)]) == (0, 0)
  expect left_out(shaky + [(4, -700), (4, -710)]) == (2, 0)
}

test "of a robot's two pairings, the one that needs the smaller offset is believed" {
  shared = Pose { left: each(0, 100_000) }
  stops = with_fifth(List.filled(each(1, 2, 30), (1, 0)) + List.filled(each(2, 30), (2, -700)))
    .map(stop => Stop { ..stop, pose: stop.pose.plus(shared) })
  expect verdict_of(stops, "Robot R5") == "Its offset changes from dock to dock"
  expect verdict_of(stops, "Dock D2") == "Its offset changes from robot to robot"
  expect verdict_of(stops, "Dock D1") == "No clear fault of its own"
}

test "a robot's only pairing is its offset" {
  expect verdict_of(with_fifth([(1, -700), (1, -700)]), "Robot R5")
    == "Robot at fault: steady offset"
}

test "a bad pairing isn't the failure that gets a robot blamed for an offset" {
  long = Pose { forward: 12_000 }
  stops = full_trial([Pose {}, long, long, long, long], List.filled(4, Pose {}), 2)
    .map(it => if it.robot == "R1" and it.dock == "D1" {
      Stop { ..it, pose: Pose { left: 700_000 } }
    } else {
      it
    })

  expect verdict_of(stops, "Robot R1") == "Its offset changes from dock to dock"
  expect verdict_of(stops, "5 robots + 4 docks (with R1)")
    == "Shared offset: can’t tell robot from dock, Some robot and dock pairings are off"
}

test "a bad pairing that's the only link leaves two groups, which both say so" {
  stops = scattered(with_fifth([(9, 0), (9, 0), (1, -700), (1, -700)]), Pose { left: 500 }, 1)
  expect verdict_of(stops, each("R5 + D9", "4 robots + 4 docks (with R1)"))
    == "Some robot and dock pairings are off"
  expect verdict_of(stops, "Robot R5") == "Its offset changes from dock to dock"
  expect verdict_of(stops, "Dock D9") == "Nothing to compare it with"
}

test "a pairing's median is of all its stops, however far out the farthest are" {
  aborted: List<(Int, Int)> = [(4, -100), (4, -110), (4, -120), (4, -2000), (4, -3000)]
  expect left_out(elsewhere + List.filled(5, (4, 11)) + aborted) == (10, 0)
  expect left_out(elsewhere + List.filled(5, (4, 0)) + aborted) == (0, 5)
}
