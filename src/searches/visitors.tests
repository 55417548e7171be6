import ../judged { tolerance, wild_among }
import ../made_up { stop }

// Each stop is a robot, a dock and how many micrometers long it was. Returns the wild ones' misses.
fn visits_among(misses: [(Int, Int, Int)]) -> List<Int> {
  wild_among(misses.map(it => stop("{it.0}", "{it.1}", it.2)), trial => find(trial, tolerance))
}

test "an only stop is wild over three tolerances from its dock's pose and every other stop there" {
  expect visits_among([(1, 1, 12_000), (2, 1, -30_001)]) == [-30_001]
  expect visits_among([(1, 1, 12_000), (2, 1, -30_000)]) == []
  expect visits_among([(1, 1, 12_000), (2, 1, 42_001)]) == [42_001]
  expect visits_among([(1, 1, 12_000), (2, 1, 42_000)]) == []
  expect visits_among([(1, 1, 700_000), (1, 1, 700_000), (2, 1, 0)]) == []
  expect visits_among([(1, 1, 0), (2, 1, 700_000), (3, 1, 700_000)]) == []
  expect visits_among([(1, 1, 0), (2, 1, 700_000), (2, 1, 300_000)]) == []
}

test "headings are compared by the shorter way around" {
  (turn, is_wild) = each((-179_000, false), (-177_000, true))
  backwards = List.filled(2, Stop { robot: "R1", dock: "D1", pose: Pose { turn: 179_000 } })
  visit = Stop { robot: "R2", dock: "D1", pose: Pose { turn } }
  expect find(backwards + [visit], tolerance).has(visit) == is_wild
}

test "a dock is left a stop, and it's the one that needs the smaller offset" {
  expect visits_among([(1, 1, -700_000)]) == []
  expect visits_among([(1, 1, -300_000), (2, 1, -700_000)]) == [-700_000]
}

test "a dock whose other stop was a visitor's is judged as if it had just the one" {
  expect visits_among([(1, 1, 0), (1, 2, -700_000), (2, 2, -300_000)]) == [-700_000, -300_000]
}
