import ../judged { tolerance, wild_among }
import ../left_out { LeftOut }
import ../made_up { stops_at }

// Returns how many millimeters long each wild stop is, after all the searches.
fn wild_misses(stops: [Stop]) -> List<Int> {
  wild_among(stops, trial => LeftOut.of(trial, tolerance).wild).map(miss => miss / 1000)
}

test "it takes three stops, of which a quarter passed" {
  expect wild_misses(stops_at(1, 1, [0, -700])) == []
  expect wild_misses(stops_at(1, 1, [0, -700, -700])) == [-700, -700]
  expect wild_misses(stops_at(1, 1, [0, -700, -300, 500])) == [-700, -300, 500]
  expect wild_misses(stops_at(1, 1, [0, -700, -700, -700, -700])) == [0]
  expect wild_misses(stops_at(1, 1, [11, -700, -700])) == [11]
}

test "far is over three tolerances from the passes, and ten times as far as is usual" {
  expect wild_misses(stops_at(1, 1, [5, 35, 35])) == []
  expect wild_misses(stops_at(1, 1, [5, -26, -26])) == [-26, -26]
  expect wild_misses(stops_at(1, 1, [-6, 6, 40, 50, 60])) == []
  expect wild_misses(stops_at(1, 1, [-6, 6, 40, 50, 61])) == [61]
}

test "far stops that land together never make the passes wild" {
  expect wild_misses(stops_at(1, 1, [-6, 6, 50, 50, 50])) == [50, 50, 50]
}

test "a stop passes or is far by its heading too" {
  turned = Stop { robot: "R1", dock: "D1", pose: Pose { turn: each(3001, 180_000, -179_000) } }
  expect find(stops_at(1, 1, [0]) + [turned, turned], Set(), tolerance) == Set.of([turned])
}

test "a shaky robot's stops are only far at ten times its usual miss" {
  shaky = stops_at(1, 2, [-20, 0, 25]) + stops_at(1, 3, [15, 35, -10])
  expect wild_misses(shaky + stops_at(1, 1, [0, 40, 50])) == []
  expect wild_misses(shaky + stops_at(1, 1, [0, -700, -700])) == [-700, -700]
}

// R2 passes at both docks, and R1 stops at them as it's told.
fn beside_peer(at_first: [Int], at_second: [Int]) -> List<Stop> {
  stops_at(1, 1, at_first)
    + stops_at(1, 2, at_second)
    + [1, 2].flat_map(dock => { stops_at(2, dock, [0, 0, 0]) })
}

test "far stops aren't wild where the pairings with no split put that robot at that dock" {
  expect wild_misses(beside_peer([-700, -700, 0], [-700, -700, -700])) == [0]
  expect wild_misses(beside_peer([-300, -300, 0], [-700, -700, -700])) == [-300, -300]
}

test "other splits don't bear them out, however many" {
  expect wild_misses(beside_peer([-700, -700, 0], [-700, -700, 0])) == List.filled(4, -700)
}

test "pairings that only come near the far stops don't bear them out" {
  expect wild_misses(beside_peer([31, 31, 0], [3, 3, 3])) == [31, 31]
}
