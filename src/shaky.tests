import ./judged { blamed, card, tolerance }
import ./made_up { Shake, at_four_docks, full_trial, scattered, stops_at, with_offset, with_shaky }
import ./pose { Pose }
import ./wording

const noise = Pose { forward: 1000, left: 1000, turn: 100 }

fn good_trial(robots: Int, docks: Int, repeats: Int) -> List<Stop> {
  scattered(
    full_trial(List.filled(robots, Pose {}), List.filled(docks, Pose {}), repeats),
    noise,
    1,
  )
}

test "two that are as shaky as each other are both found" {
  (second, seed) = (each("R2", "D1"), each(0..10))
  deviations = Pose { forward: 15_000 }
  one = with_shaky(good_trial(each(3, 5), 4, 10), "R1", Shake { deviations, seed: seed + 10 })
  stops = with_shaky(one, second, Shake { deviations, seed: seed + 20 })
  expect blamed(stops) == "Robot R1, {if second == "R2" { "Robot" } else { "Dock" }} {second}"
}

test "a fleet whose scatter only varies isn't blamed a few at a time" {
  stops = List.filled_by(12, at => at_four_docks(at + 1, 25, [-4 - at, 4 + at])).flat_map(it => it)
  expect blamed(stops) == "Robot R12"
}

test "a shaky dock isn't cleared for a good robot that missed most there" {
  calm = [2, 3].flat_map(robot => [2, 3].flat_map(dock => stops_at(robot, dock, [0, 0, 0])))
  stops = stops_at(1, 1, [0, 0, 32])
    + stops_at(1, 2, [0, 0, -1])
    + stops_at(1, 3, [0, 0, 1])
    + stops_at(2, 1, [0, -100, -40])
    + stops_at(3, 1, [-100, 10, 10])
    + calm
  expect blamed(stops) == "Dock D1"
}

// R1's one stop at D1 bears out its aborts at D3, so they aren't wild, and they bend the whole fit.
test "a robot whose aborts stay in the fit doesn't get a dock blamed for scatter" {
  stops = stops_at(1, 1, [-700])
    + stops_at(1, 2, [-700, 0, 0])
    + stops_at(1, 3, List.filled(5, -700) + List.filled(5, 0))
    + good_trial(4, 3, 5).filter(it => it.robot != "R1")
  expect card(stops, "Dock D3").wild_count == 0
  expect blamed(stops) == "Robot R1"
}

test "a shaky robot keeps its own offset, and its stops still count in its docks' scatter" {
  stops =
    [1, 2, 3].flat_map(robot => at_four_docks(robot, 5, [-1, 1])) + at_four_docks(4, 5, [15, 55])
  expect card(stops, "Robot R4").correction.offset == Pose { forward: 35_000 }
  expect wording.verdict(card(stops, "Robot R4")) == ["Robot at fault: offset and wide scatter"]
  expect wording.figures(card(stops, "Dock D1"), tolerance)[1].1.starts_with("σ 10.6 mm along")
}

// D1 is 3 mm long, which fails nothing, and R4 happens to miss by 12 mm there.
test "a shaky robot's luck doesn't make a harmless offset a fault, or a step" {
  stops =
    [1, 2, 3].flat_map(robot => at_four_docks(robot, 2, [-1, 1])) + at_four_docks(4, 2, [-30, 9])
  moved = with_offset(stops, "D1", Pose { forward: 3000 })
  expect blamed(moved) == "Robot R4" and card(moved, "Dock D1").correction.brought_in == 2
  expect card(moved, "Dock D1").offset == :unclear
}

test "a shaky robot's only peer keeps its offset if that's clear, and otherwise shares it" {
  (times, others) = each((50, "Robot R1, Robot R2"), (2, "Robot R2, 2 robots + 4 docks (with R1)"))
  expect blamed(at_four_docks(1, 5, [11, 13]) + at_four_docks(2, times, [-20, 20])) == others
}

test "a visitor shares its group's offset when a shaky robot is set aside" {
  visit = stops_at(9, 1, [-700])
  stops =
    [1, 2, 3].flat_map(robot => at_four_docks(robot, 2, [11, 13])) + at_four_docks(4, 2, [-15, 45])
  estimate = card(stops + visit, "Robot R9").estimate
  expect (estimate.shared, estimate.offset) == (Pose { forward: 12_000 }, Pose {})
}
