// Runs the command on trials with offsets, smaller misses and shaky robots, all in the fit.
import server/scenarios
import ../made_up { at_four_docks, full_trial, moved, stops_at, with_offset }
import ../pose { Pose }
import ../svg_text { card_of, words_of, warned_of }
import ./jitter { jittered }
import ./runner { in_one_place, listed, run_trial }

const good = Pose {}
const long = Pose { forward: 12_000 }

test "a perfect robot isn't at fault for differing from four that are long" with scenarios {
  stops = jittered(full_trial([long, long, long, long, good], [good], 5))
  picture = run_trial(stops).picture
  expect picture.contains("Robot docking: 5 of 25 passed")
  expect not picture.contains("at fault")
  expect card_of(picture, "Robot R5").contains(">Differs from its peers, but passed<")
  expect words_of(picture)
    .contains("|1|5 robots + D1|11.2 mm back|shared: adjust one side only|20|5|")
  expect not words_of(picture).contains("|Robot R5|11.3 mm forward")
}

test "one bad pairing at a busy dock gets nobody blamed or adjusted" with scenarios {
  stops = stops_at(1, 1, [14, 16], 15)
    + [2, 3, 4].flat_map(robot => stops_at(robot, 1, [-1, 1], 15))
    + [1, 2, 3, 4].flat_map(robot => [2, 3, 4].flat_map(dock => stops_at(robot, dock, [0])))
  output = run_trial(stops, in_one_place)
  expect output.lines()
    == ["102 of 132 passed"] + listed(2, 30, "R1 at D1", ["14 mm forward", "16 mm forward"])

  picture = output.picture
  expect warned_of(picture) == "" and not picture.contains("wild stop")
  expect card_of(picture, "Robot R1").contains(">Its offset changes from dock to dock<")
  expect not picture.contains("far off")
}

test "one 25 mm miss in 40 stops is listed, and gets nobody inspected" with scenarios {
  stops = stops_at(1, 1, [25, 0])
    + [2, 3, 4].flat_map(dock => stops_at(1, dock, [-1, 1]))
    + [2, 3, 4, 5].flat_map(robot => at_four_docks(robot, 1, [-1, 1]))
  output = run_trial(stops, in_one_place)
  expect output.lines() == ["39 of 40 passed", "Line 2: R1 at D1, 25 mm forward"]

  picture = output.picture
  expect warned_of(picture) == "" and not picture.contains("wild stop")
  expect not picture.contains("far off")
}

test "a pairing that fails all its 30 stops is said to be off, among pairings tried once"
    with scenarios {
  stops = stops_at(1, 1, [19, 21], 15)
    + [2, 3].flat_map(own => stops_at(own, own, [-1, 1], 15))
    + [(1, 2), (1, 3), (2, 1), (2, 3), (3, 1), (3, 2)].flat_map(it => stops_at(it.0, it.1, [0]))
  output = run_trial(stops, in_one_place)
  expect output.lines()
    == ["66 of 96 passed"] + listed(2, 30, "R1 at D1", ["19 mm forward", "21 mm forward"])

  picture = output.picture
  expect warned_of(picture) == "" and not picture.contains("wild stop")
  expect card_of(picture, "Robot R1").contains(">Its offset changes from dock to dock<")
  expect card_of(picture, "Dock D1").contains(">Its offset changes from robot to robot<")
  expect picture.count("offset changes") == 2
  expect picture.contains(">Some robot and dock pairings are off<")
  expect not picture.contains("far off")
}

test "a robot that stops once at each of 20 docks, and fails widely at 10, is at fault"
    with scenarios {
  misses = [
    Pose { left: 3000 },
    Pose { forward: -16_000 },
    Pose { left: -3000 },
    Pose { forward: 16_000 },
  ]
  var stops = jittered(full_trial(List.filled(5, good), List.filled(20, good), 1))
  for at, edit of_second in stops[20..40] { of_second = moved(of_second, misses[at % 4]) }
  picture = run_trial(stops).picture
  expect picture.contains("Robot docking: 90 of 100 passed") and not picture.contains("wild stop")
  expect warned_of(picture) == "Robot R2"
  expect card_of(picture, "Robot R2").contains(">Robot at fault: wide scatter<")
  expect card_of(picture, "5 robots + 20 docks (with R1)").contains(">No clear shared fault<")
}

// Returns the lines for a robot that misses to either side by turns, this often at each of four
// docks.
fn scattered_lines(first: Int, robot: Int, count: Int, miss: Int) -> List<Text> {
  (back, forward) = ("{miss} mm back", "{miss} mm forward")
  [0, 1, 2, 3].flat_map(at => listed(first + count * at, count, "R{robot} at D{at + 1}", [
    back,
    forward,
  ]))
}

test "a shaky robot doesn't hide another's steady offset" with scenarios {
  stops = at_four_docks(1, 2, [11, 13])
    + [2, 3].flat_map(robot => at_four_docks(robot, 2, [-1, 1]))
    + at_four_docks(4, 2, [-30, 30])
  output = run_trial(stops, in_one_place)
  expect output.lines()
    == [
      "32 of 64 passed",
      "Step 1: 16 in, 0 out, 48 would pass",
      "  Robot R1: 12 mm back",
      "Inspect Robot R4: wide scatter",
    ] + scattered_lines(50, 4, 4, 30)

  picture = output.picture
  expect warned_of(picture) == "Robot R1, Robot R4" and not picture.contains("wild stop")
  expect card_of(picture, "Robot R1").contains(">Robot at fault: steady offset<")
  expect card_of(picture, "Robot R4").contains(">Robot at fault: wide scatter<")
  expect not picture.contains("far off")
}

test "a shaky robot doesn't hide a dock's steady offset" with scenarios {
  stops = [1, 2, 3].flat_map(robot => stops_at(robot, 1, [11, 13], 2))
    + [1, 2, 3].flat_map(robot => [2, 3, 4].flat_map(dock => stops_at(robot, dock, [-1, 1], 2)))
    + with_offset(at_four_docks(4, 2, [-28, 28]), "D1", long)
  output = run_trial(stops, in_one_place)
  expect output.lines()
    == [
      "36 of 64 passed",
      "Step 1: 12 in, 0 out, 48 would pass",
      "  Dock D1: 12 mm back",
      "Inspect Robot R4: wide scatter",
    ] + scattered_lines(50, 4, 4, 28)

  picture = output.picture
  expect warned_of(picture) == "Robot R4, Dock D1" and not picture.contains("wild stop")
  expect card_of(picture, "Dock D1").contains(">Dock at fault: steady offset<")
  expect card_of(picture, "Robot R4").contains(">Robot at fault: wide scatter<")
  expect not picture.contains("far off")
}

test "a shaky robot doesn't hide another that scatters less" with scenarios {
  stops = at_four_docks(1, 5, [-40, 40])
    + at_four_docks(2, 5, [-15, 15])
    + [3, 4, 5].flat_map(robot => at_four_docks(robot, 5, [-1, 1]))
  output = run_trial(stops, in_one_place)
  expect output.lines()
    == ["120 of 200 passed", "Inspect Robot R1: wide scatter", "Inspect Robot R2: wide scatter"]
      + scattered_lines(2, 1, 10, 40)
      + scattered_lines(42, 2, 10, 15)

  picture = output.picture
  expect warned_of(picture) == "Robot R1, Robot R2" and not picture.contains("wild stop")
  expect picture.count(">Robot at fault: wide scatter<") == 2
  expect not picture.contains("far off")
}

test "a shaky dock doesn't hide a robot's steady offset" with scenarios {
  stops = [1, 2, 3].flat_map(dock => stops_at(1, dock, [11, 13], 2))
    + [2, 3, 4].flat_map(robot => [1, 2, 3].flat_map(dock => stops_at(robot, dock, [-1, 1], 2)))
    + stops_at(1, 4, [-20, 36], 2)
    + [2, 3, 4].flat_map(robot => stops_at(robot, 4, [-28, 28], 2))
  expect run_trial(stops, in_one_place).lines()
    == [
      "36 of 64 passed",
      "Step 1: 12 in, 0 out, 48 would pass",
      "  Robot R1: 12 mm back",
      "Inspect Dock D4: wide scatter",
    ]
      + listed(50, 4, "R1 at D4", ["32 mm back", "24 mm forward"])
      + [2, 3, 4].flat_map(robot => listed(46 + 4 * robot, 4, "R{robot} at D4", [
        "28 mm back", "28 mm forward",
      ]))
}
