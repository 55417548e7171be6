// Runs the command on trials with a stray, a visit or a bad pairing.
import server/scenarios
import ../made_up { full_trial, stop, stops_at }
import ../pose { Pose }
import ../svg_text { card_of, words_of, warned_of }
import ./jitter { jittered, short_draw }
import ./runner { in_one_place, run_trial }

const good = Pose {}
const long = Pose { forward: 12_000 }
const four_good = List.filled(4, good)

test "an aborted stop doesn't hide a fault, with one stop for each pairing" with scenarios {
  var stops = jittered(full_trial([good, long, good, good, good], four_good, 1), short_draw)
  stops[19].pose.forward = -700_000
  picture = run_trial(stops).picture
  expect picture.contains("Robot docking: 15 of 20 passed")
  expect picture.contains("taken away, 1 would have failed.")
  expect picture.contains(": 1 wild stop.") and picture.count("class='target'") == 10
  expect warned_of(picture) == "Robot R2"
  expect words_of(picture).contains("|1|Robot R2|11.9 mm back, 0.3 mm right, 0.01° clockwise||4|0|")
}

test "an aborted stop gets nobody blamed, with two stops for each pairing" with scenarios {
  var stops = jittered(full_trial([good, long, good, good, good], four_good, 2), short_draw)
  stops[39].pose.forward = -700_000
  picture = run_trial(stops).picture
  expect picture.contains("Robot docking: 31 of 40 passed")
  expect picture.contains("taken away, 1 would have failed.")
  expect picture.contains(": 1 wild stop.") and picture.count("class='target'") == 10
  expect warned_of(picture) == "Robot R2" and not picture.contains("offset changes")
  expect words_of(picture).contains("|1|Robot R2|12.1 mm back, 0.1 mm left||8|0|")
}

test "a stop that's turned far away is wild too" with scenarios {
  docks = [good, good, Pose { left: 12_000 }, good]
  var stops = jittered(full_trial(List.filled(5, good), docks, 1), short_draw)
  stops[19].pose.turn = 40_000
  picture = run_trial(stops).picture
  expect picture.contains("Robot docking: 14 of 20 passed")
  expect picture.contains("taken away, 1 would have failed.")
  expect picture.contains(": 1 wild stop.") and picture.count("class='target'") == 10
  expect warned_of(picture) == "Dock D3" and not picture.lower_ascii().contains("wide scatter")
}

test "a robot that's far off at every stop is blamed" with scenarios {
  robots = [good, Pose { forward: -700_000 }, good, good, good]
  stops = jittered(full_trial(robots, four_good, 1), short_draw)
  picture = run_trial(stops).picture
  expect warned_of(picture) == "Robot R2" and not picture.contains("wild stop")
}

test "a robot and a dock that are far off at every stop are both blamed" with scenarios {
  robots = [good, Pose { forward: 60_000 }, good, good, good]
  docks = [good, good, Pose { forward: 50_000 }, good]
  stops = jittered(full_trial(robots, docks, 1), short_draw)
  picture = run_trial(stops).picture
  expect warned_of(picture) == "Robot R2, Dock D3" and not picture.contains("wild stop")
  expect picture.contains("taken away, 0 would have failed.")
}

test "nothing says which of a lone pair's two stops is the stray" with scenarios {
  stops = stops_at(1, 1, [0, -700])
  picture = run_trial(stops).picture
  expect picture.contains("Robot docking: 1 of 2 passed") and not picture.contains("wild stop")
  expect picture.count("class='target'") == 1 and warned_of(picture) == "R1 + D1"
}

test "a visitor's one aborted stop doesn't get two good robots blamed for their dock"
    with scenarios {
  stops = jittered(full_trial([long, long], [good], 5)) + [stop("R9", "D1", -700_000)]
  picture = run_trial(stops).picture
  expect picture.contains("Robot docking: 0 of 11 passed") and picture.contains(": 1 wild stop.")
  expect not picture.contains("at fault")
  expect card_of(picture, "Robot R9").contains(">Too few stops to judge<")
  expect words_of(card_of(picture, "Robot R9")).contains("|Offset|none|")
  expect card_of(picture, "3 robots + D1").contains(">0 of 11 passed<")
  expect words_of(picture)
    .contains("|1|3 robots + D1|11.2 mm back|shared: adjust one side only|10|0|")
}

test "a dock's one aborted stop doesn't get another dock blamed for their robot" with scenarios {
  stops = jittered(full_trial([long], [good], 5)) + [stop("R1", "D2", -700_000)]
  picture = run_trial(stops).picture
  expect picture.contains("Robot docking: 0 of 6 passed") and picture.contains(": 1 wild stop.")
  expect not picture.contains("at fault")
  expect card_of(picture, "Dock D1").contains(">Nothing to compare it with<")
  expect card_of(picture, "Dock D2").contains(">Too few stops to judge<")
  expect words_of(picture).contains(
    "|1|R1 + 2 docks|11.2 mm back, 0.3 mm left, 0.02° clockwise|shared: adjust one side only|5|0|How"
  )
}

test "one bad pairing doesn't hide a robot's fault, or make good docks uneven" with scenarios {
  var stops = jittered(full_trial([good, long, good, good, good], four_good, 2))
  for edit it in stops[38..] { it.pose.forward -= 700_000 }  // Those are both of R5's at D4.
  picture = run_trial(stops).picture
  expect picture.contains("Robot docking: 30 of 40 passed") and not picture.contains("wild stop")
  expect picture.contains("taken away, 2 would have failed.")
  expect picture.contains(": 2 stops of 1 pairing that’s far off.")
  expect warned_of(picture) == "Robot R2"
  expect words_of(picture)
    .contains("|1|Robot R2|12.3 mm back, 0.2 mm right, 0.03° counterclockwise||8|0|")
  expect card_of(picture, "Robot R5").contains(">Its offset changes from dock to dock<")
  expect card_of(picture, "Dock D4").contains(">Its offset changes from robot to robot<")
  expect picture.count("offset changes") == 2
  expect picture.contains(">Some robot and dock pairings are off<")
}

test "a robot that's far off keeps its step, and its one pass is wild" with scenarios {
  stops = stops_at(1, 1, [59, 61, 0])
    + stops_at(1, 2, [59, 60, 61])
    + [1, 2].flat_map(dock => stops_at(2, dock, [-1, 0, 1]))
  expect run_trial(stops, in_one_place).order == """
    7 of 12 passed
    Step 1: 5 in, 1 out, 11 would pass
      Robot R1: 60 mm back
    Line 4: R1 at D1, 60 mm back (wild) (passed before)
    """
}
