// Runs the command on trials in which many stops went astray.
import server/scenarios
import ../made_up { at_four_docks, full_trial, moved, stops_at }
import ../pose { Pose }
import ../svg_text { card_of, words_of, warned_of }
import ../trial { Stop }
import ./jitter { jittered, wobbled }
import ./runner { Output, in_one_place, listed, run_trial }

const good = Pose {}
const aborted = ["700 mm back (wild)"]

// Moves 4 of every 10 stops of the robot or the dock with this name, by this many millimeters.
fn missing_often(stops: [Stop], name: Str, mm: Int) -> List<Stop> {
  List.filled_by(stops.size, at => {
    is_miss = (stops[at].robot == name or stops[at].dock == name) and at % 10 is 1 | 3 | 6 | 8
    moved(stops[at], Pose { forward: if is_miss { mm * 1000 } else { 0 } })
  })
}

test "a robot that's 40 mm long in 4 stops of every 10 often goes astray" with scenarios {
  stops =
    missing_often(jittered(full_trial(List.filled(4, good), [good, good, good], 10)), "R2", 40)
  picture = run_trial(stops).picture
  expect picture.contains("Robot docking: 108 of 120 passed") and warned_of(picture) == "Robot R2"
  expect card_of(picture, "Robot R2").contains(">Robot at fault: often goes astray<")
  expect card_of(picture, "Robot R2").contains(">12 wild stops<")
  for dock in 1..=3 {
    expect card_of(picture, "Dock D{dock}").contains(">4 wild stops<")
  }

  expect not card_of(picture, "Robot R1").contains("wild")
}

test "a dock where 4 stops of every 10 are aborted often goes astray" with scenarios {
  stops =
    missing_often(jittered(full_trial([good, good, good], [good, good, good], 10)), "D2", -700)
  picture = run_trial(stops).picture
  expect picture.contains("Robot docking: 78 of 90 passed") and warned_of(picture) == "Dock D2"
  expect card_of(picture, "Dock D2").contains(">Dock at fault: often goes astray<")
  expect card_of(picture, "Dock D2").contains(">12 wild stops<")
  for robot in 1..=3 {
    expect card_of(picture, "Robot R{robot}").contains(">4 wild stops<")
  }
}

test "a lone pair's wild stops are counted, and neither is blamed" with scenarios {
  stops = missing_often(jittered(full_trial([good], [good], 10)), "R1", -700)
  picture = run_trial(stops).picture
  expect picture.count("class='target'") == 1 and not picture.contains("at fault")
  expect words_of(card_of(picture, "R1 + D1")).contains("|6 of 10 passed|")
  expect card_of(picture, "R1 + D1").contains(">4 wild stops<")
}

test "one pairing's aborted stops are listed, get nobody blamed and zoom out no plot"
    with scenarios {
  var stops = wobbled(full_trial(List.filled(5, good), [good, good, good], 10))
  for edit it in stops[46..50] { it.pose = Pose { forward: -700_000 } }
  Output { picture, order } = run_trial(stops)
  expect order == """
    146 of 150 passed
    Line 48: R2 at D2, 700 mm back (wild)
    Line 49: R2 at D2, 700 mm back (wild)
    Line 50: R2 at D2, 700 mm back (wild)
    Line 51: R2 at D2, 700 mm back (wild)
    """

  expect warned_of(picture) == "" and not picture.contains("zoomed out")
  for title in ["Robot R2", "Dock D2", "5 robots + 3 docks (with R1)"] {
    card = card_of(picture, title)
    expect card.contains(">4 wild stops<") and card.contains(">350.5 mm radius<")
    expect card.contains("class='pointer' d='{"M0 125L-4 115L4 115z".repeat(4)}'")
  }
}

test "a robot that aborts two stops of three, at a dock where they all abort, gets no step"
    with scenarios {
  stops = [1, 2].flat_map(robot => stops_at(robot, 1, [-700], 3) + stops_at(robot, 1, [0], 7))
    + stops_at(3, 1, [-700, -700, 0])
    + [1, 2].flat_map(robot => stops_at(robot, 2, [0], 10))
  output = run_trial(stops, in_one_place)
  expect output.lines()
    == ["35 of 43 passed", "Inspect Dock D1: often goes astray"]
      + listed(2, 3, "R1 at D1", aborted)
      + listed(12, 3, "R2 at D1", aborted)
      + listed(22, 2, "R3 at D1", aborted)

  picture = output.picture
  expect warned_of(picture) == "Dock D1" and picture.contains(": 8 wild stops.")
  expect card_of(picture, "Dock D1").contains(">Dock at fault: often goes astray<")
  expect not picture.contains("far off")
}

test "a robot that aborts 5 to 7 stops of 10 at each dock is only inspected" with scenarios {
  var stops = List<Stop>(), lines = List<Text>()
  for at, count in [6, 7, 6, 5] {
    stops += stops_at(1, at + 1, [-700], count) + stops_at(1, at + 1, [0], 10 - count)
    lines += listed(2 + 10 * at, count, "R1 at D{at + 1}", aborted)
  }

  stops += [2, 3].flat_map(robot => at_four_docks(robot, 5, [-1, 1]))
  output = run_trial(stops, in_one_place)
  expect output.lines() == ["96 of 120 passed", "Inspect Robot R1: often goes astray"] + lines

  picture = output.picture
  expect warned_of(picture) == "Robot R1" and picture.contains(": 24 wild stops.")
  expect card_of(picture, "Robot R1").contains(">Robot at fault: often goes astray<")
  expect not picture.contains("far off")
}
