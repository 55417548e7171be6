// Tests whose fault scatter is, and when an offset changes with the partner.
import ./findings { Report }
import ./judged { blamed, tolerance }
import ./made_up { Shake, full_trial, scattered, stop_of, with_shaky }
import ./pose { Pose }
import ./trial { Stop }
import ./wording

const noise = Pose { forward: 2000, left: 2000, turn: 200 }
const good = Pose {}

test "a robot that's only off at one dock is called uneven, and so is the dock" {
  var stops = scattered(full_trial(List.filled(4, good), List.filled(4, good), 8), noise, 1)
  for edit stop in stops {
    if stop.robot == "R2" and stop.dock == "D3" { stop.pose.forward += 15_000 }
  }

  findings = Report.of(stops, tolerance).findings
  expect not findings.any(finding => finding.offset.is_clear())
  expect findings
      .filter(it => it.spread != :ordinary)
      .map(it => (wording.subject(it.subject), it.spread))
    == [("Robot R2", :uneven), ("Dock D3", :uneven), ("4 robots + 4 docks (with R1)", :uneven)]
}

// Everyone is given the usual noise, but for this robot or dock, which is given much more.
fn blamed_with_scatter(stops: [Stop], shaky: Str, seed: Int) -> Text {
  own = Shake { deviations: Pose { forward: 9000 }, seed: seed + 1000 }
  blamed(with_shaky(stops, shaky, own, Shake { deviations: noise, seed }))
}

test "wide scatter is traced to the robot or the dock that has it" {
  stops = full_trial(List.filled(5, good), List.filled(5, good), 10)
  seed = each(0..10)
  expect blamed_with_scatter(stops, "R2", seed) == "Robot R2"
  expect blamed_with_scatter(stops, "D3", seed) == "Dock D3"
}

test "a dock isn't blamed for the shaky robot that used it most" {
  stops = full_trial(List.filled(3, good), List.filled(3, good), 40)
    .filter(stop => stop.dock != "D3" or stop.robot == "R2")
  expect blamed_with_scatter(stops, "R2", 1) == "Robot R2"
}

test "a lone pair's scatter is held against both together" {
  expect blamed_with_scatter(full_trial([good], [good], 40), "R1", 1) == "R1 + D1"
}

test "a shaky robot is still blamed when most of its stops are at a dock of its own" {
  (robots, docks) = (List.filled(3, good), List.filled(4, good))
  at_home = [1, 2, 3].flat_map(own => List.filled(400, stop_of(robots, docks, own, own + 1)))
  expect blamed_with_scatter(full_trial(robots, [good], 20) + at_home, "R1", 1) == "Robot R1"
}

// Five robots stop this often at each of 20 docks. R1 is 15 mm to one side or the other at a few.
fn missing_at(docks: Int, repeats: Int) -> List<Stop> {
  var stops = full_trial(List.filled(5, good), List.filled(20, good), repeats)
  for at, edit stop in stops[..docks * repeats] {
    stop.pose.left = if at / repeats % 2 == 0 { 15_000 } else { -15_000 }
  }

  scattered(stops, Pose { forward: 300, left: 300, turn: 30 }, 1)
}

test "without repeats, it takes misses at three partners to be at fault for scatter" {
  expect blamed(missing_at(2, 1)) == ""
  expect blamed(missing_at(3, 1)) == "Robot R1"
  expect blamed(missing_at(2, 1) + [Stop { robot: "R1", dock: "D3", pose: Pose { left: 700_000 } }])
    == ""
}

test "misses that its repeats agree on are an offset that changes, and not scatter" {
  twice_at = each(8, 20)
  stops = missing_at(10, 2).chunks(2).list()
  kept = List.filled_by(stops.size, at => copy stops[at][..if at % 20 < twice_at { 2 } else { 1 }])
  expect Report.of(kept.flat_map(it => it), tolerance).findings[0].spread == :uneven
}
