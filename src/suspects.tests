import ./pose { Pose }

type Number = Int where 1 <= it <= 4

fn stops_in(pairs: [(Int, Int)]) -> List<Stop> {
  pairs.map(((robot, dock)) => Stop { robot: "R{robot}", dock: "D{dock}", pose: Pose {} })
}

fn listed(pairs: [(Int, Int)]) -> Text {
  stops = stops_in(pairs)
  lines = all(stops, groups.linked(stops)).map(suspect => match suspect.subject {
    :alone(_, name) => "{name}"
    :together(robots, docks) => (robots + docks).join("+")
  })

  lines.join(" ")
}

test "a robot and a dock that only met each other are one suspect" {
  expect listed([(1, 1), (1, 1)]) == "R1+D1"
  expect listed([(2, 2), (1, 1)]) == "R1+D1 R2+D2"
  expect listed([(1, 1), (1, 2), (2, 1), (3, 3)]) == "R1 R2 D1 D2 R1+R2+D1+D2 R3+D3"
}

test "the only robot or the only dock in a group isn't judged alone" {
  expect listed([(1, 1), (1, 2)]) == "D1 D2 R1+D1+D2"
  expect listed([(10, 1), (2, 1)]) == "R2 R10 R2+R10+D1"
}

test "a robot and a dock may have the same name" {
  stops = [
    Stop { robot: "1", dock: "2", pose: Pose {} },
    Stop { robot: "2", dock: "1", pose: Pose {} },
  ]
  expect groups.linked(stops).size == 2
}

test "each suspect has all of its own stops, and no others" (pairs: List<(Number, Number)>) {
  stops = stops_in(pairs.map(((robot, dock)) => (Int(robot), Int(dock))))
  var in_groups = 0
  for suspect in all(stops, groups.linked(stops)) {
    match suspect.subject {
      :alone(side, name) => expect suspect.stops == stops.filter(stop => stop.name(side) == name)
      :together(robots, docks) => {
        expect suspect.stops == stops.filter(stop => robots.has(stop.robot))
        expect suspect.stops == stops.filter(stop => docks.has(stop.dock))
        in_groups += suspect.stops.size
      }
    }
  }

  expect in_groups == stops.size
}

test "whatever has a peer in its group is judged alone" (pairs: List<(Number, Number)>) {
  stops = stops_in(pairs.map(((robot, dock)) => (Int(robot), Int(dock))))
  linked = groups.linked(stops)
  subjects = all(stops, linked).map(suspect => suspect.subject)
  for group in linked {
    for name in group.robots {
      expect subjects.has(:alone(:robot, name)) == (group.robots.size > 1)
    }

    for name in group.docks {
      expect subjects.has(:alone(:dock, name)) == (group.docks.size > 1)
    }
  }
}

// Returns the robots that this one is linked to, by adding stops until no more can be reached.
fn reached_from(robot: Text, stops: [Stop]) -> Set<Text> {
  var robots = Set.of([robot])
  for _ in stops {
    docks = stops.filter(stop => robots.has(stop.robot)).map(stop => stop.dock)
    robots = Set.of(stops.filter(stop => docks.has(stop.dock)).map(stop => stop.robot))
  }

  robots
}

test "a group has just the robots that are linked by stops" (pairs: List<(Number, Number)>) {
  stops = stops_in(pairs.map(((robot, dock)) => (Int(robot), Int(dock))))
  for group in groups.linked(stops) {
    expect Set.of(group.robots) == reached_from(group.robots[0], stops)
  }
}
