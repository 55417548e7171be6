type SmallEffect = Int where -6 <= it <= 6

test "one bad robot or dock keeps its whole offset" {
  expect choose([0.0, 10.0], [0.0, 0.0]) == Baseline { robots: 0.0, docks: 0.0 }
  expect choose([3.0, 3.0, 3.0], [-3.0, 7.0]) == Baseline { robots: 3.0, docks: -3.0 }
}

test "an offset that everyone has is shared" {
  expect choose([4.0], [6.0]) == Baseline { robots: 4.0, docks: 6.0 }
  expect choose([10.0], [0.0, 0.0, 0.0]) == Baseline { robots: 10.0, docks: 0.0 }
  expect choose([10.0, 10.0, 10.0, 10.0, 0.0], [0.0, 0.0]) == Baseline { robots: 10.0, docks: 0.0 }
}

test "two bad robots of three don't make the good one look bad" {
  expect choose([0.0, 8.0, 12.0], [0.0, 0.0, 0.0]) == Baseline { robots: 0.0, docks: 0.0 }
}

test "two stories that are as simple as each other leave leeway" {
  expect choose([0.0, 10.0], [0.0, -10.0]) == Baseline { robots: 5.0, docks: -5.0, leeway: 5.0 }
}

fn total_offsets(robots: [F64], docks: [F64], baseline: Baseline) -> F64 {
  var total = (baseline.robots + baseline.docks).abs()
  for effect in robots { total += (effect - baseline.robots).abs() }
  for effect in docks { total += (effect - baseline.docks).abs() }
  total
}

test "no other baseline makes the offsets add up to less" (
  first: (SmallEffect, SmallEffect),
  more_robots: List<SmallEffect>,
  more_docks: List<SmallEffect>,
) {
  robots = [F64(first.0)] + more_robots.map(effect => F64(effect))
  docks = [F64(first.1)] + more_docks.map(effect => F64(effect))
  chosen = total_offsets(robots, docks, choose(robots, docks))
  for for_robots in -12..=12 {
    for for_docks in -12..=12 {
      other = Baseline { robots: F64(for_robots), docks: F64(for_docks) }
      expect chosen <= total_offsets(robots, docks, other)
    }
  }
}

test "headings that are all in one half of the circle are split just as distances are" (
  first: (SmallEffect, SmallEffect),
  more_robots: List<SmallEffect>,
  more_docks: List<SmallEffect>,
) {
  robots = ([first.0] + more_robots).map(effect => F64(effect * 12_000))
  docks = ([first.1] + more_docks).map(effect => F64(effect * 12_000))
  expect choose_around_circle(robots, docks) == choose(robots, docks)
}
