// Splits a trial into groups of robots and docks that are linked by their stops. Nothing in one
// group can be compared with anything in another.
import graph
import ./trial { Side, Stop }

pub data Group { robots: List<Text>, docks: List<Text>, stops: List<Stop> }

pub fn Group.members(self, side: Side) -> [Text] {
  if side is :robot { @robots } else { @docks }
}

// Returns the groups in the order of their first robots' names.
pub fn linked(stops: [Stop]) -> List<Group> {
  robots = positions(names(stops, :robot))
  docks = positions(names(stops, :dock))
  var links = graph.UnionFind.new()
  for stop in stops {
    _ = links.union(robots[stop.robot], robots.size + docks[stop.dock])
  }

  roots = links.labels(robots.size)
  var by_root = Map<Int, List<Stop>>()
  for root in roots { by_root[root] = [] }
  for stop in stops { by_root[roots[robots[stop.robot]]].push(stop) }

  by_root.map((_, own) => Group {
    robots: names(own, :robot),
    docks: names(own, :dock),
    stops: own,
  })
}

// Returns the same groups with these stops in place of their own. Each goes to its robot's group.
pub fn with_stops(original: [Group], stops: [Stop]) -> List<Group> {
  var group_of_robot = Map<Text, Size>()
  for at, group in original {
    for robot in group.robots { group_of_robot[robot] = at }
  }

  var refilled = original.map(it => Group { robots: it.robots, docks: it.docks, stops: [] })
  for stop in stops { refilled[group_of_robot[stop.robot]].stops.push(stop) }
  refilled
}

// Returns each robot or each dock once, with R2 before R10.
pub fn names(stops: [Stop], side: Side) -> List<Text> {
  var seen = Set<Text>()
  for stop in stops { seen.add(stop.name(side)) }
  seen.keys().map(name => (with_padded_numbers(name), name)).sorted().map(((_, name)) => name)
}

pub fn positions(ordered: [Text]) -> Map<Text, Size> {
  var found = Map<Text, Size>()
  for at, name in ordered { found[name] = at }
  found
}

fn with_padded_numbers(name: Str) -> List<u8> {
  var key = List<u8>()
  for run in name.bytes.chunks_by(byte => byte.is_digit()) {
    if run[0].is_digit() { key.grow_by(max(20 - run.size, 0), '0') }
    key.extend(run)
  }

  key
}
