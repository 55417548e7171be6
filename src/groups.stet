// Splits a trial into groups of robots and docks that are linked by their stops. Nothing in one
// group can be compared with anything in another.
import graph
import ./trial { Side, Stop }

pub data Group { robots: List<Text>, docks: List<Text>, stops: List<Stop> }

pub fn Group.members(self, side: Side) -> [Text] {
  if side is :robot { @robots } else { @docks }
}

pub spec fn appears(stops: [Stop], side: Side, name: Str) -> Bool {
  any stop in stops { stop.name(side) == name }
}

pub spec fn share_no_robot(all: [Group]) -> Bool {
  every at, group in all {
    every earlier in 0..at {
      every robot in group.robots { not all[earlier].robots.has(robot) }
    }
  }
}

// Returns the groups in the order of their first robots' names.
pub fn linked(stops: [Stop]) -> List<Group> {
  claim share_no_robot(result)
  claim every stop in stops {
    any group in result { group.robots.has(stop.robot) and group.docks.has(stop.dock) }
  }

  robots = positions(names(stops, :robot))
  docks = positions(names(stops, :dock))
  var links = graph.UnionFind.new()
  for stop in stops {
    _ = links.union(robots[stop.robot], robots.size + docks[stop.dock])
  }

  roots = links.labels(robots.size)
  gathered(stops, robots, roots)
}

// Makes a group for each root, given each robot's position and the root at each position.
fn gathered(stops: [Stop], robots: Map<Text, Size>, roots: [Size]) -> List<Group> {
  claim share_no_robot(result)
  claim every stop in stops {
    any group in result { group.robots.has(stop.robot) and group.docks.has(stop.dock) }
  }

  var by_root = Map<Int, List<Stop>>()
  for root in roots {
    invariant every _, own in by_root { own.is_empty() }

    by_root[root] = []
  }

  for at, stop in stops {
    invariant every root, own in by_root {
      every it in own {
        robots.get(it.robot) is some(place) and roots.get(place) == root
      }
    }

    invariant every it in stops[..at] {
      robots.get(it.robot) is some(place)
        and roots.get(place) is some(root)
        and by_root.get(root) is some(own)
        and own.has(it)
    }

    by_root[roots[robots[stop.robot]]].push(stop)
  }

  found = by_root.map((_, own) => Group.of(own))
  prove every at, group in found { group.stops == by_root.entry_list()[at].value }
  prove every at, group in found {
    every robot in group.robots {
      robots.get(robot) is some(place) and roots.get(place) == by_root.entry_list()[at].key
    }
  }

  prove every stop in stops {
    any group in found { group.stops.has(stop) }
  }

  found
}

pub fn Group.of(stops: [Stop]) -> Group {
  claim result.stops == stops
  claim every robot in result.robots {
    any stop in stops { stop.robot == robot }
  }

  claim every stop in stops {
    result.robots.has(stop.robot) and result.docks.has(stop.dock)
  }

  Group { robots: names(stops, :robot), docks: names(stops, :dock), stops }
}

// Returns the same groups with these stops in place of their own. Each goes to its robot's group.
pub fn with_stops(original: [Group], stops: [Stop]) -> List<Group> {
  proved require share_no_robot(original)

  claim result.size == original.size
  claim every at, group in result {
    group.robots == original[at].robots and group.docks == original[at].docks
  }

  claim every group in result {
    group.stops == stops.filter(stop => group.robots.has(stop.robot))
  }

  claim every stop in stops {
    any group in result { group.robots.has(stop.robot) }
  }

  group_of_robot = positions_by_robot(original)
  var refilled = original.map(it => Group { robots: it.robots, docks: it.docks, stops: [] })
  for at, stop in stops {
    invariant every place, group in refilled {
      group.stops == stops[..at].filter(it => original[place].robots.has(it.robot))
    }

    refilled[group_of_robot[stop.robot]].stops.push(stop)
  }

  refilled
}

fn positions_by_robot(all: [Group]) -> Map<Text, Size> {
  proved require share_no_robot(all)

  claim every robot, at in result { at < all.size and all[at].robots.has(robot) }
  claim every at, group in all {
    every robot in group.robots { result.get(robot) == at }
  }

  var found = Map<Text, Size>()
  for at, group in all {
    for next, robot in group.robots {
      invariant every place in 0..at {
        every it in all[place].robots { found.get(it) == place }
      }

      invariant every it in group.robots[..next] { found.get(it) == at }

      found[robot] = at
    }
  }

  found
}

// Returns each robot or each dock once, with R2 before R10.
pub fn names(stops: [Stop], side: Side) -> List<Text> {
  claim every name in result { appears(stops, side, name) }
  claim every stop in stops { result.has(stop.name(side)) }

  var seen = Set<Text>()
  for at, stop in stops {
    invariant every name in seen { appears(stops, side, name) }
    invariant every it in stops[..at] { seen.has(it.name(side)) }

    seen.add(stop.name(side))
  }

  in_natural_order(seen.keys())
}

fn in_natural_order(unordered: [Text]) -> List<Text> {
  claim is_permutation(result, unordered)

  unordered.sorted_by(name => (with_padded_numbers(name), name))
}

pub fn positions(ordered: [Text]) -> Map<Text, Size> {
  var found = Map<Text, Size>()
  for at, name in ordered { found[name] = at }
  found
}

fn with_padded_numbers(name: Str) -> List<u8> {
  var key = List<u8>()
  for run in name.bytes.chunks_by(byte => byte.is_digit()) {
    if run[0].is_digit() { key.grow_by(max(20 - run.size, 0), '0') }
    key.extend(run)
  }

  key
}
