// Decides who can be held responsible for an offset, from who was tested with whom.
import ./groups { Group }
import ./trial { Side, Stop }

pub type Subject = alone(Side, Text) | together(robots: List<Text>, docks: List<Text>)

// A subject, with the stops that a correction to it would move.
pub data Suspect { subject: Subject, stops: List<Stop> }

pub fn Subject.of(group: Group) -> Subject { :together(group.robots, group.docks) }

// Whether the subject is one of these robots and docks, or is a group that has one.
pub fn Subject.involves_any(self, members: Set<Subject>) -> Bool {
  :together(robots, docks) = self else return members.has(self)
  robots.any(name => members.has(:alone(:robot, name)))
    or docks.any(name => members.has(:alone(:dock, name)))
}

// Drops the stops between a robot and a dock that are both suspected, which could be either's
// fault.
pub fn not_between(stops: [Stop], suspected: Set<Subject>) -> List<Stop> {
  stops.filter(stop => not Side.all.all(side => suspected.has(:alone(side, stop.name(side)))))
}

// Drops all the stops of these robots and docks.
pub fn not_of(stops: [Stop], members: Set<Subject>) -> List<Stop> {
  claim every stop in result { stops.has(stop) }

  stops.filter(stop => not Side.all.any(side => members.has(:alone(side, stop.name(side)))))
}

pub spec fn is_named(subject: Subject, side: Side, name: Text) -> Bool {
  match subject {
    :alone(its_side, its_name) => its_side == side and its_name == name
    :together(robots, docks) => if side is :robot { robots.has(name) } else { docks.has(name) }
  }
}

pub spec fn is_stop_of(subject: Subject, stop: Stop) -> Bool {
  is_named(subject, :robot, stop.robot) or subject == :alone(:dock, stop.dock)
}

// A group has its robots' stops. Only one that's left out of the fit, as wild or with a far
// pairing, can be at another group's dock.
pub spec fn stops_of(subject: Subject, stops: [Stop]) -> [Stop] {
  match subject {
    :alone(side, name) => stops.filter(stop => stop.name(side) == name)
    :together(robots, _) => stops.filter(stop => robots.has(stop.robot))
  }
}

// Whether another robot stopped at one of this robot's docks, or the same for a dock.
pub spec fn was_compared(stops: [Stop], side: Side, name: Str) -> Bool {
  any own in stops {
    own.name(side) == name and any other in stops {
      other.name(side) != name and other.name(side.other()) == own.name(side.other())
    }
  }
}

// Whether these stops are enough to hold the subject responsible.
pub spec fn is_fair(subject: Subject, stops: [Stop]) -> Bool {
  if subject is :alone(side, name) { was_compared(stops, side, name) } else { true }
}

pub spec fn were_only_together(stops: [Stop], robot: Str, dock: Str) -> Bool {
  every stop in stops { (stop.robot == robot) == (stop.dock == dock) }
}

pub spec fn is_in_lone_pair(stops: [Stop], side: Side, name: Str) -> Bool {
  any stop in stops {
    stop.name(side) == name and were_only_together(stops, stop.robot, stop.dock)
  }
}

// Returns the robots that have a peer, then those docks, and then each whole group.
pub fn all(stops: [Stop], linked: [Group]) -> List<Suspect> {
  proved require groups.share_no_robot(linked)

  claim every suspect in result { suspect.stops == stops_of(suspect.subject, stops) }
  claim every suspect in result {
    if suspect.subject is :alone(side, name) { was_compared(stops, side, name) }
  }

  claim every side: Side {
    every name: Text {
      if was_compared(stops, side, name) {
        any suspect in result { suspect.subject == :alone(side, name) }
      }
    }
  }

  claim every group in linked {
    any suspect in result { suspect.subject == Subject.of(group) }
  }

  claim every at, suspect in result {
    every earlier in 0..at { are_apart(suspect.subject, result[earlier].subject) }
  }

  robots = compared_members(stops, :robot)
  docks = compared_members(stops, :dock)
  whole = whole_groups(stops, linked)
  robots + docks + whole
}

// Whether two subjects, if both are groups, have no robot in common.
pub spec fn are_apart(one: Subject, other: Subject) -> Bool {
  if one is :together(robots, _) and other is :together(others, _) {
    every robot in robots { not others.has(robot) }
  } else {
    true
  }
}

fn whole_groups(stops: [Stop], linked: [Group]) -> List<Suspect> {
  proved require groups.share_no_robot(linked)

  claim result.size == linked.size
  claim every at, suspect in result { suspect.subject == Subject.of(linked[at]) }
  claim every suspect in result { suspect.stops == stops_of(suspect.subject, stops) }

  groups.with_stops(linked, stops)
    .map(group => Suspect { subject: Subject.of(group), stops: group.stops })
}

fn compared_members(stops: [Stop], side: Side) -> List<Suspect> {
  claim every suspect in result {
    suspect.subject is :alone(its_side, name)
      and its_side == side
      and was_compared(stops, side, name)
  }

  claim every suspect in result { suspect.stops == stops_of(suspect.subject, stops) }
  claim every name: Text {
    if was_compared(stops, side, name) {
      any suspect in result { suspect.subject == :alone(side, name) }
    }
  }

  comparable = compared(stops, side)
  own_stops = by_name(stops, side)
  groups.names(stops, side)
    .filter(name => comparable.has(name))
    .map(name => Suspect { subject: :alone(side, name), stops: own_stops[name] })
}

pub fn by_name(stops: [Stop], side: Side) -> Map<Text, List<Stop>> {
  claim every name, own in result { own == stops.filter(stop => stop.name(side) == name) }

  var found = Map<Text, List<Stop>>()
  for at, stop in stops {
    invariant every name: Text {
      (found.get(name) else []) == stops[..at].filter(it => it.name(side) == name)
    }

    found.get_or_insert(stop.name(side), []).push(stop)
  }

  found
}

// The robots and docks that some stops give a peer to be compared with.
pub data Compared { robots: Set<Text>, docks: Set<Text> }

pub fn Compared.by(stops: [Stop]) -> Compared {
  claim every subject: Subject { result.can_judge(subject) == is_fair(subject, stops) }

  Compared { robots: compared(stops, :robot), docks: compared(stops, :dock) }
}

pub fn Compared.can_judge(self, subject: Subject) -> Bool {
  match subject {
    :alone(:robot, name) => @robots.has(name)
    :alone(:dock, name) => @docks.has(name)
    :together(_, _) => true
  }
}

fn compared(stops: [Stop], side: Side) -> Set<Text> {
  claim every name in result { was_compared(stops, side, name) }
  claim every name: Text {
    if was_compared(stops, side, name) { result.has(name) }
  }

  var first_with_partner = Map<Text, Size>(), found = Set<Text>()
  for at, stop in stops {
    invariant every partner, first in first_with_partner {
      first < stops.size and stops[first].name(side.other()) == partner
    }

    invariant every name in found { was_compared(stops, side, name) }
    invariant every it in stops[..at] {
      first_with_partner.get(it.name(side.other())) is some(first)
        and (stops[first].name(side) == it.name(side)
          or (found.has(it.name(side)) and found.has(stops[first].name(side))))
    }

    earlier = stops[first_with_partner.get_or_insert(stop.name(side.other()), at)]
    if earlier.name(side) != stop.name(side) {
      found.add(earlier.name(side))
      found.add(stop.name(side))
    }
  }

  found
}

// Returns the robots, or the docks, of the pairs that were only tested together.
pub fn in_lone_pairs(stops: [Stop], side: Side) -> Set<Text> {
  claim every name: Text { result.has(name) == is_in_lone_pair(stops, side, name) }

  peers = Compared.by(stops)
  lone = stops.filter(stop => not peers.robots.has(stop.robot) and not peers.docks.has(stop.dock))
  Set.of(lone.map(stop => Text(stop.name(side))))
}

// A robot and a dock that only met each other have nothing to be compared with.
pub proof fn lone_pair_is_never_compared(stops: [Stop], robot: Str, dock: Str) {
  require were_only_together(stops, robot, dock)

  claim not was_compared(stops, :robot, robot) and not was_compared(stops, :dock, dock)
}
