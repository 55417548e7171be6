// Decides who can be held responsible for an offset, from who was tested with whom.
import ./groups { Group }
import ./trial { Side, Stop }

pub type Subject = alone(Side, Text) | together(robots: List<Text>, docks: List<Text>)

// A subject, with the stops that a correction to it would move.
pub data Suspect { subject: Subject, stops: List<Stop> }

pub fn Subject.of(group: Group) -> Subject { :together(group.robots, group.docks) }

// Whether another robot stopped at one of this robot's docks, or the same for a dock.
pub spec fn was_compared(stops: [Stop], side: Side, name: Str) -> Bool {
  any own in stops {
    own.name(side) == name and any other in stops {
      other.name(side) != name and other.name(side.other()) == own.name(side.other())
    }
  }
}

pub spec fn were_only_together(stops: [Stop], robot: Str, dock: Str) -> Bool {
  every stop in stops { (stop.robot == robot) == (stop.dock == dock) }
}

// Returns the robots that can be judged alone, then those docks, and then each whole group.
pub fn all(stops: [Stop], linked: [Group]) -> List<Suspect> {
  claim every suspect in result {
    if suspect.subject is :alone(side, name) { was_compared(stops, side, name) }
  }

  lone_suspects(stops, :robot)
    + lone_suspects(stops, :dock)
    + linked.map(group => Suspect { subject: Subject.of(group), stops: group.stops })
}

fn lone_suspects(stops: [Stop], side: Side) -> List<Suspect> {
  claim every suspect in result {
    suspect.subject is :alone(its_side, name)
      and its_side == side
      and was_compared(stops, side, name)
  }

  comparable = compared(stops, side)
  var own_stops = Map<Text, List<Stop>>()
  for stop in stops { own_stops.get_or_insert(stop.name(side), []).push(stop) }

  groups.names(stops, side)
    .filter(name => comparable.has(name))
    .map(name => Suspect { subject: :alone(side, name), stops: own_stops[name] })
}

fn compared(stops: [Stop], side: Side) -> Set<Text> {
  claim every name in result { was_compared(stops, side, name) }

  var first_with_partner = Map<Text, Size>(), found = Set<Text>()
  for at, stop in stops {
    invariant every partner, first in first_with_partner {
      first < stops.size and stops[first].name(side.other()) == partner
    }

    invariant every name in found { was_compared(stops, side, name) }

    earlier = stops[first_with_partner.get_or_insert(stop.name(side.other()), at)]
    if earlier.name(side) != stop.name(side) {
      found.add(earlier.name(side))
      found.add(stop.name(side))
    }
  }

  found
}

// A robot and a dock that only met each other have nothing to be compared with.
pub proof fn lone_pair_is_never_compared(stops: [Stop], robot: Str, dock: Str) {
  require were_only_together(stops, robot, dock)

  claim not was_compared(stops, :robot, robot) and not was_compared(stops, :dock, dock)
}
