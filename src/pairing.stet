// A pairing is one robot at one dock. Its stops are repeats of each other.
import ./pose { Pose }
import ./trial { Side, Stop }

// The two are known by their names, or within a group, by their positions in it.
pub data Pairing<Id> { robot: Id, dock: Id }

pub fn Pairing.member(self, side: Side) -> read Id {
  if side is :robot { @robot } else { @dock }
}

pub fn pairing_of(stop: Stop) -> Pairing<Text> { Pairing { robot: stop.robot, dock: stop.dock } }

pub fn stop_in(pairing: Pairing<Text>, pose: Pose) -> Stop {
  Stop { robot: pairing.robot, dock: pairing.dock, pose }
}

// Gathers all but the `skipped` stops. Poll.by_pairing does this for a group's readings.
pub fn poses_by_pairing(stops: [Stop], skipped: Set<Stop>) -> Map<Pairing<Text>, List<Pose>> {
  var found = Map<Pairing<Text>, List<Pose>>()
  for stop in stops {
    if not skipped.has(stop) { found.get_or_insert(pairing_of(stop), []).push(stop.pose) }
  }

  found
}
