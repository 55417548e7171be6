// Works out what the stops that were left out of the fit say of their robots and docks.
import ./left_out { LeftOut, without }
import ./suspects { Compared, Subject, is_fair }
import ./trial { Side, Stop }

pub type Astray =
  | seldom
  | in_pairing  // It has a pairing that's far off, which isn't a fault.

pub type Mishaps { in_pairing: Set<Subject> = Set() }

pub fn Mishaps.of(stops: [Stop], left_out: LeftOut) -> Mishaps {
  claim every subject: Subject {
    if result.astray(subject) is not :seldom {
      is_fair(subject, stops.filter(stop => not left_out.wild.has(stop)))
    }
  }

  if left_out.off.is_empty() { return Mishaps {} }

  // The two of a pairing that's off should always have been compared, but this way it's proved.
  compared = Compared.by(without(stops, left_out.wild))
  members =
    Side.all.flat_map(side => left_out.off.map(stop => Subject.alone(side, stop.name(side))))
  Mishaps { in_pairing: Set.of(members.filter(member => compared.can_judge(member))) }
}

pub fn Mishaps.astray(self, subject: Subject) -> Astray {
  if subject.involves_any(@in_pairing) { :in_pairing } else { :seldom }
}
