// Works out what the stops that were left out of the fit say of their robots and docks.
import ./left_out { LeftOut, without }
import ./suspects { Compared, Subject, is_fair }
import ./trial { Side, Stop }

pub type Astray =
  | seldom
  | in_pairing  // It has a pairing that's far off, which isn't a fault.
  | often       // Its stops are wild far more often than its peers', which is.

pub type Mishaps { pub readonly often: Set<Subject>, in_pairing: Set<Subject> }

// `compared` is by the stops that are in the fit.
pub fn Mishaps.of(stops: [Stop], left_out: LeftOut, compared: Compared) -> Mishaps {
  claim every subject: Subject {
    if result.astray(subject) is :often { compared.can_judge(subject) }
  }

  claim every subject: Subject {
    if result.astray(subject) is :in_pairing {
      is_fair(subject, stops.filter(stop => not left_out.wild.has(stop)))
    }
  }

  Mishaps {
    often: Set.of(often_astray(stops, left_out).filter(member => compared.can_judge(member))),
    in_pairing: in_off_pairings(stops, left_out),
  }
}

pub fn Mishaps.astray(self, subject: Subject) -> Astray {
  if @often.has(subject) { return :often }
  if subject.involves_any(@in_pairing) { :in_pairing } else { :seldom }
}

// They should all have been compared by stops that aren't wild, but this way it's proved.
fn in_off_pairings(stops: [Stop], left_out: LeftOut) -> Set<Subject> {
  if left_out.off.is_empty() { return Set() }
  compared = Compared.by(without(stops, left_out.wild))
  members =
    Side.all.flat_map(side => left_out.off.map(stop => Subject.alone(side, stop.name(side))))
  Set.of(members.filter(member => compared.can_judge(member)))
}

// A visit and a pairing that's off have no say in anyone's blame, so neither is counted.
fn often_astray(stops: [Stop], left_out: LeftOut) -> List<Subject> {
  if left_out.wild.is_empty() { return [] }
  counted = stops.filter(stop => not left_out.visits.has(stop) and not left_out.off.has(stop))
  suspected = beyond_peers(counted, left_out.wild)
  if suspected.is_empty() { return [] }
  beyond_peers(suspects.not_between(counted, suspected), left_out.wild)
    .intersection(suspected)
    .intersection(astray_with_enough_partners(counted, left_out.wild))
    .keys()
}

// One pairing's wild stops may be that pairing's fault. So it takes two partners, for one that has
// several.
fn astray_with_enough_partners(stops: [Stop], wild: Set<Stop>) -> Set<Subject> {
  astray = stops.filter(stop => wild.has(stop))
  Set.of(Side.all.flat_map(side => {
    met = partners_by_name(stops, side)
    partners_by_name(astray, side).filter_map((name, partners) => {
      if partners.size >= 2 or met[name].size == 1 { Subject.alone(side, name) } else { none }
    })
  }))
}

fn partners_by_name(stops: [Stop], side: Side) -> Map<Text, Set<Text>> {
  var met = Map<Text, Set<Text>>()
  for stop in stops {
    met.get_or_insert(stop.name(side), Set()).add(stop.name(side.other()))
  }

  met
}

// How many of some stops are wild.
type WildRate { wild: Int = 0, all: Int = 0 }

fn WildRate.is_often(self) -> Bool { @wild >= 4 and 10 * @wild >= @all }

// This is false if the peers have no stops.
fn WildRate.is_far_beyond(self, peers: WildRate) -> Bool {
  @wild * peers.all > 5 * peers.wild * @all
}

// Returns those whose stops are often wild, and far more so than their peers' at the same partners.
fn beyond_peers(stops: [Stop], wild: Set<Stop>) -> Set<Subject> {
  (robots, docks) = (wild_rates(stops, wild, :robot), wild_rates(stops, wild, :dock))
  Set.of(
    side_beyond_peers(stops, :robot, robots, docks) + side_beyond_peers(stops, :dock, docks, robots)
  )
}

fn side_beyond_peers(
  stops: [Stop],
  side: Side,
  members: Map<Text, WildRate>,
  partners: Map<Text, WildRate>,
) -> List<Subject> {
  met = partners_by_name(stops.filter(stop => members[stop.name(side)].is_often()), side)
  met.filter_map((name, its_partners) => {
    (own, there) = (members[name], its_partners.map(partner => partners[partner]))
    peers = WildRate {
      wild: there.sum(it => it.wild) - own.wild,
      all: there.sum(it => it.all) - own.all,
    }

    if own.is_far_beyond(peers) { Subject.alone(side, name) } else { none }
  })
}

fn wild_rates(stops: [Stop], wild: Set<Stop>, side: Side) -> Map<Text, WildRate> {
  var found = Map<Text, WildRate>()
  for stop in stops {
    edit rate = found.get_or_insert(stop.name(side), WildRate {})
    rate.all += 1
    if wild.has(stop) { rate.wild += 1 }
  }

  found
}
