// Finds the corrections that could be a plan's steps, and who would take each.
import ./adjustments { Adjustment, moves }
import ./findings { Finding, Report }
import ./suspects { is_in_lone_pair, stops_of, were_only_together }
import ./trial { Side, Stop }

pub data Candidate { adjustment: Adjustment, stops: List<Stop> }

pub spec fn Candidate.has_its_stops(self, stops: [Stop]) -> Bool {
  @stops == stops.filter(stop => moves(@adjustment, stop))
}

pub spec fn is_correction_of(adjustment: Adjustment, finding: Finding) -> Bool {
  adjustment.subject == finding.subject and adjustment.offset == finding.correction.offset
}

// Whether it's given to the chosen side just if it's a group's, and that wouldn't single out one of
// a lone pair.
pub spec fn is_given_as_chosen(adjustment: Adjustment, shared: Side?, evidence: [Stop]) -> Bool {
  if shared is some(side) and adjustment.subject is :together(robots, docks) {
    members = if side is :robot { robots } else { docks }
    if any name in members { is_in_lone_pair(evidence, side, name) } {
      adjustment.given_to is none
    } else {
      adjustment.given_to == shared
    }
  } else {
    adjustment.given_to is none
  }
}

// Whether it's left as it was, or else moves no stop of a pair that was only tested together.
pub spec fn spares_lone_pairs(adjustment: Adjustment, evidence: [Stop]) -> Bool {
  adjustment.given_to is none or every stop in evidence {
    not (were_only_together(evidence, stop.robot, stop.dock) and moves(adjustment, stop))
  }
}

// They're in the cards' order. `shared` is the side that's to take a group's correction.
pub fn all(stops: [Stop], report: Report, shared: Side?) -> List<Candidate> {
  proved require every finding in report.findings {
    finding.stops == stops_of(finding.subject, stops)
  }

  claim every candidate in result { candidate.has_its_stops(stops) }
  claim every candidate in result {
    any finding in report.findings {
      is_correction_of(candidate.adjustment, finding)
        and finding.offset is :costly | :steady | :differs
    }
  }

  claim every candidate in result {
    is_given_as_chosen(candidate.adjustment, shared, report.evidence(stops))
      and spares_lone_pairs(candidate.adjustment, report.evidence(stops))
  }

  var found = List<Candidate>()
  for finding in report.findings {
    if finding.offset is :costly | :steady | :differs {
      found.push(Candidate.of(finding, proof_only(stops)))
    }
  }

  side = shared else return found
  with_side_chosen(found, side, stops, report.left_out.evidence(stops))
}

fn Candidate.of(finding: Finding, stops: ProofOnly<[Stop]>) -> Candidate {
  proved require finding.stops == stops_of(finding.subject, stops)

  claim result.has_its_stops(stops) and is_correction_of(result.adjustment, finding)
  claim result.adjustment.given_to is none

  Candidate {
    adjustment: Adjustment { subject: finding.subject, offset: finding.correction.offset },
    stops: finding.stops,
  }
}

fn with_side_chosen(
  original: [Candidate],
  side: Side,
  stops: [Stop],
  evidence: [Stop],
) -> List<Candidate> {
  proved require every it in original { it.has_its_stops(stops) and it.adjustment.given_to is none }

  claim result.size == original.size
  claim every at, it in result {
    it.has_its_stops(stops)
      and it.adjustment.subject == original[at].adjustment.subject
      and it.adjustment.offset == original[at].adjustment.offset
      and is_given_as_chosen(it.adjustment, side, evidence)
      and spares_lone_pairs(it.adjustment, evidence)
  }

  paired = suspects.in_lone_pairs(evidence, side)
  adjustments = original.map(candidate => given(candidate.adjustment, side, paired))
  moved = stops_moved_by_given(adjustments, side, stops)
  List.filled_by(original.size, at => Candidate {
    adjustment: adjustments[at],
    stops: if adjustments[at].given_to is none { original[at].stops } else { moved[at] },
  })
}

// Neither of a lone pair is adjusted alone, so its group's correction isn't given to a side.
fn given(adjustment: Adjustment, side: Side, paired: Set<Text>) -> Adjustment {
  :together(robots, docks) = adjustment.subject else return adjustment
  members = if side is :robot { robots } else { docks }
  if members.any(name => paired.has(name)) { return adjustment }
  Adjustment { ..adjustment, given_to: side }
}

// A trial can have thousands of groups, so this finds all their stops in one pass.
fn stops_moved_by_given(adjustments: [Adjustment], side: Side, stops: [Stop]) -> List<List<Stop>> {
  proved require every adjustment in adjustments {
    adjustment.given_to is none or adjustment.side() == side
  }

  claim result.size == adjustments.size
  claim every at, adjustment in adjustments {
    adjustment.given_to is none or result[at] == stops.filter(stop => moves(adjustment, stop))
  }

  positions = positions_by_taker(adjustments)
  var moved = List.filled(adjustments.size, List<Stop>())
  for row, stop in stops {
    invariant every at, own in moved {
      own == stops[..row].filter(it => positions.get(it.name(side)) == at)
    }

    if positions.get(stop.name(side)) is some(at) { moved[at].push(stop) }
  }

  prove every at, adjustment in adjustments {
    adjustment.given_to is none or every stop in stops {
      moves(adjustment, stop) == (positions.get(stop.name(side)) == at)
    }
  }

  moved
}

// That no dock is in two groups isn't proved, so it's checked.
fn positions_by_taker(adjustments: [Adjustment]) -> Map<Text, Size> {
  claim every name, at in result { at < adjustments.size and adjustments[at].names().has(name) }
  claim every at, adjustment in adjustments {
    adjustment.given_to is none or every name in adjustment.names() { result.get(name) == at }
  }

  var found = Map<Text, Size>()
  for at, adjustment in adjustments {
    if adjustment.given_to is none { continue }
    for name in adjustment.names() {
      if found.has(name) { panic("a robot or a dock would take two shared corrections") }
      found[name] = at
    }
  }

  found
}
