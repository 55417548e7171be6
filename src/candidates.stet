// Finds the corrections that could be a plan's steps, and who would take each.
import ./adjustments { Adjustment, moves }
import ./findings { Finding, Report }
import ./suspects { stops_of }
import ./trial { Side, Stop }

pub data Candidate { adjustment: Adjustment, stops: List<Stop> }

pub spec fn Candidate.has_its_stops(self, stops: [Stop]) -> Bool {
  @stops == stops.filter(stop => moves(@adjustment, stop))
}

pub spec fn is_correction_of(adjustment: Adjustment, finding: Finding) -> Bool {
  adjustment.subject == finding.subject and adjustment.offset == finding.correction.offset
}

// They're in the cards' order. `shared` is the side that's to take a group's correction.
pub fn all(stops: [Stop], report: Report, shared: Side?) -> List<Candidate> {
  proved require every finding in report.findings {
    finding.stops == stops_of(finding.subject, stops)
  }

  claim every candidate in result { candidate.has_its_stops(stops) }
  claim every candidate in result {
    any finding in report.findings {
      is_correction_of(candidate.adjustment, finding)
        and finding.offset is :costly | :steady | :differs
    }
  }

  var found = report.findings
    .filter(finding => finding.offset is :costly | :steady | :differs)
    .map(finding => Candidate {
      adjustment: Adjustment { subject: finding.subject, offset: finding.correction.offset },
      stops: finding.stops,
    })

  side = shared else return found
  paired = suspects.in_lone_pairs(report.left_out.evidence(stops), side)
  adjustments = found.map(candidate => given(candidate.adjustment, side, paired))
  for at, moved in stops_moved_by_given(adjustments, side, stops) {
    if adjustments[at].given_to is not none {
      found[at] = Candidate { adjustment: adjustments[at], stops: moved }
    }
  }

  found
}

// Neither of a lone pair is adjusted alone, so its group's correction isn't given to a side.
fn given(adjustment: Adjustment, side: Side, paired: Set<Text>) -> Adjustment {
  :together(_, _) = adjustment.subject else return adjustment
  proposed = Adjustment { ..adjustment, given_to: side }
  if proposed.names().any(name => paired.has(name)) { adjustment } else { proposed }
}

// A trial can have thousands of groups, so this finds all their stops in one pass.
fn stops_moved_by_given(adjustments: [Adjustment], side: Side, stops: [Stop]) -> List<List<Stop>> {
  positions = positions_by_taker(adjustments)
  var moved = List.filled(adjustments.size, List<Stop>())
  for stop in stops {
    if positions.get(stop.name(side)) is some(at) { moved[at].push(stop) }
  }

  moved
}

// That no dock is in two groups isn't proved, so it's checked.
fn positions_by_taker(adjustments: [Adjustment]) -> Map<Text, Size> {
  var found = Map<Text, Size>()
  for at, adjustment in adjustments {
    if adjustment.given_to is none { continue }
    for name in adjustment.names() {
      if found.has(name) { panic("a robot or a dock would take two shared corrections") }
      found[name] = at
    }
  }

  found
}
