// What a trial shows about each robot, each dock and each linked group.
import ./circle { Circle }
import ./corrections { Correction }
import ./fit { Estimate, Fit }
import ./groups
import ./pose { Tolerance }
import ./suspects { Subject, Suspect }
import ./tally { Tally }
import ./trial { Stop }
import ./verdict
import ./wild

pub data Finding {
  subject: Subject,
  stops: List<Stop>,
  tally: Tally,
  enclosing: Circle,
  estimate: Estimate,
  correction: Correction,
  offset: verdict.Offset,
  spread: verdict.Spread,
}

pub data Report {
  tolerance: Tolerance,
  tally: Tally,
  findings: List<Finding>,
  ranking: List<Correction>,
  failed_without_offsets: Int,  // how many stops would fail if every offset were taken away
  wild_count: Int,              // how many stops were kept from the fit
}

pub fn Report.of(stops: [Stop], tolerance: Tolerance) -> Report {
  typical = wild.without(stops, tolerance)
  fit = Fit.of(groups.linked(typical))
  var findings = suspects.all(stops, groups.linked(stops))
    .map(suspect => examine(suspect, fit.estimates[suspect.subject], tolerance))
  excuse_groups(edit findings)
  useful = findings.filter_map(finding => {
    if finding.correction.brought_in > 0 or finding.offset is :costly {
      finding.correction
    } else {
      none
    }
  })

  Report {
    tolerance,
    tally: Tally.of(stops, tolerance),
    findings,
    ranking: corrections.ranked(useful),
    failed_without_offsets: stops.count(
      stop => not tolerance.allows(stop.pose.minus(fit.expected(stop)))
    ),
    wild_count: stops.size - typical.size,
  }
}

fn examine(suspect: Suspect, estimate: Estimate, tolerance: Tolerance) -> Finding {
  // Rounding comes first, so that the counts are for the very correction that's printed.
  correction = Correction.of(suspect, tolerance.rounded(estimate.offset), tolerance)
  tally = Tally.of(suspect.stops, tolerance)
  Finding {
    subject: suspect.subject,
    stops: suspect.stops,
    tally,
    enclosing: circle.enclosing(suspect.stops.map(stop => stop.pose)),
    estimate,
    correction,
    offset: verdict.Offset.of(estimate, correction, tolerance),
    spread: verdict.Spread.of(suspect.subject, estimate, tally, tolerance),
  }
}

// A group isn't blamed for scatter that has been traced to one of its members.
fn excuse_groups(edit findings: [Finding]) {
  wide = Set.of(findings.filter_map(it => if it.spread is :wide { it.subject } else { none }))
  for edit finding in findings {
    is_traced = finding.subject is :together(robots, docks)
      and (robots.any(name => wide.has(:alone(:robot, name)))
        or docks.any(name => wide.has(:alone(:dock, name))))
    if is_traced and finding.spread is :wide { finding.spread = :ordinary }
  }
}

pub fn Finding.is_at_fault(self) -> Bool { @offset is :costly or @spread is :wide }
