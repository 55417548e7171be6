// What a trial shows about each robot, each dock and each linked group.
import ./circle { Circle }
import ./corrections { Correction }
import ./fit { Estimate, Fit }
import ./groups
import ./pose { Tolerance }
import ./suspects { Subject, Suspect }
import ./tally { Tally }
import ./trial { Stop }

pub data Finding {
  subject: Subject,
  stops: List<Stop>,
  tally: Tally,
  enclosing: Circle,
  estimate: Estimate,
  correction: Correction,
}

pub data Report {
  tolerance: Tolerance,
  tally: Tally,
  findings: List<Finding>,
  ranking: List<Correction>,
}

pub fn Report.of(stops: [Stop], tolerance: Tolerance) -> Report {
  linked = groups.linked(stops)
  fit = Fit.of(linked)
  findings = suspects.all(stops, linked)
    .map(suspect => examine(suspect, fit.estimates[suspect.subject], tolerance))
  useful = findings.map(finding => finding.correction).filter(it => it.brought_in > 0)
  Report {
    tolerance,
    tally: Tally.of(stops, tolerance),
    findings,
    ranking: corrections.ranked(useful),
  }
}

fn examine(suspect: Suspect, estimate: Estimate, tolerance: Tolerance) -> Finding {
  Finding {
    subject: suspect.subject,
    stops: suspect.stops,
    tally: Tally.of(suspect.stops, tolerance),
    enclosing: circle.enclosing(suspect.stops.map(stop => stop.pose)),
    estimate,
    // Rounding comes first, so that the counts are for the very correction that's printed.
    correction: Correction.of(suspect, tolerance.rounded(estimate.offset), tolerance),
  }
}
