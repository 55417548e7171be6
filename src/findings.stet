// What a trial shows about each robot, each dock and each linked group.
import ./circle { Circle }
import ./corrections { Correction }
import ./fit { Estimate, Fit }
import ./groups
import ./pose { Tolerance }
import ./suspects { Subject, Suspect }
import ./tally { Tally }
import ./trial { Stop }
import ./verdict

pub data Finding {
  subject: Subject,
  stops: List<Stop>,
  tally: Tally,
  enclosing: Circle,
  estimate: Estimate,
  correction: Correction,
  offset: verdict.Offset,
}

pub data Report {
  tolerance: Tolerance,
  tally: Tally,
  findings: List<Finding>,
  ranking: List<Correction>,
}

pub fn Report.of(stops: [Stop], tolerance: Tolerance) -> Report {
  linked = groups.linked(stops)
  fit = Fit.of(linked)
  findings = suspects.all(stops, linked)
    .map(suspect => examine(suspect, fit.estimates[suspect.subject], tolerance))
  useful = findings.filter_map(finding => {
    if finding.correction.brought_in > 0 or finding.offset is :costly {
      finding.correction
    } else {
      none
    }
  })

  Report {
    tolerance,
    tally: Tally.of(stops, tolerance),
    findings,
    ranking: corrections.ranked(useful),
  }
}

fn examine(suspect: Suspect, estimate: Estimate, tolerance: Tolerance) -> Finding {
  // Rounding comes first, so that the counts are for the very correction that's printed.
  correction = Correction.of(suspect, tolerance.rounded(estimate.offset), tolerance)
  Finding {
    subject: suspect.subject,
    stops: suspect.stops,
    tally: Tally.of(suspect.stops, tolerance),
    enclosing: circle.enclosing(suspect.stops.map(stop => stop.pose)),
    estimate,
    correction,
    offset: verdict.Offset.of(estimate, correction, tolerance),
  }
}

pub fn Finding.is_at_fault(self) -> Bool { @offset is :costly }
