// What a trial shows about each robot, each dock and each linked group.
import ./circle { Circle }
import ./groups
import ./pose { Tolerance }
import ./suspects { Subject, Suspect }
import ./tally { Tally }
import ./trial { Stop }

pub data Finding { subject: Subject, stops: List<Stop>, tally: Tally, enclosing: Circle }

pub data Report { tolerance: Tolerance, tally: Tally, findings: List<Finding> }

pub fn Report.of(stops: [Stop], tolerance: Tolerance) -> Report {
  findings = suspects.all(stops, groups.linked(stops)).map(suspect => examine(suspect, tolerance))
  Report { tolerance, tally: Tally.of(stops, tolerance), findings }
}

fn examine(suspect: Suspect, tolerance: Tolerance) -> Finding {
  Finding {
    subject: suspect.subject,
    stops: suspect.stops,
    tally: Tally.of(suspect.stops, tolerance),
    enclosing: circle.enclosing(suspect.stops.map(stop => stop.pose)),
  }
}
