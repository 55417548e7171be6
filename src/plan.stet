// Works out what a technician should do about a trial, and which stops would still fail.
import ./findings { Report }
import ./pose { Pose, Tolerance }
import ./trial { Stop }

// A stop that would fail, by its position among the trial's, and where it would be.
pub data Miss { row: Size, pose: Pose }

pub data Plan { misses: List<Miss> }

// `report` is of these stops.
pub fn Plan.of(stops: [Stop], report: Report) -> Plan {
  Plan { misses: misses(stops, report.tolerance) }
}

fn misses(stops: [Stop], tolerance: Tolerance) -> List<Miss> {
  var found = List<Miss>()
  for row, stop in stops {
    if not tolerance.allows(stop.pose) { found.push(Miss { row, pose: stop.pose }) }
  }

  found
}
