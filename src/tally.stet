// Counts the stops that passed and failed.
import ./pose { Tolerance, is_inside }
import ./trial { Stop }

pub data Tally { passed: Int, failed: Int }

pub spec fn passes(stop: Stop, tolerance: Tolerance) -> Bool {
  is_inside(tolerance, stop.pose.forward, stop.pose.left, stop.pose.turn)
}

pub fn Tally.of(stops: [Stop], tolerance: Tolerance) -> Tally {
  claim result.passed == stops.count(stop => passes(stop, tolerance))
  claim result.passed + result.failed == stops.size

  passed = stops.count(stop => tolerance.allows(stop.pose))
  Tally { passed, failed: stops.size - passed }
}

pub fn Tally.total(self) -> Int { @passed + @failed }
