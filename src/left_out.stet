// Decides which stops the fit and the verdicts are made without.
import ./groups
import ./pairing { pairing_of }
import ./pairings
import ./pose { Tolerance }
import ./readings { is_far_out }
import ./splits
import ./trial { Stop }
import ./visitors
import ./wild

pub data LeftOut {
  wild: Set<Stop>,
  visits: Set<Stop>,  // the wild stops that are a robot's or a dock's only ones
  off: Set<Stop>,     // the stops of the pairings that are far off, which aren't wild
}

// Visits, splits and pairings are left out first, in that order, so that they have no say in which
// other stops are wild.
pub fn LeftOut.of(stops: [Stop], tolerance: Tolerance) -> LeftOut {
  visits = visitors.find(stops, tolerance)
  settled = splits.find(stops, visits, tolerance).union(visits)
  regular = without(stops, settled)
  suspected = wild.in_groups(regular, tolerance)
  believed = without(regular, plainly_astray(suspected, regular, tolerance))
  far_off = Set.of(groups.linked(believed).flat_map(group => pairings.far_off(group, tolerance)))
  if far_off.is_empty() {
    return LeftOut {
      wild: wild.with_repeats(regular, suspected, tolerance).union(settled),
      visits,
      off: Set(),
    }
  }

  off = Set.of(regular.filter(stop => far_off.has(pairing_of(stop))))
  LeftOut { wild: wild.find(without(regular, off), tolerance).union(settled), visits, off }
}

// A stop that's near its dock's pose, or the trial's usual stop, may only be suspected because a
// bad pairing's repeats outvoted it.
fn plainly_astray(suspected: Set<Stop>, stops: [Stop], tolerance: Tolerance) -> Set<Stop> {
  if suspected.is_empty() { return Set() }
  usual = readings.to_pose(readings.median(readings.of(stops.map(stop => stop.pose))))
  suspected.filter(
    stop => is_far_out(stop.pose, tolerance) and is_far_out(stop.pose.minus(usual), tolerance)
  )
}

pub fn LeftOut.has(self, stop: Stop) -> Bool { @wild.has(stop) or @off.has(stop) }

// Returns those of these stops that have a say in offsets and blame.
pub fn LeftOut.evidence(self, stops: [Stop]) -> List<Stop> {
  claim result == stops.filter(stop => not @has(stop))

  stops.filter(stop => not @has(stop))
}

pub fn without(stops: [Stop], dropped: Set<Stop>) -> List<Stop> {
  claim result == stops.filter(stop => not dropped.has(stop))

  stops.filter(stop => not dropped.has(stop))
}
