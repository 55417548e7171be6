// Finds the stops that would wreck a least-squares fit, such as an approach that was aborted a
// meter short. They're only kept from the fit, and are still drawn and counted.
import ./groups
import ./pairing { poses_by_pairing, stop_in }
import ./pose { Pose, Tolerance }
import ./readings
import ./strays { enough_to_tell }
import ./trial { Stop }
import ./two_way { Reading }

// Each robot and each dock keeps at least one other stop, but they may not all stay linked.
pub fn find(stops: [Stop], tolerance: Tolerance) -> Set<Stop> {
  with_repeats(stops, in_groups(stops, tolerance), tolerance)
}

// Returns those that the rest of their groups give away.
pub fn in_groups(stops: [Stop], tolerance: Tolerance) -> Set<Stop> {
  Set.of(groups.linked(stops).flat_map(group => strays.find(group, tolerance)))
}

// Adds those that their own repeats give away.
pub fn with_repeats(stops: [Stop], take found: Set<Stop>, tolerance: Tolerance) -> Set<Stop> {
  for pairing, repeats in poses_by_pairing(stops, found) {
    for pose in among_repeats(repeats, tolerance) { found.add(stop_in(pairing, pose)) }
  }

  found
}

// A stop is wild if, on some axis, it's both three tolerances from the median of its repeats and
// ten times as far from it as they usually are.
fn among_repeats(repeats: [Pose], tolerance: Tolerance) -> List<Pose> {
  if repeats.size < enough_to_tell { return [] }

  distances = distances_among(repeats)
  limit = readings.wild_limit(distances, tolerance)

  var found = List<Pose>()
  for at, pose in repeats {
    if readings.exceeds(distances[at], limit) { found.push(pose) }
  }

  if found.size == repeats.size { [] } else { found }
}

// Returns how far each is from their median.
pub fn distances_among(repeats: [Pose]) -> List<Reading> {
  values = readings.of(repeats)
  center = readings.median(values)
  values.map(value => (value - center).abs())
}
