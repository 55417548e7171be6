// Finds the wild stops that their own repeats give away.
import ../pairing { poses_by_pairing, stop_in }
import ../pose { Pose, Tolerance }
import ../readings
import ../trial { Stop }
import ./wildness { distances_among, enough_to_tell, wild_limit }

// The strays are already wild, and have no say. Each pairing keeps a stop.
pub fn find(stops: [Stop], strays: Set<Stop>, tolerance: Tolerance) -> Set<Stop> {
  var found = Set<Stop>()
  for pairing, repeats in poses_by_pairing(stops, strays) {
    for pose in among_repeats(repeats, tolerance) { found.add(stop_in(pairing, pose)) }
  }

  found
}

// A stop is wild if, on some axis, it's both three tolerances from the median of its repeats and
// ten times as far from it as they usually are.
fn among_repeats(repeats: [Pose], tolerance: Tolerance) -> List<Pose> {
  if repeats.size < enough_to_tell { return [] }

  distances = distances_among(repeats)
  limit = wild_limit(distances, tolerance)

  var found = List<Pose>()
  for at, pose in repeats {
    if readings.exceeds(distances[at], limit) { found.push(pose) }
  }

  if found.size == repeats.size { [] } else { found }
}
