// Finds the stops that would wreck a least-squares fit, such as an approach that was aborted a
// meter short. They're only kept from the fit, and are still drawn and counted.
import ./groups
import ./pose { Tolerance }
import ./readings
import ./strays { enough_to_tell }
import ./trial { Stop }

// Returns the other stops. Each robot and each dock keeps at least one, but they may not all stay
// linked.
pub fn without(stops: [Stop], tolerance: Tolerance) -> List<Stop> {
  found = Set.of(groups.linked(stops).flat_map(group => strays.find(group, tolerance)))
  var by_pair = Map<(Text, Text), List<Stop>>()
  for stop in stops {
    if not found.has(stop) {
      by_pair.get_or_insert((stop.robot, stop.dock), []).push(stop)
    }
  }

  var kept = List<Stop>()
  for _, repeats in by_pair { kept.append(typical(repeats, tolerance)) }
  kept
}

// A stop is wild if, on some axis, it's both three tolerances from the median of its repeats and
// ten times as far from it as they usually are.
fn typical(repeats: [Stop], tolerance: Tolerance) -> List<Stop> {
  if repeats.size < enough_to_tell { return copy repeats }

  values = readings.of(repeats.map(stop => stop.pose))
  center = readings.median(values)
  distances = values.map(value => (value - center).abs())
  limit = readings.wild_limit(distances, tolerance)

  var kept = List<Stop>()
  for at, stop in repeats {
    if not readings.exceeds(distances[at], limit) { kept.push(stop) }
  }

  if kept.is_empty() { copy repeats } else { kept }
}
