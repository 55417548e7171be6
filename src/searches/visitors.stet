// Finds the wild stops that are a robot's or a dock's only ones. The fit would take such a stop for
// an offset, and for a comparison that the others are judged by.
import ../pose { Pose, Tolerance }
import ../readings { exceeds }
import ../trial { Side, Stop }
import ../two_way { Reading }
import ./wildness { is_far_out, least_wild_limit }

// A robot's or a dock's stops from back to front, and how many of them haven't been found wild.
type Member { stops: List<read Stop> = [], kept: Int = 0 }

// The farthest goes first. That can leave its partner with a single stop, which is then judged as
// it would have been without that row.
pub fn find(stops: [Stop], tolerance: Tolerance) -> Set<Stop> {
  limit = least_wild_limit(tolerance)
  far = stops.filter(stop => is_far_out(stop.pose, tolerance))
  if far.is_empty() { return Set() }

  var robots = by_name(stops, :robot), docks = by_name(stops, :dock)
  var waiting = Heap<Stop>(), found = Set<Stop>()
  for stop in far {
    if is_wild(stop.pose, robots[stop.robot], docks[stop.dock], limit) {
      waiting.push(stop, (a, b) => is_farther(a, b, limit))
    }
  }

  while waiting.pop((a, b) => is_farther(a, b, limit)) is some(stop) {
    edit robot = robots[stop.robot]
    edit dock = docks[stop.dock]
    if not is_wild(stop.pose, robot, dock, limit) { continue }
    found.add(stop)
    robot.kept -= 1
    dock.kept -= 1
    edit partner = if robot.kept == 0 { dock } else { robot }
    if partner.kept == 1 {
      last = partner.stops.first_where(it => not found.has(it)) else panic("it has kept a stop")
      waiting.push(last, (a, b) => is_farther(a, b, limit))
    }
  }

  found
}

fn is_wild(pose: Pose, robot: Member, dock: Member, limit: Reading) -> Bool {
  if not exceeds(apart(pose, Pose {}), limit) { return false }
  (robot.kept == 1 and dock.kept > 1 and dock.has_no_other_near(pose, limit))
    or (dock.kept == 1 and robot.kept > 1 and robot.has_no_other_near(pose, limit))
}

fn Member.has_no_other_near(self, own: Pose, limit: Reading) -> Bool {
  var near = 0
  for other in @stops[
    @stops.partition_point(it => F64(own.forward - it.pose.forward) > limit.x)..
  ] {
    if near > 1 or F64(other.pose.forward - own.forward) > limit.x { break }
    if not exceeds(apart(own, other.pose), limit) { near += 1 }
  }

  near == 1
}

fn apart(one: Pose, other: Pose) -> Reading { readings.sizes(readings.from_pose(one.minus(other))) }

// The names settle a tie, so that the order of the file's rows doesn't.
fn is_farther(one: Stop, other: Stop, limit: Reading) -> Bool {
  (apart(one.pose, Pose {}).over(limit).length(), one.robot[..], one.dock[..])
    > (apart(other.pose, Pose {}).over(limit).length(), other.robot[..], other.dock[..])
}

fn by_name(stops: [Stop], side: Side) -> Map<Text, Member> {
  var members = Map<Text, Member>()
  for stop in stops {
    edit member = members.get_or_insert(stop.name(side), Member {})
    member.stops.push(stop)
    member.kept += 1
  }

  for _, edit member in members { member.stops.sort_by_int(stop => stop.pose.forward) }
  members
}
