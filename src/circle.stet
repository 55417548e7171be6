// The smallest circle around a set of stops.
//
// A search in floats proposes the center. The radius is then measured in exact arithmetic, so no
// rounding in the search can leave a stop outside.
import random
import vectors { Vec2, vec2 }
import ./pose { Pose, nearest_unit }

// These are micrometers in the dock's frame.
pub data Circle { forward: Int, left: Int, radius: Int }

pub spec fn contains(circle: Circle, point: Pose) -> Bool {
  ahead = point.forward - circle.forward
  aside = point.left - circle.left
  circle.radius >= 0 and ahead * ahead + aside * aside <= circle.radius * circle.radius
}

pub fn enclosing(points: [Pose]) -> Circle {
  require not points.is_empty()

  claim every point in points { contains(result, point) }

  (forward, left) = best_center(points)
  var circle = Circle { forward, left, radius: 0 }
  for point in points {
    circle.radius = max(circle.radius, distance_rounded_up(circle, point))
  }

  circle
}

fn distance_rounded_up(circle: Circle, point: Pose) -> Int {
  claim contains(Circle { ..circle, radius: result }, point)

  (ahead, aside) = (point.forward - circle.forward, point.left - circle.left)
  squared = i128(ahead) * ahead + i128(aside) * aside
  var distance = max(0, nearest_unit(F64(ahead).hypot(F64(aside))))
  while i128(distance) * distance < squared { distance += 1 }
  distance
}

type Point = Vec2<F64>
type Disk { center: Point, radius: F64 }

// This is Welzl's algorithm, without recursion. A point that's outside the smallest disk around the
// earlier ones must be on the edge of the next. Shuffling makes the expected time linear, even for
// stops that drift outward.
fn best_center(poses: [Pose]) -> (Int, Int) {
  origin = poses[0]  // Measuring from here keeps the floats small.
  var points = poses.map(it => vec2(F64(it.forward - origin.forward), F64(it.left - origin.left)))
  var rng = random.new(1)
  rng.shuffle(edit points)

  var disk = Disk { center: points[0], radius: 0.0 }
  for at, point in points {
    if not disk.covers(point) { disk = smallest_with_one(points[..at], point) }
  }

  (origin.forward + nearest_unit(disk.center.x), origin.left + nearest_unit(disk.center.y))
}

fn smallest_with_one(points: [Point], on_edge: Point) -> Disk {
  var disk = Disk { center: on_edge, radius: 0.0 }
  for at, point in points {
    if not disk.covers(point) { disk = smallest_with_two(points[..at], on_edge, point) }
  }

  disk
}

fn smallest_with_two(points: [Point], a: Point, b: Point) -> Disk {
  var disk = Disk.between(a, b)
  for point in points {
    if not disk.covers(point) { disk = Disk.through(a, b, point) }
  }

  disk
}

// The slack stops rounding from pushing out a point that's on the edge.
fn Disk.covers(self, point: Point) -> Bool {
  (point - @center).length() <= @radius * (1.0 + 1e-12) + 1e-6
}

fn Disk.between(a: Point, b: Point) -> Disk {
  Disk { center: a.mix(b, 0.5), radius: (b - a).length() / 2.0 }
}

fn Disk.through(a: Point, b: Point, c: Point) -> Disk {
  (u, v) = (b - a, c - a)
  if u.cross(v) == 0.0 {
    // No circle goes through three points in a line. Here c is beyond one of the others.
    return Disk.between(if u.dot(v) > 0.0 { a } else { b }, c)
  }

  spoke = (v * u.length_squared() - u * v.length_squared()).perpendicular() / (2.0 * v.cross(u))
  Disk { center: a + spoke, radius: spoke.length() }
}
