// Draws one target plot, around the origin. Forward is up the page, and left is left.
import markup
import vectors { vec2 }
import ./findings { Finding }
import ./fit { Estimate }
import ./pose { Pose, Tolerance, is_inside, units_per_degree }
import ./scatter { Ellipse }
import ./svg { Point }
import ./trial { Stop }
import ./wording

pub const radius = 120
const tick_length = 10.0

// A failure has its own shape as well as its own color. `shape` is a path from the stop's place.
pub table Mark | label: Str     | shape: Str {
  pass         | "Passed"       | "h0"
  turned       | "Heading out"  | "m0-3.2l3.2 3.2-3.2 3.2-3.2-3.2z"
  displaced    | "Position out" | "m-2.5-2.5l5 5m0-5l-5 5"
}

fn Mark.of(pose: Pose, tolerance: Tolerance) -> Mark {
  claim (result is :pass) == is_inside(tolerance, pose.forward, pose.left, pose.turn)

  if tolerance.allows(pose) { return :pass }
  if tolerance.allows_position(pose) { :turned } else { :displaced }
}

// `reach` is the distance in micrometers from the middle of a target to its edge.
pub data Scale { reach: F64 }

// Leaves room for all that's drawn, but for the stops that were left out of the fit.
pub fn Scale.to_fit(finding: Finding, tolerance: Tolerance) -> Scale {
  estimate = finding.estimate
  center = estimate.center()
  box = distance(tolerance.forward, tolerance.left)
  stops = finding.around_evidence.map(it => distance(it.forward, it.left) + F64(it.radius)) else 0.0
  ellipse = distance(center.forward, center.left) + (estimate.scatter.ellipse()?.major else 0.0)
  arrow = distance(estimate.shared.forward, estimate.shared.left)
  Scale { reach: 1.06 * max(max(box, stops), max(ellipse, arrow)) }
}

fn distance(forward: Int, left: Int) -> F64 { F64(forward).hypot(F64(left)) }

fn Scale.pixels(self, micrometers: F64) -> F64 { micrometers / @reach * F64(radius) }

fn Scale.place(self, forward: Int, left: Int) -> Point {
  vec2(-@pixels(F64(left)), -@pixels(F64(forward)))
}

fn Scale.reaches(self, pose: Pose) -> Bool { distance(pose.forward, pose.left) <= @reach }

// Returns the smallest round distance that gives at most three rings.
fn Scale.ring_spacing(self) -> Int {
  var power = 1
  loop {
    for digit in [1, 2, 5] {
      if F64(4 * digit * power) > @reach { return digit * power }
    }

    power *= 10
  }
}

// A degree is too little to see, so ticks lean this many times as far as the robot was turned.
pub fn tick_gain(tolerance: Tolerance) -> Int { max(1, 30 * units_per_degree / tolerance.turn) }

// The exaggeration stops at sideways, or a robot that's far out could look straight.
fn tick(turn: Int, tolerance: Tolerance) -> Point {
  degrees = F64(turn.abs()) / F64(units_per_degree)
  lean = max(degrees, min(degrees * F64(tick_gain(tolerance)), 90.0)) * F64(turn.sign())
  vec2(-lean.to_radians().sin(), -lean.to_radians().cos()) * tick_length
}

pub fn target(finding: Finding, tolerance: Tolerance, scale: Scale) -> List<Html> {
  enclosing = finding.enclosing
  corner = scale.place(tolerance.forward, tolerance.left)
  center = scale.place(enclosing.forward, enclosing.left)
  var parts: List<Html> = [
    svg.circle(vec2(0.0, 0.0), F64(radius), "target"),
    svg.rectangle(corner.x, corner.y, -2.0 * corner.x, -2.0 * corner.y, "tolerance"),
  ]
  parts.append(rings(scale))
  parts.push(cut_at_rim(center, scale.pixels(F64(enclosing.radius)), "enclosing"))
  for mark in Mark.all { parts.append(marks(finding.stops, mark, tolerance, scale)) }
  parts.push(pointers(finding.stops, scale))
  parts + fitted(finding.estimate, scale)
}

// Draws the part of a circle that's on the target. A clipped circle would look the same, but a
// viewer would work out all of its dashes, and a stop that's 100 m out makes millions.
fn cut_at_rim(center: Point, size: F64, class: Str) -> Html {
  (rim, apart) = (F64(radius), center.length())
  if apart + size <= rim { return svg.circle(center, size, class) }
  if (apart - size).abs() >= rim { return "" }

  // The two circles cross at the ends of a chord, which is this far toward the center.
  to_chord = ((apart - size) * (apart + size) + rim * rim) / (2.0 * apart)
  toward = center / apart
  half_chord = toward.perpendicular() * max(rim * rim - to_chord * to_chord, 0.0).sqrt()
  middle = toward * to_chord
  svg.arc(middle + half_chord, middle - half_chord, size, to_chord > apart, class)
}

// The arrow is the subject's own offset, and the ellipse is where it would stop with good partners.
fn fitted(estimate: Estimate, scale: Scale) -> List<Html> {
  center = estimate.center()
  tip = scale.place(center.forward, center.left)
  var parts = List<Html>()
  if estimate.scatter.ellipse() is some(shape) { parts.push(ellipse(tip, shape, scale)) }
  parts + arrow(scale.place(estimate.shared.forward, estimate.shared.left), tip)
}

fn ellipse(center: Point, shape: Ellipse, scale: Scale) -> Html {
  degrees = (-shape.direction.x).atan2(-shape.direction.y).to_degrees()
  svg.ellipse(center, scale.pixels(shape.major), scale.pixels(shape.minor), degrees, "scatter")
}

pub fn arrow(tail: Point, tip: Point) -> List<Html> {
  head = 7.0
  length = (tip - tail).length()
  if length < head { return [] }

  back = (tail - tip) / length * head
  (one, other) = (tip + back + back.perpendicular() / 2.0, tip + back - back.perpendicular() / 2.0)
  steps = "M{svg.pair(tail)}L{svg.pair(tip)}M{svg.pair(one)}L{svg.pair(tip)}L{svg.pair(other)}"
  [svg.path(steps, "halo"), svg.path(steps, "offset")]
}

fn rings(scale: Scale) -> List<Html> {
  spacing = scale.ring_spacing()
  var parts: List<Html> = [
    svg.path("M-{radius} 0H{radius}M0-{radius}V{radius}", "ring"),
    svg.text(radius + 4, radius, "tiny quiet end", "rings {wording.thousandths(spacing)} mm"),
  ]
  for ring in 1..=3 {
    pixels = scale.pixels(F64(ring * spacing))
    if pixels < F64(radius) { parts.push(svg.circle(vec2(0.0, 0.0), pixels, "ring")) }
  }

  parts
}

// All the stops of one kind share two paths, which keeps a large trial's file small.
fn marks(stops: [Stop], mark: Mark, tolerance: Tolerance, scale: Scale) -> List<Html> {
  var ticks = "", shapes = ""
  for stop in stops {
    if Mark.of(stop.pose, tolerance) != mark or not scale.reaches(stop.pose) { continue }
    start = "M{svg.pair(scale.place(stop.pose.forward, stop.pose.left))}"
    ticks.add("{start}l{svg.pair(tick(stop.pose.turn, tolerance))}")
    shapes.add("{start}{mark.shape}")
  }

  [svg.path(ticks, "tick {mark.name}"), svg.path(shapes, "stop {mark.name}")]
}

// Each stop that's beyond the rim is shown on it, in its own direction.
fn pointers(stops: [Stop], scale: Scale) -> Html {
  var shapes = ""
  for stop in stops {
    if scale.reaches(stop.pose) { continue }
    place = scale.place(stop.pose.forward, stop.pose.left)
    outward = place / place.length()
    shapes.add(pointer(outward * F64(radius), outward))
  }

  svg.path(shapes, "pointer")
}

// Returns the path of an arrowhead around a point, from its tip. `outward` is a pixel long.
pub fn pointer(at: Point, outward: Point) -> Text {
  (tip, base, side) = (at + outward * 5.0, at - outward * 5.0, outward.perpendicular() * 4.0)
  "M{svg.pair(tip)}L{svg.pair(base + side)}L{svg.pair(base - side)}z"
}
