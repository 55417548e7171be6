// Tells a steady offset from chance, and decides whether it's a fault.
import vectors { vec3 }
import ./corrections { Correction }
import ./fit { Estimate }
import ./pose { Pose, Tolerance, nearest_unit }
import ./two_way { Reading }

pub type Offset =
  | unknown  // There are too few stops to measure the scatter.
  | unclear  // Scatter could have caused it, or it could as well belong to the partners.
  | slight   // It's real, but at most a tenth of the tolerance.
  | steady   // It's real, but correcting it wouldn't have gained a pass.
  | costly

pub fn Offset.is_clear(self) -> Bool { self is :slight | :steady | :costly }

pub fn Offset.of(estimate: Estimate, correction: Correction, tolerance: Tolerance) -> Offset {
  margin = margin_of_error(estimate) else return :unknown
  size = sizes(estimate.offset)
  if not exceeds(size, margin) { return :unclear }
  if not exceeds(size, margin.max(limits(tolerance) / 10.0)) { return :slight }

  // When a robot and a dock are both out, neither correction gains anything alone.
  is_out_by_itself = exceeds(size, margin.max(limits(tolerance)))
  if is_out_by_itself or correction.brought_in > correction.pushed_out { :costly } else { :steady }
}

// Takes the worst view of the noise: the whole group's, the subject's own, or how much its offset
// changes from one partner to the next.
fn margin_of_error(estimate: Estimate) -> Reading? {
  pooled = estimate.group_residue.total()
  var noise = try pooled.variance()
  for own in [estimate.residue.total(), estimate.residue.misfit] {
    if own.variance() is some(variance) { noise = noise.max(variance) }
  }

  standard_error = (noise * estimate.variance).map(it => it.sqrt())
  standard_error * critical_value(pooled.freedom) + estimate.leeway + 1.0  // The 1 is for rounding.
}

fn critical_value(freedom: F64) -> F64 {
  require freedom > 0.5

  student_t(nearest_unit(freedom))
}

// Student's t that's as rare as three standard deviations, for the low end of each range.
table student_t(freedom: Int) -> F64 {
  1       => 235.8
  2       => 19.21
  3       => 9.22
  4       => 6.62
  5       => 5.51
  6       => 4.90
  7       => 4.53
  8..=9   => 4.28
  10..=14 => 3.96
  15..=19 => 3.59
  20..=29 => 3.42
  30..=49 => 3.27
  50..=99 => 3.16
  else    => 3.08
}

fn exceeds(value: Reading, limit: Reading) -> Bool {
  value.x > limit.x or value.y > limit.y or value.z > limit.z
}

fn sizes(pose: Pose) -> Reading {
  vec3(F64(pose.forward), F64(pose.left), F64(pose.turn)).abs()
}

fn limits(tolerance: Tolerance) -> Reading {
  vec3(F64(tolerance.forward), F64(tolerance.left), F64(tolerance.turn))
}
