import random
import vectors { vec3 }

fn about_their_mean(values: [Reading]) -> Scatter {
  Residue.of_pairing(values, mean(values), 1.0 / F64(values.size)).scatter()
}

test "one stop says nothing about scatter" {
  expect about_their_mean([vec3(1.0, 2.0, 3.0)]).ellipse() is none
}

test "the variance is the sample's" {
  values = [vec3(1.0, 5.0, 0.0), vec3(3.0, 5.0, 3.0), vec3(5.0, 5.0, 6.0)]
  expect about_their_mean(values).variance() == vec3(4.0, 0.0, 9.0)
}

test "the ellipse lies along the scatter, and holds 95% of it" {
  degrees = each(0.0, 30.0, 90.0, -60.0)
  along = vec2(degrees.to_radians().cos(), degrees.to_radians().sin())
  var rng = random.new(1), points = List<Vec2<F64>>()
  for _ in 0..5000 {
    points.push(vec2(3.0 * rng.normal(), rng.normal()).rotate(along))
  }

  ellipse = about_their_mean(points.map(it => vec3(it.x, it.y, 0.0))).ellipse()
    else panic("there are plenty of points")
  inside = points.count(point => {
    (ellipse.direction.dot(point) / ellipse.major).hypot(
      ellipse.direction.cross(point) / ellipse.minor
    ) <= 1.0
  })

  expect ellipse.direction.cross(along).abs() < 0.02
  expect 4700 <= inside <= 4800
}

// A misfit's freedom comes from the fit, and is only a whole number to within rounding.
test "rounding doesn't decide whether the misfit stands in for the repeats" {
  random = Scatter { freedom: 1.0 }
  misfit = Scatter { freedom: 1.0 + each(-1e-12, 0.0, 1e-12), squares: vec3(900.0, 0.0, 0.0) }
  expect Residue { random, misfit }.scatter() == random
}
