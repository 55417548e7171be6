type Near = Int where -3 <= it <= 3

fn poses(points: [(Int, Int)]) -> List<Pose> {
  points.map(((forward, left)) => Pose { forward, left })
}

// Finds the least of a convex function by narrowing in on it.
fn least(f: fn(F64) -> F64) -> F64 {
  var low = -40_000.0, high = 40_000.0
  for _ in 0..36 {
    third = (high - low) / 3.0
    if f(low + third) < f(high - third) { high -= third } else { low += third }
  }

  f(low)
}

// The distance to the farthest point is convex, so this needs none of the code's geometry.
fn smallest_radius(points: [Pose]) -> F64 {
  least(x => least(y => {
    var farthest = 0.0
    for it in points {
      farthest = max(farthest, (F64(it.forward) - x).hypot(F64(it.left) - y))
    }

    farthest
  }))
}

fn expect_smallest(points: [Pose]) {
  // Rounding the center can add 0.71 micrometers, and rounding the radius up one more.
  excess = F64(enclosing(points).radius) - smallest_radius(points)
  expect -0.1 <= excess <= 1.71
}

test "simple shapes" {
  expect enclosing(poses([(7, 9)])) == Circle { forward: 7, left: 9, radius: 0 }
  expect enclosing(poses([(7, 9), (7, 9), (7, 9)])) == Circle { forward: 7, left: 9, radius: 0 }
  expect enclosing(poses([(0, 0), (3, 4), (6, 8)])) == Circle { forward: 3, left: 4, radius: 5 }
  expect enclosing(poses([(5, 0), (-3, 4), (-3, -4)])) == Circle { forward: 0, left: 0, radius: 5 }
  expect enclosing(poses([(-50, 0), (0, 1), (50, 0)])) == Circle { forward: 0, left: 0, radius: 50 }
}

test "no smaller circle would do" (first: (i16, i16), rest: List<(i16, i16)>) {
  expect_smallest(([first] + rest.first_items(12)).map(((forward, left)) => Pose { forward, left }))
}

test "repeats, lines and ties don't upset it" (first: (Near, Near), rest: List<(Near, Near)>) {
  grid = [first] + rest.first_items(12)
  expect_smallest(grid.map(((x, y)) => Pose { forward: x * 1000, left: y * 1000 }))
}

test "stops as far off as a file can put them" {
  far = 28_000_000_000_000
  expect enclosing(poses([(far, 0), (1, 2), (-far, 0)]))
    == Circle { forward: 0, left: 0, radius: far }
  expect enclosing(poses([(far + 5, 0), (far - 3, 4), (far - 3, -4)]))
    == Circle { forward: far, left: 0, radius: 5 }
}

test "a long drift outward is quick" {
  drift = List.filled_by(20_001, i => Pose { forward: 6 * i, left: 8 * i })
  expect enclosing(drift) == Circle { forward: 60_000, left: 80_000, radius: 100_000 }
}
