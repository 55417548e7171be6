// Measures what the steady offsets leave unexplained.
import vectors { Vec2, vec2 }
import ./pose { nearest_unit }
import ./two_way { Reading }

// Sums of squared deviations, which can be added and subtracted. `freedom` is their degrees of
// freedom, and `cross` is the sum of forward times left.
pub data Scatter { freedom: F64 = 0.0, squares: Reading = Reading.zero(), cross: F64 = 0.0 }

pub Scatter is vector

// `random` is how stops differ when one robot repeats one dock. `misfit` is how the means of those
// pairings differ from a robot's offset plus a dock's.
pub data Residue { random: Scatter = Scatter {}, misfit: Scatter = Scatter {} }

pub Residue is vector

// The most that one miss adds to the squares of a residue's random part, and of its total. For the
// total, the miss may be a stop or a whole pairing's mean.
pub data WorstMiss { random: Reading = Reading.zero(), total: Reading = Reading.zero() }

// A robot's scatter beside that of other robots at the same docks, or the same for a dock.
// `own` and `peers` are sums of squares, each over `count` degrees of freedom.
pub data Comparison {
  count: F64 = 0.0,
  own: Reading = Reading.zero(),
  peers: Reading = Reading.zero(),
  uncertainty: Reading = Reading.zero(),  // a quarter of the variance of their difference
}

pub Comparison is vector

// The major axis points along `direction`, whose x is forward and y is left.
pub data Ellipse { major: F64, minor: F64, direction: Vec2<F64> }

// This many standard deviations hold 95% of a normal scatter in two dimensions: sqrt(-2 ln 0.05).
const ellipse_deviations = 2.4477

// A fit's rounding can leave this much freedom where there's really none.
const freedom_rounding = 1e-3

// Freedom is often a fraction. It's rounded to look up Student's t, which needs at least one
// degree.
pub fn is_enough(freedom: F64) -> Bool { freedom > 0.5 }

// Two figures that should be equal can differ by a fit's rounding. One has to be this many times
// the other to count as more.
pub const beyond_rounding = 1.01

fn squared(deviation: Reading) -> Scatter {
  Scatter { squares: deviation * deviation, cross: deviation.x * deviation.y }
}

pub fn mean(values: [Reading]) -> Reading {
  var total = Reading.zero()
  for value in values { total += value }
  total / F64(values.size)
}

// Takes the readings of one robot at one dock, what the fit expects there, and its variance.
pub fn Residue.of_pairing(values: [Reading], fitted: Reading, fitted_variance: F64) -> Residue {
  (count, center) = (F64(values.size), mean(values))
  var random = Scatter { freedom: count - 1.0 }
  for value in values { random += squared(value - center) }
  misfit = Scatter { ..squared(center - fitted) * count, freedom: 1.0 - count * fitted_variance }
  Residue { random, misfit }
}

pub fn WorstMiss.of_pairing(values: [Reading], fitted: Reading, fitted_variance: F64) -> WorstMiss {
  (count, center) = (F64(values.size), mean(values))
  var worst = WorstMiss {
    total: added_by((center - fitted) * count.sqrt(), count * fitted_variance),
  }

  for value in values {
    worst = worst.max(WorstMiss {
      random: added_by(value - center, 1.0 / count),
      total: added_by(value - fitted, fitted_variance),
    })
  }

  worst
}

// A reading has pulled the fit `pull` of the way toward itself, and so adds more than it seems to.
fn added_by(deviation: Reading, pull: F64) -> Reading {
  Scatter { ..squared(deviation), freedom: 1.0 - pull }.variance() else Reading.zero()
}

pub fn WorstMiss.max(self, other: WorstMiss) -> WorstMiss {
  WorstMiss { random: @random.max(other.random), total: @total.max(other.total) }
}

pub fn Residue.total(self) -> Scatter { @random + @misfit }

// Repeats show the scatter best. Where there are few of them, the misfit has to stand in.
pub fn Residue.scatter(self) -> Scatter {
  if are_few(@random.freedom, @misfit) { @total() } else { @random }
}

// Returns that scatter's variance without its worst miss, or none if that's all there is to go on.
pub fn Residue.variance_without(self, worst: WorstMiss) -> Reading? {
  squares = if are_few(@random.freedom, @misfit) { worst.total } else { worst.random }
  (@scatter() - Scatter { freedom: 1.0, squares }).sound_variance()
}

// Whether this many repeats give less to go on than the misfit does.
pub fn are_few(repeats: F64, misfit: Scatter) -> Bool {
  repeats + freedom_rounding <= misfit.freedom
}

// Returns none if there's too little to go on.
pub fn Scatter.variance(self) -> Reading? {
  if @freedom < freedom_rounding { none } else { (@squares / @freedom).max(Reading.zero()) }
}

// The same, for what's left of a subtraction, in which a fraction of a reading is nothing to go on.
pub fn Scatter.sound_variance(self) -> Reading? {
  if is_enough(@freedom) { @variance() } else { none }
}

// The square of a deviation that's as rare as three standard deviations.
pub fn Scatter.rare_square(self) -> Reading {
  require is_enough(@freedom)

  @squares / @freedom * critical_value(@freedom).powi(2)
}

// Compares one pairing with all the other stops that its partner had.
pub fn Comparison.of(own: Scatter, others: Scatter) -> Comparison {
  (some(_), some(variance)) = (own.variance(), others.variance()) else return Comparison {}
  peers = (variance + 1.0) * own.freedom  // Nothing is measured more finely than one unit.
  Comparison {
    count: own.freedom,
    own: own.squares,
    peers,
    uncertainty: peers * peers * (0.5 / own.freedom + 0.5 / others.freedom),
  }
}

// Returns each axis's effective degrees of freedom, by Satterthwaite's rule. They're fewer than the
// stops suggest when one shaky partner makes up most of the sums. Returns none if there's too
// little to go on.
pub fn Comparison.freedom(self) -> Reading? {
  if @peers.x == 0.0 { return none }
  freedom = @peers * @peers / @uncertainty
  if is_enough(min(freedom.x, min(freedom.y, freedom.z))) { freedom } else { none }
}

pub fn Scatter.ellipse(self) -> Ellipse? {
  variance = try @variance()
  middle = (variance.x + variance.y) / 2.0
  skew = vec2((variance.x - variance.y) / 2.0, @cross / @freedom)
  angle = skew.y.atan2(skew.x) / 2.0
  Ellipse {
    major: ellipse_deviations * (middle + skew.length()).sqrt(),
    minor: ellipse_deviations * max(middle - skew.length(), 0.0).sqrt(),
    direction: vec2(angle.cos(), angle.sin()),
  }
}

pub fn root(variance: Reading) -> Reading { variance.map(it => it.sqrt()) }

pub fn critical_value(freedom: F64) -> F64 {
  require is_enough(freedom)

  student_t(nearest_unit(freedom))
}

// Student's t that's as rare as three standard deviations, for the low end of each range.
table student_t(freedom: Int) -> F64 {
  1       => 235.8
  2       => 19.21
  3       => 9.22
  4       => 6.62
  5       => 5.51
  6       => 4.90
  7       => 4.53
  8..=9   => 4.28
  10..=14 => 3.96
  15..=19 => 3.59
  20..=29 => 3.42
  30..=49 => 3.27
  50..=99 => 3.16
  else    => 3.08
}
