// Works out how much of a robot's or a dock's offset rests on one pairing. Least squares bends to a
// busy pairing that's off, and leaves too little misfit to show that the others disagree.
import vectors { Axis }
import ./readings { sizes }
import ./scatter { Scatter, critical_value }
import ./two_way { Reading }

// One pairing's say in the offset.
pub data Say {
  stop_count: Int,
  mean: Reading,  // less the offset that its group shares
  miss: Reading,  // from the fit to that mean
  misfit: Scatter,
  pull: F64,       // its share of the offset
  worst: Reading,  // the greatest discord among its robot's and its dock's pairings
}

// How much less the group's squares would add up to, if a pairing had an offset of its own.
pub fn discord(misfit: Scatter) -> Reading { misfit.variance() else Reading.zero() }

// Several pairings may fit about as badly, as two always do if they're a robot's or a dock's only
// ones. This is the least share of the worst discord that counts.
pub const about_as_bad = 0.75

// Returns how large the offset has to be on each axis, to be clear without any one odd pairing.
// `variance` is the offset's, and `pooled` is the whole group's scatter about the fit.
pub fn reach(says: [Say], offset: Reading, variance: F64, pooled: Scatter) -> Reading {
  readings.each_axis(axis => {
    if rests_on_only_link(says, offset, axis) { return F64.infinity() }
    direction = if offset.component(axis) < 0.0 { -1.0 } else { 1.0 }
    worst = says.map(say => say.discord(axis)).max() else panic("it has a pairing")

    // One with no more than an equal share is already allowed for in the offset's error.
    says
        .filter(
          say => say.pull * F64(says.size) > 1.01 and say.discord(axis) > about_as_bad * worst
        )
        .filter_map(say => say.reach(axis, direction, variance, pooled))
        .max()
      else 0.0
  })
}

// An only link is fitted exactly, by offsets that cancel in the pairings beyond it. So if it's the
// one pairing of several that's nearer to the offset than to none, the smaller offsets are
// believed.
fn rests_on_only_link(says: [Say], offset: Reading, axis: Axis) -> Bool {
  showing = says.filter(say => {
    sizes(say.mean - offset).component(axis) <= sizes(say.mean).component(axis)
  })

  says.size > 1 and showing is [only] and only.misfit.variance() is none and only.pull > 0.01
}

fn Say.discord(self, axis: Axis) -> F64 { discord(@misfit).component(axis) }

// Returns none unless the pairing is two errors from where the others put it. That may be the doing
// of a worse one at the same partner, which mustn't count as noise.
fn Say.reach(self, axis: Axis, direction: F64, variance: F64, pooled: Scatter) -> F64? {
  freedom = pooled.freedom - 1.0
  if freedom <= 0.5 { return none }
  noise = max((pooled.squares - @worst).component(axis), 0.0) / freedom
  if @discord(axis) <= 4.0 * noise { return none }

  // Without it the offset would be less by `shift`, and less sure.
  shift = direction * @pull * @miss.component(axis) / @misfit.freedom
  without = variance + @pull.powi(2) / (F64(@stop_count) * @misfit.freedom)
  shift + critical_value(freedom) * (noise * without).sqrt()
}
