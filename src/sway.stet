// Works out how much of a robot's or a dock's offset rests on one pairing. Least squares bends to a
// busy pairing that's off, and leaves too little misfit to show that the others disagree.
import vectors { Axis }
import ./leftovers { Leftover, Member, Solved, about_as_bad }
import ./readings { sizes }
import ./scatter { Scatter, beyond_rounding, critical_value, is_enough }
import ./two_way { Reading }

// One pairing's say in the offset.
type Say {
  stop_count: Int,
  mean: Reading,  // less the offset that its group shares
  miss: Reading,  // from the fit to that mean
  misfit: Scatter,
  discord: Reading,
  pull: F64,       // its share of the offset
  worst: Reading,  // the greatest discord among its robot's and its dock's pairings
}

fn Say.of(one: Leftover, member: Member, solved: Solved) -> Say {
  Say {
    stop_count: one.stop_count,
    mean: one.mean - solved.shared,
    miss: one.mean - one.fitted,
    misfit: one.residue.misfit,
    discord: one.discord(),
    pull: if member.side is :robot { one.pull.row } else { one.pull.column },
    worst: solved.worst_discord_beside(one),
  }
}

// Returns how large the offset has to be on each axis, to be clear without any one odd pairing.
pub fn reach(member: Member, solved: Solved) -> Reading {
  says = solved.leftovers_of(member).map(one => Say.of(one, member, solved))
  offset = readings.from_pose(member.offset)
  readings.each_axis(axis => {
    if rests_on_only_link(says, offset, axis) { return F64.infinity() }
    direction = if offset.component(axis) < 0.0 { -1.0 } else { 1.0 }
    worst = says.map(say => say.discord.component(axis)).max() else panic("it has a pairing")

    // One with no more than an equal share is already allowed for in the offset's error.
    says
        .filter(
          say => say.pull * F64(says.size) > beyond_rounding
            and say.discord.component(axis) > about_as_bad * worst
        )
        .filter_map(say => say.reach(axis, direction, member.variance, solved.pooled()))
        .max()
      else 0.0
  })
}

// A link to a partner that nobody else used has no pull, but for rounding. An offset doesn't rest
// on a pairing that has under a hundredth of the say in it.
const least_pull = 0.01

// An only link is fitted exactly, by offsets that cancel in the pairings beyond it. So if it's the
// one pairing of several that's nearer to the offset than to none, the smaller offsets are
// believed.
fn rests_on_only_link(says: [Say], offset: Reading, axis: Axis) -> Bool {
  showing = says.filter(say => {
    sizes(say.mean - offset).component(axis) <= sizes(say.mean).component(axis)
  })

  says.size > 1 and showing is [only] and only.misfit.variance() is none and only.pull > least_pull
}

// Returns none unless the pairing is two errors from where the others put it. That may be the doing
// of a worse one at the same partner, which mustn't count as noise. `variance` is the offset's, and
// `pooled` is the whole group's scatter about the fit.
fn Say.reach(self, axis: Axis, direction: F64, variance: F64, pooled: Scatter) -> F64? {
  freedom = pooled.freedom - 1.0
  if not is_enough(freedom) { return none }
  noise = max((pooled.squares - @worst).component(axis), 0.0) / freedom
  if @discord.component(axis) <= 4.0 * noise { return none }

  // Without it the offset would be less by `shift`, and less sure.
  shift = direction * @pull * @miss.component(axis) / @misfit.freedom
  without = variance + @pull.powi(2) / (F64(@stop_count) * @misfit.freedom)
  shift + critical_value(freedom) * (noise * without).sqrt()
}
