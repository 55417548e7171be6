// Measures how a subject's stops vary about one fit. standard.stet and spread.stet decide whose
// fault that is.
import ./leftovers { Leftover, Member, Solved, Totals, about_as_bad }
import ./pose { Tolerance }
import ./readings { exceeds, limits }
import ./scatter { Comparison, Residue, Scatter, WorstMiss }
import ./tally { Tally }
import ./two_way { Reading }

pub data Variation {
  residue: Residue = Residue {},
  pooled: Scatter = Scatter {},  // its whole group's total
  calmest: Reading? = none,  // its variance without the one stop or pairing that adds most to it
  by_repeats: Comparison = Comparison {},  // of its repeats and its peers'
  by_fit: Comparison = Comparison {},  // of how far its stops and its peers' lie from the fit
  widest_gap: Reading = Reading.zero(),  // from an odd pairing to where the others put it
}

// A group has no peers to be compared with.
pub fn Variation.of_group(solved: Solved) -> Variation {
  var worst = WorstMiss {}, widest_gap = Reading.zero()
  for one in solved.leftovers {
    worst = worst.max(one.worst_miss)
    widest_gap = widest_gap.max(gap(one, solved))
  }

  residue = solved.totals.residue
  Variation {
    residue,
    pooled: solved.pooled(),
    calmest: residue.variance_without(worst),
    widest_gap,
  }
}

pub fn Variation.of_member(member: Member, solved: Solved) -> Variation {
  own = solved.leftovers_of(member)
  var by_repeats = Comparison {}, by_fit = Comparison {}, widest_gap = Reading.zero()
  for one in own {
    partner = solved.totals_of(member.side.other(), one)
    by_repeats += Comparison.of(one.residue.random, partner.residue.random - one.residue.random)
    by_fit += Comparison.of(one.residue.total(), partner.scatter_without(one))
    widest_gap = widest_gap.max(gap(one, solved))
  }

  Variation {
    residue: member.totals.residue,
    pooled: solved.pooled(),
    calmest: calmest(own, member.totals),
    by_repeats,
    by_fit,
    widest_gap,
  }
}

fn calmest(own: [read Leftover], totals: Totals) -> Reading? {
  var least: Reading? = none
  for one in own {
    without_pairing = totals.scatter_without(one).sound_variance()
    for rest in [without_pairing, totals.residue.variance_without(one.worst_miss)] {
      if rest is some(variance) { least = variance.min(least else variance) }
    }
  }

  least
}

// Returns how far a pairing is from where the others put it, on the axes where it's odd. It has to
// be repeated, fit about the worst, and be well beyond the scatter of its robot's and dock's
// repeats.
fn gap(one: Leftover, solved: Solved) -> Reading {
  if one.stop_count == 1 { return Reading.zero() }
  (robot, dock) = (solved.totals_of(:robot, one), solved.totals_of(:dock, one))
  by_chance = robot.residue.random.rare_square().max(dock.residue.random.rare_square())
  limit = (by_chance * 2.0).max(solved.worst_discord_beside(one) * about_as_bad)
  discord = one.discord()
  readings.each_axis(axis => {
    if discord.component(axis) > limit.component(axis) {
      (one.mean - one.fitted).component(axis).abs() / one.residue.misfit.freedom
    } else {
      0.0
    }
  })
}

// Whether its own variance is over the limit and large enough to matter, on an axis where its other
// stops bear out its worst stop or pairing.
pub fn Variation.is_beyond(
  self,
  own: Reading,
  peers: Reading,
  limit: Reading,
  tolerance: Tolerance,
) -> Bool {
  calmest = @calmest else return false
  (noticeable, slight) = (limits(tolerance) / 4.0, limits(tolerance) / 10.0)
  (least, narrow) = (limit.max(noticeable * noticeable), peers.max(slight * slight))
  readings.any_axis(axis => {
    own.component(axis) > least.component(axis)
      and is_likelier(calmest.component(axis), own.component(axis), narrow.component(axis))
  })
}

// Whether stops with this variance are likelier to come of the wide scatter than of the narrow.
fn is_likelier(variance: F64, wide: F64, narrow: F64) -> Bool {
  variance / narrow - variance / wide > (wide / narrow).ln()
}

// Whether the offset changes with the partner. The fit bends to a busy pairing, and its many stops
// then thin out what misfit is left. So one odd pairing is enough.
pub fn Variation.is_uneven(self, tally: Tally, tolerance: Tolerance) -> Bool {
  if exceeds(@widest_gap, limits(tolerance) * 0.75) { return true }

  (random, misfit) = (@residue.random, @residue.misfit)
  (some(_), some(_)) = (random.variance(), misfit.variance()) else return false
  by_chance = random.rare_square() * misfit.freedom
  noticeable = limits(tolerance) / 4.0
  exceeds(misfit.squares, by_chance.max(noticeable * noticeable * F64(tally.total())))
}
