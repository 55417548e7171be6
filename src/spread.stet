// Decides whose fault it is that stops still scatter once the offsets are taken away.
import ./fit { Fitted }
import ./pose { Tolerance }
import ./readings { exceeds, limits }
import ./scatter { root }
import ./steadied { Steadied }
import ./suspects { Subject }
import ./tally { Tally }

// It's only held against a subject that had a failure.
pub type Spread =
  | ordinary
  | wide    // For a group, it overflows the tolerance. For a member, it's well beyond its peers'.
  | uneven  // The offset depends on the partner, so no one correction fits.

// A group's scatter goes by all its stops, but it isn't blamed for a member's too.
pub fn Spread.of(subject: Subject, fit: Steadied, tally: Tally, tolerance: Tolerance) -> Spread {
  if tally.failed == 0 { return :ordinary }

  is_wide = match subject {
    :alone(_, _) => fit.wide.has(subject)
    :together(_, _) =>
      overflows(fit.first_fit(subject), tolerance) and not subject.involves_any(fit.wide)
  }

  if is_wide { return :wide }
  if fit.standing_fit(subject).variation.is_uneven(tally, tolerance) { :uneven } else { :ordinary }
}

fn overflows(fitted: Fitted, tolerance: Tolerance) -> Bool {
  variance = fitted.estimate.scatter.variance() else return false
  (all, rest) = (root(variance) * 2.0, root(fitted.variation.calmest else variance) * 3.0)
  exceeds(all.min(rest), limits(tolerance))
}
