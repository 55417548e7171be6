// Puts the results into words.
import ./pose { Tolerance }
import ./tally { Tally }

// Writes micrometers as millimeters, or millidegrees as degrees, with no rounding.
pub fn thousandths(units: Int) -> Text { Decimal3.units(units).text().without_trailing_zeros() }

type Decimal3 = Decimal(3)

pub fn pass_count(tally: Tally) -> Text {
  "{tally.passed.with_commas()} of {tally.total().with_commas()} passed"
}

pub fn tolerance_limits(tolerance: Tolerance) -> Text {
  "Tolerance: ±{thousandths(tolerance.forward)} mm along the dock’s heading, "
    + "±{thousandths(tolerance.left)} mm across it, and ±{thousandths(tolerance.turn)}° of heading."
}
