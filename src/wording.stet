// Puts the results into words.
import ./findings { Finding, Report }
import ./mishaps { Astray }
import ./pose { Pose, Tolerance, precision, round_for }
import ./scatter { Scatter }
import ./spread { Spread }
import ./suspects { Subject, is_named, were_only_together }
import ./trial { Side, Stop }
import ./tally { Tally }
import ./verdict { Offset }

// Writes micrometers as millimeters, or millidegrees as degrees, with no rounding.
pub fn thousandths(units: Int) -> Text { Decimal3.units(units).text().without_trailing_zeros() }

type Decimal3 = Decimal(3)

pub fn pass_count(tally: Tally) -> Text {
  "{tally.passed.with_commas()} of {tally.total().with_commas()} passed"
}

pub fn summary(report: Report) -> Text {
  if report.tally.failed == 0 { return "Every stop was in tolerance." }
  "{report.tally.failed.with_commas()} failed. With every fitted offset taken away, "
    + "{report.failed_without_offsets.with_commas()} would have failed."
}

pub fn how_to_read(tick_gain: Int) -> Text {
  ticks = if tick_gain > 1 {
    "exaggerated {tick_gain} times, as far as sideways"
  } else {
    "to scale"
  }

  "Each stop is drawn in its dock’s frame, with forward up the page. Its tick shows its heading, {ticks}."
}

pub fn tolerance_limits(tolerance: Tolerance) -> Text {
  "Tolerance: ±{thousandths(tolerance.forward)} mm along the dock’s heading, "
    + "±{thousandths(tolerance.left)} mm across it, and ±{thousandths(tolerance.turn)}° of heading."
}

pub fn subject(who: Subject) -> Text {
  match who {
    :alone(:robot, name) => "Robot {name}"
    :alone(:dock, name) => "Dock {name}"
    :together(robots, docks) => {
      // Two groups may be the same size, so at least one member is always named.
      example = if robots.size > 1 and docks.size > 1 { " (with {robots[0]})" } else { "" }
      "{members(robots, "robots")} + {members(docks, "docks")}{example}"
    }
  }
}

fn members(names: [Text], plural: Str) -> Text {
  if names is [only] { only } else { "{names.size.with_commas()} {plural}" }
}

// Describes a movement, such as "9.5 mm back, 0.2° clockwise".
pub fn movement(by: Pose) -> Text {
  axes = [
    (by.forward, " mm forward", " mm back"),
    (by.left, " mm left", " mm right"),
    (by.turn, "° counterclockwise", "° clockwise"),
  ]
  parts = axes.filter(axis => axis.0 != 0).map(((units, positive, negative)) => {
    "{thousandths(units.abs())}{if units > 0 { positive } else { negative }}"
  })

  if parts.is_empty() { "none" } else { parts.join(", ") }
}

expect movement(Pose { forward: -9500, turn: 20 }) == "9.5 mm back, 0.02° counterclockwise"
expect movement(Pose { left: 10_000, turn: -1000 }) == "10 mm left, 1° clockwise"

// The labeled lines under a plot.
pub fn figures(finding: Finding, tolerance: Tolerance) -> List<(Text, Text)> {
  // The radius is rounded up, so that a circle of the stated size still holds every stop.
  radius = finding.enclosing.radius.round_up(precision(min(tolerance.forward, tolerance.left)))
  [
    (
      "Offset",
      movement(finding.correction.offset)
        .replace("counterclockwise", "ccw")
        .replace("clockwise", "cw")
        .replace("forward", "fwd"),
    ),
    ("Scatter", deviations(finding.estimate.scatter, tolerance)),
    ("Circle", "{thousandths(radius)} mm radius"),
  ]
}

fn deviations(scatter: Scatter, tolerance: Tolerance) -> Text {
  variance = scatter.variance() else return "too few stops to tell"
  along = thousandths(round_for(tolerance.forward, variance.x.sqrt()))
  across = thousandths(round_for(tolerance.left, variance.y.sqrt()))
  turn = thousandths(round_for(tolerance.turn, variance.z.sqrt()))
  "σ {along} mm along, {across} mm across, {turn}°"
}

// The one or two lines that judge a card's subject.
pub fn verdict(finding: Finding) -> List<Text> {
  first = headline(finding.subject, finding.offset, finding.spread, finding.astray)
  second = second_line(finding.subject, finding.offset, finding.spread, finding.astray)
  if second.is_empty() { [first] } else { [first, second] }
}

table headline(who: Subject, offset: Offset, spread: Spread, astray: Astray) -> Str {
  :alone(:robot, _) | :costly     | :wide   | _           => "Robot at fault: offset and wide scatter"
  :alone(:robot, _) | :costly     | _       | _           => "Robot at fault: steady offset"
  :alone(:robot, _) | _           | :wide   | _           => "Robot at fault: wide scatter"
  :alone(:robot, _) | _           | _       | :often      => "Robot at fault: often goes astray"
  :alone(:robot, _) | _           | :uneven | _           => "Its offset changes from dock to dock"
  :alone(:robot, _) | _           | _       | :in_pairing => "Its offset changes from dock to dock"
  :alone(:dock, _)  | :costly     | :wide   | _           => "Dock at fault: offset and wide scatter"
  :alone(:dock, _)  | :costly     | _       | _           => "Dock at fault: steady offset"
  :alone(:dock, _)  | _           | :wide   | _           => "Dock at fault: wide scatter"
  :alone(:dock, _)  | _           | _       | :often      => "Dock at fault: often goes astray"
  :alone(:dock, _)  | _           | :uneven | _           => "Its offset changes from robot to robot"
  :alone(:dock, _)  | _           | _       | :in_pairing => "Its offset changes from robot to robot"
  _                 | :unknown    | _       | :seldom     => "Too few stops to judge"
  :alone(_, _)      | :uncompared | _       | _           => "Nothing to compare it with"
  :alone(_, _)      | :differs    | _       | _           => "Differs from its peers, but passed"
  :alone(_, _)      | :steady     | _       | _           => "Steady offset, but no gain from correcting it"
  :alone(_, _)      | _           | _       | _           => "No clear fault of its own"
  _                 | :costly     | :wide   | _           => "Shared offset, and wide scatter overall"
  _                 | :costly     | _       | _           => "Shared offset: can’t tell robot from dock"
  _                 | _           | :wide   | _           => "Wide scatter overall"
  _                 | _           | :uneven | _           => "Some robot and dock pairings are off"
  _                 | _           | _       | :in_pairing => "Some robot and dock pairings are off"
  _                 | :steady     | _       | _           => "Shared offset, but no gain from correcting it"
  _                 | _           | _       | _           => "No clear shared fault"
}

// What's said beside a fault that has taken the headline.
table second_line(who: Subject, offset: Offset, spread: Spread, astray: Astray) -> Str {
  :alone(_, _)    | :costly | _     | :often      => "and often goes astray"
  :alone(_, _)    | _       | :wide | :often      => "and often goes astray"
  :together(_, _) | :costly | _     | :in_pairing => "Some robot and dock pairings are off"
  :together(_, _) | _       | :wide | :in_pairing => "Some robot and dock pairings are off"
  _               | _       | _     | _           => ""
}

// The note beside a correction.
pub table caveat(who: Subject, offset: Offset) -> Str {
  :together(_, _) | :unknown or :unclear => "shared, and may be chance"
  _               | :unknown or :unclear => "may be chance"
  :together(_, _) | _                    => "shared: adjust one side only"
  _               | _                    => ""
}

const left_out = "Left out of the fit, but still drawn and counted"

pub fn wild_count(count: Int) -> Text { count.with_noun("wild stop") }

pub fn wild_stops(count: Int) -> Text { "{left_out}: {wild_count(count)}." }

pub fn off_pairings(stop_count: Int, count: Int) -> Text {
  "{left_out}: {stop_count.with_noun("stop")} of "
    + "{count.with_noun("pairing that’s", "pairings that are")} far off."
}

// Whether the words say that someone is at fault, or mention just one of the two sides.
fn singles_out(words: Str) -> Bool {
  lower = words.lower_ascii()
  lower.contains("at fault") or lower.contains("robot") != lower.contains("dock")
}

fn all_lines() -> List<Text> {
  var found = Set<Text>()
  for who in [Subject.alone(:robot, ""), :alone(:dock, ""), :together([], [])] {
    for offset in Offset.all {
      for spread in Spread.all {
        for astray in Astray.all {
          found.add(headline(who, offset, spread, astray))
          found.add(second_line(who, offset, spread, astray))
        }
      }
    }
  }

  found.keys()
}

// The build sorts the verdicts' lines by their words, for the claims below.
const even_handed: List<Text> = all_lines().filter(words => not singles_out(words))
const blameless: List<Text> = all_lines().filter(words => not words.contains("at fault"))

pub proof fn group_is_never_worded_as_one_side(finding: Finding) {
  require finding.subject is :together(_, _)

  claim every line in verdict(finding) { even_handed.has(line) }
  claim caveat(finding.subject, finding.offset).starts_with("shared")
}

pub proof fn member_is_called_at_fault_just_when_it_is(finding: Finding, side: Side, name: Text) {
  require finding.subject == :alone(side, name)

  claim if finding.is_at_fault() {
    verdict(finding)[0].starts_with(if side is :robot { "Robot at fault" } else { "Dock at fault" })
  } else {
    every line in verdict(finding) { blameless.has(line) }
  }
}

// This joins the report's claims to the words, for any card that has either of the pair on it.
pub proof fn lone_pair_is_never_singled_out(
  stops: [Stop],
  tolerance: Tolerance,
  robot: Text,
  dock: Text,
) {
  claim if Report.of(stops, tolerance) returns report {
    if were_only_together(stops, robot, dock)
        or were_only_together(report.not_wild(stops), robot, dock) {
      every finding in report.findings {
        if is_named(finding.subject, :robot, robot) or is_named(finding.subject, :dock, dock) {
          every line in verdict(finding) { even_handed.has(line) }
        }
      }
    }
  }

  findings.lone_pair_is_never_accused_alone(stops, tolerance, robot, dock)
}
