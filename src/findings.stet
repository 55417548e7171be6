// What a trial shows about each robot, each dock and each linked group.
import ./circle { Circle }
import ./corrections { Correction }
import ./fit { Estimate }
import ./groups { Group }
import ./left_out { LeftOut }
import ./mishaps { Astray, Mishaps }
import ./pairing { pairing_of }
import ./pose { Pose, Tolerance, is_inside }
import ./spread { Spread }
import ./steadied { Steadied }
import ./suspects {
  Compared, Subject, Suspect, are_apart, is_fair, is_named, stops_of, was_compared,
  were_only_together,
}
import ./tally { Tally, passes }
import ./trial { Side, Stop }
import ./verdict

pub data Finding {
  subject: Subject,
  stops: List<Stop>,
  tally: Tally,
  wild_count: Int,
  enclosing: Circle,
  around_evidence: Circle?,  // encloses just those of its stops that are in the fit, if any are
  estimate: Estimate,
  correction: Correction,
  offset: verdict.Offset,
  spread: Spread,
  astray: Astray = :seldom,
}

pub data Report {
  tolerance: Tolerance,
  tally: Tally,
  findings: List<Finding>,
  ranking: List<Correction>,
  fit: Steadied,
  left_out: LeftOut,
  failed_without_offsets: Int,  // how many stops would fail if every offset were taken away
  wild_count: Int,
  off_count: Int,  // how many other stops were kept from the fit, with their pairings
  off_pairing_count: Int,
}

// Whether a finding's counts and its circle are true to its stops.
spec fn is_true_to_stops(finding: Finding, tolerance: Tolerance) -> Bool {
  finding.tally.passed == finding.stops.count(stop => passes(stop, tolerance))
    and finding.tally.passed + finding.tally.failed == finding.stops.size
    and finding.correction.subject == finding.subject
    and corrections.is_honest(finding.correction, finding.stops, tolerance)
    and every stop in finding.stops { circle.contains(finding.enclosing, stop.pose) }
}

// Whether a finding blames its subject, or proposes to correct it.
pub spec fn accuses(finding: Finding) -> Bool {
  finding.offset is not :unknown | :uncompared | :unclear
    or finding.spread is not :ordinary
    or finding.astray is :often
    or finding.correction.offset != Pose {}
}

spec fn has_failure_if_costly(finding: Finding, evidence: [Stop], tolerance: Tolerance) -> Bool {
  if finding.subject is :alone(_, _) and finding.offset is :costly {
    any stop in evidence { not passes(stop, tolerance) }
  } else {
    true
  }
}

spec fn counts_wild_stops(finding: Finding, left_out: LeftOut) -> Bool {
  finding.wild_count == finding.stops.count(stop => left_out.wild.has(stop))
}

spec fn is_in_a_group(findings: [Finding], side: Side, name: Text) -> Bool {
  any finding in findings {
    finding.subject is :together(_, _) and is_named(finding.subject, side, name)
  }
}

spec fn shows(finding: Finding, fit: Steadied) -> Bool {
  fit.estimates.get(finding.subject) is some(estimate) and identical(finding.estimate, estimate)
}

spec fn corrects_by_fit(finding: Finding, tolerance: Tolerance) -> Bool {
  finding.correction.offset == tolerance.rounded(finding.estimate.offset)
}

// A stop has three offsets: its robot's, its dock's, and the one that its robot's group shares.
spec fn would_pass_without_offsets(stop: Stop, fit: Steadied, tolerance: Tolerance) -> Bool {
  robot = fit.estimates.get(:alone(:robot, stop.robot)) else return false
  dock = fit.estimates.get(:alone(:dock, stop.dock)) else return false
  is_inside(
    tolerance,
    stop.pose.forward - robot.offset.forward - dock.offset.forward - robot.shared.forward,
    stop.pose.left - robot.offset.left - dock.offset.left - robot.shared.left,
    stop.pose.turn - robot.offset.turn - dock.offset.turn - robot.shared.turn,
  )
}

// A visit only puts its robot or its dock in a group. The fit is given just the evidence.
spec fn fit_to(stops: [Stop], left_out: LeftOut, tolerance: Tolerance) -> Steadied {
  evidence = left_out.evidence(stops)
  linked = groups.with_stops(groups.linked(evidence + left_out.visits.keys()), evidence)
  Steadied.of(linked, Mishaps.of(stops, left_out, Compared.by(evidence)).often, tolerance)
}

pub spec fn Report.evidence(self, stops: [Stop]) -> [Stop] {
  stops.filter(stop => not @left_out.has(stop))
}

pub spec fn Report.not_wild(self, stops: [Stop]) -> [Stop] {
  claim every stop in @evidence(stops) { result.has(stop) }

  stops.filter(stop => not @left_out.wild.has(stop))
}

pub fn Report.of(stops: [Stop], tolerance: Tolerance) -> Report {
  claim result.tolerance == tolerance
  claim result.tally.passed == stops.count(stop => passes(stop, tolerance))
  claim result.tally.passed + result.tally.failed == stops.size
  claim every finding in result.findings { is_true_to_stops(finding, tolerance) }

  // Only one that was compared has its own plot. For blame, a stop that's left out is no
  // comparison.
  claim every finding in result.findings { is_fair(finding.subject, stops) }
  claim every finding in result.findings {
    if accuses(finding) { is_fair(finding.subject, result.evidence(stops)) }
  }

  claim every listed in result.ranking { is_fair(listed.subject, result.evidence(stops)) }

  claim every finding in result.findings {
    if finding.astray is :in_pairing { is_fair(finding.subject, result.not_wild(stops)) }
  }

  // No robot or dock is at fault for an offset without a failed stop that has a say.
  claim every finding in result.findings {
    has_failure_if_costly(finding, result.evidence(finding.stops), tolerance)
  }

  // A plot has all of its subject's stops, wild or not, and no others.
  claim every finding in result.findings { finding.stops == stops_of(finding.subject, stops) }

  // Every robot and dock is in a group's plot, and no robot's stops are in two of those.
  claim every stop in stops {
    is_in_a_group(result.findings, :robot, stop.robot)
      and is_in_a_group(result.findings, :dock, stop.dock)
  }

  claim every at, finding in result.findings {
    every earlier in 0..at { are_apart(finding.subject, result.findings[earlier].subject) }
  }

  // Each one that was compared has its own plot too.
  claim every side: Side {
    every name: Text {
      if was_compared(stops, side, name) {
        any finding in result.findings { finding.subject == :alone(side, name) }
      }
    }
  }

  // The ranking has only the findings' corrections, misses none that helps, and is in order.
  claim every listed in result.ranking {
    any finding in result.findings { finding.correction == listed }
  }

  claim every finding in result.findings {
    if finding.correction.brought_in > 0 { result.ranking.has(finding.correction) }
  }

  claim every at in 1..result.ranking.size {
    result.ranking[at - 1].brought_in >= result.ranking[at].brought_in
  }

  // The two counts are of the stops that the fit was made without.
  claim result.wild_count == stops.count(stop => result.left_out.wild.has(stop))
  claim result.wild_count + result.off_count == stops.count(stop => result.left_out.has(stop))
  claim every finding in result.findings { counts_wild_stops(finding, result.left_out) }
  claim identical(result.fit, fit_to(stops, result.left_out, tolerance))

  // The plots show that fit, and every stop, wild or not, is replayed without its offsets.
  claim every finding in result.findings { shows(finding, result.fit) }

  claim every finding in result.findings {
    if is_fair(finding.subject, result.evidence(stops)) { corrects_by_fit(finding, tolerance) }
  }

  claim result.failed_without_offsets
    == stops.count(stop => not would_pass_without_offsets(stop, result.fit, tolerance))

  left_out = LeftOut.of(stops, tolerance)
  evidence = left_out.evidence(stops)
  linked = groups.linked(evidence + left_out.visits.keys())
  check_nobody_is_lost(linked, left_out.wild)
  check_nobody_is_lost(linked, left_out.off)
  everyone = suspects.all(stops, linked)
  compared = Compared.by(evidence)
  mishaps = Mishaps.of(stops, left_out, compared)
  fit = Steadied.of(groups.with_stops(linked, evidence), mishaps.often, tolerance)
  findings = examine_all(everyone, compared, fit, left_out, mishaps, tolerance)
  proof everyone_is_in_a_group(stops, left_out, linked, everyone, findings)
  wild_count = stops.count(stop => left_out.wild.has(stop))
  Report {
    tolerance,
    tally: Tally.of(stops, tolerance),
    findings,
    ranking: corrections.ranked(worth_listing(findings)),
    failed_without_offsets: count_failed_without_offsets(stops, fit, tolerance),
    wild_count,
    off_count: stops.size - evidence.size - wild_count,
    off_pairing_count: Set.of(left_out.off.map(pairing_of)).size,
    fit,
    left_out,
  }
}

proof fn everyone_is_in_a_group(
  stops: [Stop],
  left_out: LeftOut,
  linked: [Group],
  everyone: [Suspect],
  findings: [Finding],
) {
  require every stop in stops.filter(stop => not left_out.has(stop)) {
    any group in linked { group.robots.has(stop.robot) and group.docks.has(stop.dock) }
  }

  require has_everyone_of(linked, left_out.wild) and has_everyone_of(linked, left_out.off)

  require every group in linked {
    any suspect in everyone { suspect.subject == Subject.of(group) }
  }

  require findings.size == everyone.size
  require every at, finding in findings { finding.subject == everyone[at].subject }

  claim every stop in stops {
    is_in_a_group(findings, :robot, stop.robot) and is_in_a_group(findings, :dock, stop.dock)
  }

  prove every group in linked {
    any finding in findings { finding.subject == Subject.of(group) }
  }
}

fn count_failed_without_offsets(stops: [Stop], fit: Steadied, tolerance: Tolerance) -> Int {
  claim result == stops.count(stop => not would_pass_without_offsets(stop, fit, tolerance))

  var failed = 0
  for stop in stops {
    if not tolerance.allows(stop.pose.minus(fit.expected(stop))) { failed += 1 }
  }

  failed
}

spec fn has_everyone_of(linked: [Group], stops: Set<Stop>) -> Bool {
  every stop in stops {
    (any group in linked { group.robots.has(stop.robot) })
      and (any group in linked { group.docks.has(stop.dock) })
  }
}

// Each robot and dock is left a stop, and so a group, but for a visitor, which joins its partner's.
// That isn't proved, so it's checked.
fn check_nobody_is_lost(linked: [Group], dropped: Set<Stop>) {
  claim has_everyone_of(linked, dropped)

  robots = Set.of(linked.flat_map(group => group.robots))
  docks = Set.of(linked.flat_map(group => group.docks))
  if not dropped.all(stop => robots.has(stop.robot) and docks.has(stop.dock)) {
    panic("a robot or a dock is in no group")
  }
}

fn worth_listing(findings: [Finding]) -> List<Correction> {
  claim every listed in result {
    any finding in findings {
      finding.correction == listed and (listed.brought_in > 0 or finding.offset is :costly)
    }
  }

  claim every finding in findings {
    if finding.correction.brought_in > 0 { result.has(finding.correction) }
  }

  var listed = List<Correction>()
  for finding in findings {
    if finding.correction.brought_in > 0 or finding.offset is :costly {
      listed.push(finding.correction)
    }
  }

  listed
}

fn examine_all(
  everyone: [Suspect],
  compared: Compared,
  fit: Steadied,
  left_out: LeftOut,
  mishaps: Mishaps,
  tolerance: Tolerance,
) -> List<Finding> {
  proved require every suspect in everyone {
    if mishaps.astray(suspect.subject) is :often { compared.can_judge(suspect.subject) }
  }

  claim result.size == everyone.size
  claim every at, finding in result {
    finding.subject == everyone[at].subject
      and finding.stops == everyone[at].stops
      and is_true_to_stops(finding, tolerance)
  }

  claim every finding in result { shows(finding, fit) and counts_wild_stops(finding, left_out) }
  claim every finding in result { finding.astray == mishaps.astray(finding.subject) }
  claim every finding in result {
    has_failure_if_costly(finding, finding.stops.filter(stop => not left_out.has(stop)), tolerance)
  }

  claim every finding in result {
    if accuses(finding) or finding.correction.brought_in > 0 { compared.can_judge(finding.subject) }
  }

  claim every finding in result {
    if compared.can_judge(finding.subject) { corrects_by_fit(finding, tolerance) }
  }

  var findings = List<Finding>()
  for suspect in everyone {
    var finding = examine(suspect, fit, left_out, tolerance)
    if not compared.can_judge(suspect.subject) { finding.withhold_blame(tolerance) }

    finding.astray = mishaps.astray(suspect.subject)
    findings.push(finding)
  }

  findings
}

fn examine(suspect: Suspect, fit: Steadied, left_out: LeftOut, tolerance: Tolerance) -> Finding {
  claim result.subject == suspect.subject and result.stops == suspect.stops
  claim is_true_to_stops(result, tolerance) and counts_wild_stops(result, left_out)
  claim shows(result, fit) and corrects_by_fit(result, tolerance)
  claim has_failure_if_costly(
    result,
    suspect.stops.filter(stop => not left_out.has(stop)),
    tolerance,
  )

  estimate = fit.estimates[suspect.subject]

  // Rounding comes first, so that the counts are for the very correction that's printed.
  correction = Correction.of(suspect, tolerance.rounded(estimate.offset), tolerance)

  // A stop that's left out of the fit is counted, but it's no evidence against anyone.
  evidence = Suspect { subject: suspect.subject, stops: left_out.evidence(suspect.stops) }
  enclosing = circle_around(suspect.stops)
  around_evidence = if evidence.stops.size == suspect.stops.size {
    enclosing
  } else if evidence.stops.is_empty() {
    none
  } else {
    circle_around(evidence.stops)
  }

  Finding {
    subject: suspect.subject,
    stops: suspect.stops,
    tally: Tally.of(suspect.stops, tolerance),
    wild_count: suspect.stops.count(stop => left_out.wild.has(stop)),
    enclosing,
    around_evidence,
    estimate,
    correction,
    offset: verdict.Offset.in_fit(fit, evidence, tolerance),
    spread: Spread.of(suspect.subject, fit, Tally.of(evidence.stops, tolerance), tolerance),
  }
}

fn circle_around(stops: [Stop]) -> Circle { circle.enclosing(stops.map(stop => stop.pose)) }

// A robot or a dock whose only comparison was left out keeps its plot, but its group answers for
// it. The fit should already give it no offset, but that rests on floats, and this is proved.
fn Finding.withhold_blame(edit self, tolerance: Tolerance) {
  claim not accuses(self) and @correction.brought_in == 0
  claim @subject == old @subject and @stops == old @stops and identical(@estimate, old @estimate)
  claim @wild_count == old @wild_count
  claim if is_true_to_stops(old self, tolerance) { is_true_to_stops(self, tolerance) }

  @correction = Correction.of(Suspect { subject: @subject, stops: @stops }, Pose {}, tolerance)
  @offset = if @wild_count == @stops.size { :unknown } else { :uncompared }
  @spread = :ordinary
  @astray = :seldom
}

// A robot and a dock that were only tested together, but for any stops left out, are only accused
// or ranked as part of a group.
pub proof fn lone_pair_is_never_accused_alone(
  stops: [Stop],
  tolerance: Tolerance,
  robot: Text,
  dock: Text,
) {
  claim if Report.of(stops, tolerance) returns report {
    if is_lone_pair(report, stops, robot, dock) {
      (every finding in report.findings {
        if is_one_of_pair(finding.subject, robot, dock) { not accuses(finding) }
      }) and every listed in report.ranking { not is_one_of_pair(listed.subject, robot, dock) }
    }
  }
}

pub spec fn is_lone_pair(report: Report, stops: [Stop], robot: Text, dock: Text) -> Bool {
  were_only_together(stops, robot, dock)
    or were_only_together(report.not_wild(stops), robot, dock)
    or were_only_together(report.evidence(stops), robot, dock)
}

spec fn is_one_of_pair(subject: Subject, robot: Text, dock: Text) -> Bool {
  subject == :alone(:robot, robot) or subject == :alone(:dock, dock)
}

pub fn Finding.is_at_fault(self) -> Bool {
  @offset is :costly or @spread is :wide or @astray is :often
}
