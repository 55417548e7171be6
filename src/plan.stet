// Works out what a technician should do about a trial, and which stops would still fail.
import ./adjustments { Adjustment, Effect, Shifts, is_at, moves, passes_after, place_after }
import ./candidates { Candidate, is_correction_of, is_given_as_chosen, spares_lone_pairs }
import ./findings { Finding, Report, is_lone_pair }
import ./groups
import ./pairing { Pairing }
import ./pose { Pose, Tolerance }
import ./sequence { Choice }
import ./suspects { Subject, stops_of }
import ./tally { passes }
import ./trial { Side, Stop }

// `passing` is how many of the trial's stops would pass after it.
pub data Step { adjustments: List<Adjustment>, effect: Effect, passing: Int }

pub table Fault | words: Str {
  offset        | "offset left as it is"
  scatter       | "wide scatter"
  astray        | "often goes astray"
}

// The faults that no step mends.
pub data Inspection { subject: Subject, faults: List<Fault> }

// A stop that would fail after all the steps, by its position among the trial's, and where it would
// be.
pub data Miss { row: Size, pose: Pose }

pub data Plan {
  steps: List<Step>,
  inspections: List<Inspection>,
  far_pairings: List<Pairing<Text>>,
  misses: List<Miss>,
}

spec fn made_by(steps: [Step]) -> [Adjustment] { steps.flat_map(step => step.adjustments) }

// Whether a step gains, and its counts are of all the trial's stops with the earlier ones made.
spec fn Step.is_true_to(self, stops: [Stop], earlier: [Adjustment], tolerance: Tolerance) -> Bool {
  @effect.is_true_to(stops, earlier, earlier + @adjustments, tolerance)
    and @passing == stops.count(stop => passes_after(stop, earlier + @adjustments, tolerance))
    and @effect.brought_in > @effect.pushed_out
}

// Whether these are just the stops that would fail, in order, and where they would be.
spec fn are_misses(
  listed: [Miss],
  stops: [Stop],
  made: [Adjustment],
  tolerance: Tolerance,
) -> Bool {
  (every miss in listed {
    miss.row < stops.size
      and not passes_after(stops[miss.row], made, tolerance)
      and is_at(miss.pose, place_after(stops[miss.row], made))
  })
    and (every row, stop in stops {
      passes_after(stop, made, tolerance) or any miss in listed { miss.row == row }
    })
    and every at in 1..listed.size { listed[at - 1].row < listed[at].row }
}

spec fn is_left_with(finding: Finding, fault: Fault, made: [Adjustment]) -> Bool {
  match fault {
    :offset => finding.offset is :costly and every it in made { it.subject != finding.subject }
    :scatter => finding.spread is :wide
    :astray => finding.astray is :often
  }
}

// Whether these are just the faults that the findings are left with.
spec fn are_inspections(listed: [Inspection], findings: [Finding], made: [Adjustment]) -> Bool {
  (every finding in findings {
    (every fault: Fault { not is_left_with(finding, fault, made) })
      or any inspection in listed { inspection.is_of(finding, made) }
  })
    and every inspection in listed {
      any finding in findings { inspection.is_of(finding, made) }
    }
}

spec fn Inspection.is_of(self, finding: Finding, made: [Adjustment]) -> Bool {
  @subject == finding.subject
    and @faults.size > 0
    and every fault: Fault { @faults.has(fault) == is_left_with(finding, fault, made) }
}

// Whether a technician would be sent to the subject.
spec fn Plan.names(self, subject: Subject) -> Bool {
  (any adjustment in made_by(@steps) { adjustment.subject == subject })
    or any inspection in @inspections { inspection.subject == subject }
}

// `shared` is the side that's to take a group's correction, if one was chosen.
pub fn Plan.of(stops: [Stop], report: Report, shared: Side?) -> Plan {
  proved require report.tally.passed == stops.count(stop => passes(stop, report.tolerance))
  proved require every finding in report.findings {
    finding.stops == stops_of(finding.subject, stops)
  }

  claim every at, step in result.steps {
    step.is_true_to(stops, made_by(result.steps[..at]), report.tolerance)
  }

  claim are_misses(result.misses, stops, made_by(result.steps), report.tolerance)
  claim are_inspections(result.inspections, report.findings, made_by(result.steps))
  claim every adjustment in made_by(result.steps) {
    any finding in report.findings {
      is_correction_of(adjustment, finding) and finding.offset is :costly | :steady | :differs
    }
  }

  claim every adjustment in made_by(result.steps) {
    is_given_as_chosen(adjustment, shared, report.evidence(stops))
  }

  // Nobody is told to take a shared correction for a pair that was only tested together.
  claim every adjustment in made_by(result.steps) {
    spares_lone_pairs(adjustment, report.evidence(stops))
  }

  // No fault in the picture is passed over, and nothing else is inspected.
  claim every finding in report.findings {
    if finding.is_at_fault() { result.names(finding.subject) }
  }

  claim every inspection in result.inspections {
    any finding in report.findings {
      finding.subject == inspection.subject and finding.is_at_fault()
    }
  }

  offered = candidates.all(stops, report, shared)
  (steps, made) = steps_for(stops, offered, report.tally.passed, report.tolerance)
  Plan {
    steps,
    inspections: inspections(report.findings, steps),
    far_pairings: pairings_of(report.left_out.off.keys()),
    misses: misses(stops, made, report.tolerance),
  }
}

pub proof fn lone_pair_is_never_named_alone(
  stops: [Stop],
  tolerance: Tolerance,
  shared: Side?,
  robot: Text,
  dock: Text,
) {
  claim if Report.of(stops, tolerance) returns report
      and Plan.of(stops, report, shared) returns plan {
    if is_lone_pair(report, stops, robot, dock) {
      not plan.names(:alone(:robot, robot)) and not plan.names(:alone(:dock, dock))
    }
  }

  findings.lone_pair_is_never_accused_alone(stops, tolerance, robot, dock)
}

// The search only chooses the steps. Each is counted afresh, on the measured stops.
fn steps_for(
  stops: [Stop],
  offered: [Candidate],
  passed: Int,
  tolerance: Tolerance,
) -> (List<Step>, Shifts) {
  proved require passed == stops.count(stop => passes(stop, tolerance))
  proved require every candidate in offered { candidate.has_its_stops(stops) }

  claim every at, step in result.0 { step.is_true_to(stops, made_by(result.0[..at]), tolerance) }
  claim result.1.made == made_by(result.0)
  claim every adjustment in made_by(result.0) {
    any candidate in offered { candidate.adjustment == adjustment }
  }

  var steps = List<Step>(), made = Shifts.of([]), passing = passed
  for choice in sequence.best(stops, offered.map(it => it.adjustment), tolerance) {
    invariant made.made == made_by(steps)
    invariant passing == stops.count(stop => passes_after(stop, made.made, tolerance))

    (adjustments, moved) = chosen(offered, choice, proof_only(stops))
    effect = made.effect_of(Shifts.of(adjustments), moved, tolerance)
    proof only_moved_stops_count(effect, stops, made, adjustments, tolerance)
    if effect.gain() <= 0 { panic("a step was chosen that doesn't gain") }

    made.add_all(adjustments)
    passing += effect.gain()
    steps.push(Step { adjustments, effect, passing })
  }

  (steps, made)
}

// The stops that a step has to be counted on, each of them once.
spec fn moved_by(step: [Adjustment], stops: [Stop]) -> [Stop] {
  match step {
    [only] => stops.filter(stop => moves(only, stop))
    [one, other] => stops.filter(stop => moves(one, stop))
      + stops.filter(stop => moves(other, stop)).filter(stop => not moves(one, stop))
    else => stops
  }
}

// The other stops stay where they are, so counting the moved ones counts the whole trial.
proof fn only_moved_stops_count(
  effect: Effect,
  stops: [Stop],
  shifts: Shifts,
  step: [Adjustment],
  tolerance: Tolerance,
) {
  require effect.is_true_to(moved_by(step, stops), shifts.made, shifts.made + step, tolerance)

  claim effect.is_true_to(stops, shifts.made, shifts.made + step, tolerance)
  claim stops.count(stop => passes_after(stop, shifts.made + step, tolerance))
    == stops.count(stop => passes_after(stop, shifts.made, tolerance))
      + effect.brought_in
      - effect.pushed_out

  match step {
    [only] => {
      prove every stop in stops {
        moves(only, stop)
          or passes_after(stop, shifts.made + step, tolerance)
            == passes_after(stop, shifts.made, tolerance)
      }
    }
    [one, other] => {
      prove every stop in stops {
        moves(one, stop)
          or moves(other, stop)
          or passes_after(stop, shifts.made + step, tolerance)
            == passes_after(stop, shifts.made, tolerance)
      }

      count_in_two_parts(
        stops,
        it => moves(one, it),
        it => moves(other, it),
        it => not passes_after(it, shifts.made, tolerance)
          and passes_after(it, shifts.made + step, tolerance),
      )
      count_in_two_parts(
        stops,
        it => moves(one, it),
        it => moves(other, it),
        it => passes_after(it, shifts.made, tolerance)
          and not passes_after(it, shifts.made + step, tolerance),
      )
    }
    else => {}
  }
}

proof fn count_in_two_parts(
  stops: [Stop],
  one: fn(Stop) -> Bool,
  other: fn(Stop) -> Bool,
  counts: fn(Stop) -> Bool,
) {
  require every stop in stops { one(stop) or other(stop) or not counts(stop) }

  claim (stops.filter(one) + stops.filter(other).filter(stop => not one(stop))).count(counts)
    == stops.count(counts)
}

// Returns a step's adjustments, and the stops that they move.
fn chosen(
  offered: [Candidate],
  choice: Choice,
  stops: ProofOnly<[Stop]>,
) -> (List<Adjustment>, List<Stop>) {
  proved require every candidate in offered { candidate.has_its_stops(stops) }

  claim result.1 == moved_by(result.0, stops)
  claim every adjustment in result.0 {
    any candidate in offered { candidate.adjustment == adjustment }
  }

  match choice {
    :one(only) => ([offered[only].adjustment], offered[only].stops)
    :two(first, second) => {
      (one, other) = (offered[first], offered[second])
      (side, names) = (one.adjustment.side(), Set.of(one.adjustment.names()))
      (
        [one.adjustment, other.adjustment],
        one.stops + other.stops.filter(stop => not names.has(stop.name(side))),
      )
    }
  }
}

fn inspections(findings: [Finding], steps: [Step]) -> List<Inspection> {
  claim are_inspections(result, findings, made_by(steps))

  adjusted = Set.of(steps.flat_map(step => step.adjustments).map(it => it.subject))
  var found = List<Inspection>()
  for finding in findings {
    var faults = List<Fault>()
    if finding.offset is :costly and not adjusted.has(finding.subject) { faults.push(:offset) }
    if finding.spread is :wide { faults.push(:scatter) }
    if finding.astray is :often { faults.push(:astray) }
    if not faults.is_empty() { found.push(Inspection { subject: finding.subject, faults }) }
  }

  found
}

// They're in order by robot, and then by dock.
fn pairings_of(stops: [Stop]) -> List<Pairing<Text>> {
  by_robot = suspects.by_name(stops, :robot)
  groups.names(stops, :robot)
    .flat_map(robot => groups.names(by_robot[robot], :dock).map(dock => Pairing { robot, dock }))
}

fn misses(stops: [Stop], made: Shifts, tolerance: Tolerance) -> List<Miss> {
  claim are_misses(result, stops, made.made, tolerance)

  var found = List<Miss>()
  for row, stop in stops {
    pose = made.place(stop)
    if not tolerance.allows(pose) { found.push(Miss { row, pose }) }
  }

  found
}
