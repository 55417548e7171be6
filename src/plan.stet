// Works out what a technician should do about a trial, and which stops would still fail.
import ./adjustments { Adjustment, Effect, Shifts }
import ./findings { Finding, Report }
import ./groups
import ./pose { Pose, Tolerance }
import ./sequence { Choice }
import ./suspects { Subject }
import ./trial { Stop }

// `passing` is how many of the trial's stops would pass after it.
pub data Step { adjustments: List<Adjustment>, effect: Effect, passing: Int }

pub table Fault | words: Str {
  offset        | "offset left as it is"
  scatter       | "wide scatter"
  astray        | "often goes astray"
}

// The faults that no step mends.
pub data Inspection { subject: Subject, faults: List<Fault> }

pub data Pairing { robot: Text, dock: Text }

// A stop that would fail after all the steps, by its position among the trial's, and where it would
// be.
pub data Miss { row: Size, pose: Pose }

pub data Plan {
  steps: List<Step>,
  inspections: List<Inspection>,
  far_pairings: List<Pairing>,
  misses: List<Miss>,
}

// `report` is of these stops.
pub fn Plan.of(stops: [Stop], report: Report) -> Plan {
  candidates = report.findings.filter(it => it.offset is :costly | :steady | :differs)
  var steps = List<Step>(), made = Shifts.of([]), passing = report.tally.passed

  // The search only chooses the steps. Each is counted afresh, on the measured stops.
  for choice in sequence.best(stops, candidates.map(adjustment_of), report.tolerance) {
    (adjustments, moved) = chosen(candidates, choice)
    effect = made.effect_of(Shifts.of(adjustments), moved, report.tolerance)
    if effect.gain() <= 0 { panic("a step was chosen that doesn't gain") }

    for adjustment in adjustments { made.add(adjustment) }
    passing += effect.gain()
    steps.push(Step { adjustments, effect, passing })
  }

  Plan {
    steps,
    inspections: inspections(report.findings, steps),
    far_pairings: pairings_of(report.left_out.off.keys()),
    misses: misses(stops, made, report.tolerance),
  }
}

// Returns a step's adjustments, and each stop that they move, once.
fn chosen(candidates: [Finding], choice: Choice) -> (List<Adjustment>, List<Stop>) {
  match choice {
    :one(only) => ([adjustment_of(candidates[only])], candidates[only].stops)
    :two(first, second) => {
      (one, other) = (candidates[first], candidates[second])
      (
        [adjustment_of(one), adjustment_of(other)],
        one.stops + other.stops.filter(stop => not one.subject.has(stop)),
      )
    }
  }
}

fn adjustment_of(finding: Finding) -> Adjustment {
  Adjustment { subject: finding.subject, offset: finding.correction.offset }
}

fn inspections(findings: [Finding], steps: [Step]) -> List<Inspection> {
  adjusted = Set.of(steps.flat_map(step => step.adjustments).map(it => it.subject))
  var found = List<Inspection>()
  for finding in findings {
    var faults = List<Fault>()
    if finding.offset is :costly and not adjusted.has(finding.subject) { faults.push(:offset) }
    if finding.spread is :wide { faults.push(:scatter) }
    if finding.astray is :often { faults.push(:astray) }
    if not faults.is_empty() { found.push(Inspection { subject: finding.subject, faults }) }
  }

  found
}

// They're in order by robot, and then by dock.
fn pairings_of(stops: [Stop]) -> List<Pairing> {
  by_robot = suspects.by_name(stops, :robot)
  groups.names(stops, :robot)
    .flat_map(robot => groups.names(by_robot[robot], :dock).map(dock => Pairing { robot, dock }))
}

fn misses(stops: [Stop], made: Shifts, tolerance: Tolerance) -> List<Miss> {
  var found = List<Miss>()
  for row, stop in stops {
    pose = made.place(stop)
    if not tolerance.allows(pose) { found.push(Miss { row, pose }) }
  }

  found
}
