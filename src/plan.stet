// Works out what a technician should do about a trial, and which stops would still fail.
import ./adjustments { Adjustment, Effect, Shifts }
import ./findings { Finding, Report }
import ./pose { Pose, Tolerance }
import ./sequence
import ./trial { Stop }

// `passing` is how many of the trial's stops would pass after it.
pub data Step { adjustments: List<Adjustment>, effect: Effect, passing: Int }

// A stop that would fail after all the steps, by its position among the trial's, and where it would
// be.
pub data Miss { row: Size, pose: Pose }

pub data Plan { steps: List<Step>, misses: List<Miss> }

// `report` is of these stops.
pub fn Plan.of(stops: [Stop], report: Report) -> Plan {
  candidates = report.findings.filter(it => it.offset is :costly | :steady | :differs)
  var steps = List<Step>(), made = Shifts.of([]), passing = report.tally.passed

  // The search only chooses the steps. Each is counted afresh, on the measured stops.
  for at in sequence.best(stops, candidates.map(adjustment_of), report.tolerance) {
    adjustment = adjustment_of(candidates[at])
    effect = made.effect_of(Shifts.of([adjustment]), candidates[at].stops, report.tolerance)
    if effect.gain() <= 0 { panic("a step was chosen that doesn't gain") }

    made.add(adjustment)
    passing += effect.gain()
    steps.push(Step { adjustments: [adjustment], effect, passing })
  }

  Plan { steps, misses: misses(stops, made, report.tolerance) }
}

fn adjustment_of(finding: Finding) -> Adjustment {
  Adjustment { subject: finding.subject, offset: finding.correction.offset }
}

fn misses(stops: [Stop], made: Shifts, tolerance: Tolerance) -> List<Miss> {
  var found = List<Miss>()
  for row, stop in stops {
    pose = made.place(stop)
    if not tolerance.allows(pose) { found.push(Miss { row, pose }) }
  }

  found
}
