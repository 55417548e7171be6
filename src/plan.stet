// Works out what a technician should do about a trial, and which stops would still fail.
import ./adjustments { Adjustment, Effect, Shifts }
import ./findings { Finding, Report }
import ./pose { Pose, Tolerance }
import ./sequence { Choice }
import ./trial { Stop }

// `passing` is how many of the trial's stops would pass after it.
pub data Step { adjustments: List<Adjustment>, effect: Effect, passing: Int }

// A stop that would fail after all the steps, by its position among the trial's, and where it would
// be.
pub data Miss { row: Size, pose: Pose }

pub data Plan { steps: List<Step>, misses: List<Miss> }

// `report` is of these stops.
pub fn Plan.of(stops: [Stop], report: Report) -> Plan {
  candidates = report.findings.filter(it => it.offset is :costly | :steady | :differs)
  var steps = List<Step>(), made = Shifts.of([]), passing = report.tally.passed

  // The search only chooses the steps. Each is counted afresh, on the measured stops.
  for choice in sequence.best(stops, candidates.map(adjustment_of), report.tolerance) {
    (adjustments, moved) = chosen(candidates, choice)
    effect = made.effect_of(Shifts.of(adjustments), moved, report.tolerance)
    if effect.gain() <= 0 { panic("a step was chosen that doesn't gain") }

    for adjustment in adjustments { made.add(adjustment) }
    passing += effect.gain()
    steps.push(Step { adjustments, effect, passing })
  }

  Plan { steps, misses: misses(stops, made, report.tolerance) }
}

// Returns a step's adjustments, and each stop that they move, once.
fn chosen(candidates: [Finding], choice: Choice) -> (List<Adjustment>, List<Stop>) {
  match choice {
    :one(only) => ([adjustment_of(candidates[only])], candidates[only].stops)
    :two(first, second) => {
      (one, other) = (candidates[first], candidates[second])
      (
        [adjustment_of(one), adjustment_of(other)],
        one.stops + other.stops.filter(stop => not one.subject.has(stop)),
      )
    }
  }
}

fn adjustment_of(finding: Finding) -> Adjustment {
  Adjustment { subject: finding.subject, offset: finding.correction.offset }
}

fn misses(stops: [Stop], made: Shifts, tolerance: Tolerance) -> List<Miss> {
  var found = List<Miss>()
  for row, stop in stops {
    pose = made.place(stop)
    if not tolerance.allows(pose) { found.push(Miss { row, pose }) }
  }

  found
}
