// Writes a plan out as a work order, in plain text.
import ./adjustments { Adjustment }
import ./findings { Report }
import ./pairing { Pairing, pairing_of }
import ./plan { Miss, Plan, Step }
import ./pose { Pose }
import ./trial { StopLog }
import ./wording

pub fn write(log: StopLog, report: Report, plan: Plan) -> Text {
  var text = ""
  add_line(edit text, wording.pass_count(report.tally))
  for at, step in plan.steps {
    add_line(edit text, step_line(at + 1, step))
    for line in step.adjustments.flat_map(adjustment_lines) { add_line(edit text, line) }
  }

  for inspection in plan.inspections {
    faults = inspection.faults.map(fault => fault.words).join(", ")
    add_line(edit text, "Inspect {wording.subject(inspection.subject)}: {faults}")
  }

  for far in plan.far_pairings { add_line(edit text, "Inspect {worded(far)}: far off") }

  for miss in plan.misses { add_line(edit text, miss_line(miss, log, report)) }
  text
}

// A control character in a name could start a line of its own, or give a terminal a command.
fn add_line(edit text: Text, line: Str) {
  for char in line.chars {
    text.push_char(if char is '\u{0}'..='\u{1f}' | '\u{7f}'..='\u{9f}' { ' ' } else { char })
  }

  text.push('\n')
}

fn step_line(number: Int, step: Step) -> Text {
  "Step {number}: {step.effect.brought_in.with_commas()} in, "
    + "{step.effect.pushed_out.with_commas()} out, {step.passing.with_commas()} would pass"
}

fn adjustment_lines(adjustment: Adjustment) -> List<Text> {
  movement = wording.movement(Pose {}.minus(adjustment.offset))
  if adjustment.given_to is some(side) {
    return adjustment.names()
      .map(name => "  {wording.subject(:alone(side, name))}: {movement} (shared)")
  }

  note = if adjustment.subject is :together(_, _) { " (shared: adjust one side only)" } else { "" }
  ["  {wording.subject(adjustment.subject)}: {movement}{note}"]
}

fn worded(pairing: Pairing<Text>) -> Text { "{pairing.robot} at {pairing.dock}" }

fn miss_line(miss: Miss, log: StopLog, report: Report) -> Text {
  stop = log.stops[miss.row]
  place = wording.movement(report.tolerance.axes_outside(miss.pose))
  var line = "Line {log.lines[miss.row]}: {worded(pairing_of(stop))}, {place}"
  if report.left_out.wild.has(stop) { line.add(" (wild)") }
  if report.left_out.off.has(stop) { line.add(" (far pairing)") }
  if report.tolerance.allows(stop.pose) { line.add(" (passed before)") }
  line
}
