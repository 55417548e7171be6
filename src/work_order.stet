// Writes a plan out as a work order, in plain text.
import ./findings { Report }
import ./plan { Miss, Plan }
import ./trial { StopLog }
import ./wording

pub fn write(log: StopLog, report: Report, plan: Plan) -> Text {
  var text = ""
  add_line(edit text, wording.pass_count(report.tally))
  for miss in plan.misses { add_line(edit text, miss_line(miss, log, report)) }
  text
}

// A control character in a name could start a line of its own, or give a terminal a command.
fn add_line(edit text: Text, line: Str) {
  for char in line.chars {
    text.push_char(if char is '\u{0}'..='\u{1f}' | '\u{7f}'..='\u{9f}' { ' ' } else { char })
  }

  text.push('\n')
}

fn pairing(robot: Str, dock: Str) -> Text { "{robot} at {dock}" }

fn miss_line(miss: Miss, log: StopLog, report: Report) -> Text {
  stop = log.stops[miss.row]
  place = wording.movement(report.tolerance.axes_outside(miss.pose))
  var line = "Line {log.lines[miss.row]}: {pairing(stop.robot, stop.dock)}, {place}"
  if report.left_out.wild.has(stop) { line.add(" (wild)") }
  if report.left_out.off.has(stop) { line.add(" (far pairing)") }
  line
}
