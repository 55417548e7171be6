// Reads back what the program makes of a made-up trial.
import ./findings { Finding, Report }
import ./made_up { swapped }
import ./pose { Tolerance }
import ./searches/repeats
import ./searches/strays
import ./suspects { Subject }
import ./trial { Stop }
import ./wording

pub const tolerance = Tolerance { forward: 10_000, left: 10_000, turn: 1000 }

pub fn report_of(stops: [Stop]) -> Report { Report.of(stops, tolerance) }

pub fn at_fault(report: Report) -> List<Subject> {
  report.findings.filter(it => it.is_at_fault()).map(it => it.subject)
}

// Returns the titles of those at fault, such as "Robot R2, Dock D3".
pub fn blamed(stops: [Stop]) -> Text { at_fault(report_of(stops)).map(wording.subject).join(", ") }

pub fn card(stops: [Stop], title: Str) -> Finding {
  report_of(stops).findings.first_where(it => wording.subject(it.subject) == title)
    else panic("no card for {title}")
}

// Returns how many micrometers long each stop is that the search finds. It has to find the same
// with the robots and the docks swapped.
pub fn wild_among(stops: [Stop], search: fn([Stop]) -> Set<Stop>) -> List<Int> {
  [found, mirrored] = [copy stops, swapped(stops)].map(trial => {
    wild = search(trial)
    trial.filter(stop => wild.has(stop)).map(stop => stop.pose.forward).sorted()
  }) else panic("there are two")

  expect found == mirrored
  found
}

// What two of the searches find, with no help from the other three.
pub fn strays_and_odd_repeats(stops: [Stop]) -> Set<Stop> {
  strayed = strays.find(stops, tolerance)
  strayed.union(repeats.find(stops, strayed, tolerance))
}
