// Lays out the whole picture.
import ./pose { Tolerance }
import ./svg
import ./tally { Tally }
import ./trial { Stop }
import ./wording

const width = 1200
const margin = 30

pub fn draw(stops: [Stop], tolerance: Tolerance) -> Text {
  title = "Robot docking: {wording.pass_count(Tally.of(stops, tolerance))}"
  svg.document(width, 100, title, [
    svg.text(margin, 52, "title", title),
    svg.text(margin, 76, "quiet", wording.tolerance_limits(tolerance)),
  ])
}
