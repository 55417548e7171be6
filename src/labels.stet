// Fits the name of a robot, a dock or a group onto its card, or its row of the ranking.
import markup
import unicode
import ./suspects { Subject }
import ./svg
import ./wording

const room_in_pixels = 248
const room_in_letters = 33

// `counts` has how many subjects each label would stand for, once it's shortened.
pub type Labels { counts: Map<Text, Int> = Map() }

pub fn Labels.of(subjects: [Subject]) -> Labels {
  var labels = Labels {}
  for subject in subjects { labels.counts.increment(short_label(subject)) }
  labels
}

// A long label is set smaller, and a longer one is shortened. If it would then read like another,
// it's squeezed in whole.
pub fn Labels.draw(self, x: Int, y: Int, tone: Str, subject: Subject) -> Html {
  (whole, short) = (wording.subject(subject), short_label(subject))
  class = if unicode.display_width(whole) > 26 { "name small{tone}" } else { "name{tone}" }
  if short != whole and @counts[short] > 1 {
    svg.squeezed_text(x, y, room_in_pixels, class, whole)
  } else {
    svg.text(x, y, class, short)
  }
}

// Each name is shortened by itself, so that a robot and a dock never read as one.
fn short_label(subject: Subject) -> Text {
  whole = wording.subject(subject)
  if unicode.display_width(whole) <= room_in_letters { return whole }
  wording.subject(match subject {
    :alone(side, name) => :alone(side, shortened(name, 27))
    :together(robots, docks) =>
      :together(robots.map(it => shortened(it, 15)), docks.map(it => shortened(it, 15)))
  })
}

// Drops the middle, since serial numbers tend to differ at the end.
fn shortened(name: Str, length: Int) -> Text {
  if unicode.display_width(name) <= length { return name }
  unicode.truncate(name, length - length / 2) + unicode.truncate_start(name, length / 2, "")
}
