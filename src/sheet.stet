// Lays out the whole picture.
import markup
import ./corrections { Correction }
import ./findings { Finding, Report }
import ./labels { Labels }
import ./legend
import ./plot { Scale }
import ./pose { Pose, Tolerance }
import ./suspects { Subject }
import ./svg
import ./verdict { Offset }
import ./wording

const margin = 30
const gap = 12
const columns = 4
const card_width = 276
const line_height = 16
const width = 2 * margin + columns * card_width + (columns - 1) * gap

table Section | title: Str {
  robots      | "Robots"
  docks       | "Docks"
  together    | "Robots and docks together"
}

table Section.of(subject: Subject) -> Section {
  :alone(:robot, _) => :robots
  :alone(:dock, _)  => :docks
  :together(_, _)   => :together
}

// The picture so far, which grows down the page.
type Page { parts: List<Html> = [], height: Int = margin }

fn Page.add(edit self, height: Int, parts: [Html]) {
  @parts.push(svg.moved(margin, @height, parts))
  @height += height
}

fn Page.add_line(edit self, class: Str, words: Str) { @add(20, [svg.text(0, 14, class, words)]) }

fn Page.add_heading(edit self, words: Str) { @add(46, [svg.text(0, 34, "heading", words)]) }

pub fn draw(report: Report) -> Text {
  title = "Robot docking: {wording.pass_count(report.tally)}"
  var page = Page {}
  page.add(34, [svg.text(0, 22, "title", title)])
  page.add_line("lead", wording.summary(report))
  page.add_line("quiet", wording.tolerance_limits(report.tolerance))
  if report.wild_count > 0 {
    page.add_line("warning", wording.wild_stops(report.wild_count))
  }

  if report.off_count > 0 {
    page.add_line("warning", wording.off_pairings(report.off_count, report.off_pairing_count))
  }

  names = Labels.of(report.findings.map(it => it.subject))
  add_ranking(edit page, report, names)
  page.add_heading("How to read the plots")
  page.add_line("quiet", wording.how_to_read(plot.tick_gain(report.tolerance)))
  page.add(legend.height, legend.draw())
  if report.wild_count + report.off_count > 0 { page.add(legend.height, legend.draw_pointer()) }
  add_cards(edit page, report, names)
  svg.document(width, page.height + margin, title, page.parts)
}

fn add_ranking(edit page: Page, report: Report, names: Labels) {
  page.add_heading("Corrections, by the failed stops that each alone would have brought inside")
  best = report.ranking.first() else {
    reason = if report.tally.failed == 0 { "No stop failed." } else { "None would have helped." }
    return page.add_line("", reason)
  }

  page.add(22, [
    svg.text(Column.subject.x, 14, "quiet", "Correct"),
    svg.text(Column.movement.x, 14, "quiet", "By moving its stops"),
    svg.text(Column.brought_in.x, 14, "quiet", "Brought inside"),
    svg.text(Column.pushed_out.x, 14, "quiet end", "Pushed outside"),
  ])
  offsets = Map.of(report.findings, finding => (finding.subject, finding.offset))
  for at, correction in report.ranking {
    offset = offsets[correction.subject]
    page.add(32, ranking_row(at + 1, correction, offset, best.brought_in, names))
  }
}

table Column | x: Int {
  rank       | 30
  subject    | 44
  movement   | 300
  brought_in | 760
  pushed_out | 1126
}

fn ranking_row(
  rank: Int,
  correction: Correction,
  offset: Offset,
  most_brought_in: Int,
  names: Labels,
) -> List<Html> {
  bar_length = 210 * correction.brought_in / max(most_brought_in, 1)
  tone = if offset.is_clear() { "" } else { " faint" }
  [
    svg.rectangle(0.0, 0.0, F64(width - 2 * margin), 28.0, "card"),
    svg.text(Column.rank.x, 19, "quiet end", "{rank}"),
    names.draw(Column.subject.x, 19, tone, correction.subject),
    svg.text(Column.movement.x, 19, "", wording.movement(Pose {}.minus(correction.offset))),
    svg.text(
      Column.brought_in.x - 12,
      19,
      "small quiet end",
      wording.caveat(correction.subject, offset),
    ),
    svg.rectangle(F64(Column.brought_in.x), 7.0, F64(bar_length), 14.0, "bar{tone}"),
    svg.text(Column.brought_in.x + bar_length + 6, 19, "name", correction.brought_in.with_commas()),
    svg.text(Column.pushed_out.x, 19, "end", correction.pushed_out.with_commas()),
  ]
}

// Every card leaves room for the longest verdict, so that their targets line up.
type Layout { verdict_lines: Int }

fn Layout.target_top(self) -> Int { 54 + line_height * @verdict_lines }

fn Layout.target_bottom(self) -> Int { @target_top() + 2 * plot.radius }

fn Layout.card_height(self) -> Int { @target_bottom() + 68 }

fn add_cards(edit page: Page, report: Report, names: Labels) {
  verdict_lines = report.findings.map(it => wording.verdict(it).size).max()
    else panic("a trial has at least one group")
  layout = Layout { verdict_lines }
  usual = usual_scale(report)
  for section in Section.all {
    cards = report.findings
      .filter(finding => Section.of(finding.subject) == section)
      .map(finding => card(finding, report.tolerance, usual, layout, names))
    if cards.is_empty() { continue }

    page.add_heading(section.title)
    for row in cards.chunks(columns) {
      placed = List.filled_by(row.size, at => svg.moved(at * (card_width + gap), 0, row[at]))
      page.add(layout.card_height() + gap, placed)
    }
  }
}

// Plots share a scale so that they can be compared, but one that's far off mustn't shrink them all.
// A visitor's plot has no say, since it needs no room for its stop and would seem the tightest.
fn usual_scale(report: Report) -> Scale {
  needed = report.findings.filter_map(finding => {
    if finding.around_evidence is none { none } else { Scale.to_fit(finding, report.tolerance) }
  })

  tightest = needed.min_by(scale => scale.reach) else panic("a trial has at least one group")
  needed.filter(scale => scale.reach <= 3.0 * tightest.reach).max_by(scale => scale.reach)
    else panic("the tightest scale is among them")
}

fn card(
  finding: Finding,
  tolerance: Tolerance,
  usual: Scale,
  layout: Layout,
  names: Labels,
) -> List<Html> {
  needed = Scale.to_fit(finding, tolerance)
  is_zoomed_out = needed.reach > usual.reach
  scale = if is_zoomed_out { needed } else { usual }
  target = plot.target(finding, tolerance, scale)
  name = wording.subject(finding.subject)
  var parts: List<Html> = [
    "<title>{name}</title>\n",
    svg.rectangle(0.0, 0.0, F64(card_width), F64(layout.card_height()), "card"),
    names.draw(14, 24, "", finding.subject),
    svg.text(14, 42, "", wording.pass_count(finding.tally)),
  ]
  for at, line in wording.verdict(finding) {
    parts.push(
      svg.text(
        14,
        59 + line_height * at,
        if finding.is_at_fault() { "warning" } else { "quiet" },
        line,
      )
    )
  }

  if finding.wild_count > 0 {
    parts.push(
      svg.text(card_width - 14, 42, "small quiet end", wording.wild_count(finding.wild_count))
    )
  }

  parts.push(svg.moved(card_width / 2, layout.target_top() + plot.radius, target))
  for at, (label, figures) in wording.figures(finding, tolerance) {
    y = layout.target_bottom() + 22 + line_height * at
    parts.append([svg.text(14, y, "small quiet", label), svg.text(58, y, "small", figures)])
  }

  if is_zoomed_out {
    parts.push(svg.text(14, layout.target_bottom(), "tiny warning", "zoomed out"))
  }

  parts
}
