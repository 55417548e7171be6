// The key to the plots.
import markup
import vectors { vec2 }
import ./plot { Mark }
import ./svg

pub const height = 26

// Each symbol is drawn around the origin. The widths are of the labels, which SVG can't measure.
type Entry { symbol: List<Html>, label: Text, width: Int }

pub fn draw() -> List<Html> {
  origin = vec2(0.0, 0.0)
  marks = Mark.all.map(mark => Entry {
    symbol: [
      svg.path("M0 3v-10", "tick {mark.name}"),
      svg.path("M0 3{mark.shape}", "stop {mark.name}"),
    ],
    label: mark.label,
    width: 24 + 4 * mark.label.size,
  })

  shapes = [
    Entry {
      symbol: [svg.rectangle(-7.0, -7.0, 14.0, 14.0, "tolerance")],
      label: "Tolerance",
      width: 70,
    },
    Entry {
      symbol: [svg.circle(origin, 8.0, "enclosing")],
      label: "Smallest circle around the stops",
      width: 190,
    },
    Entry {
      symbol: plot.arrow(vec2(-9.0, 0.0), vec2(9.0, 0.0)),
      label: "Its own fitted offset",
      width: 130,
    },
    Entry {
      symbol: [svg.ellipse(origin, 10.0, 5.0, -30.0, "scatter")],
      label: "Its scatter (about 95%), without its partners’ offsets",
      width: 290,
    },
  ]

  row(marks + shapes)
}

// This is a second row, for a trial that has stops that were left out of the fit.
pub fn draw_pointer() -> List<Html> {
  row([
    Entry {
      symbol: [svg.path(plot.pointer(vec2(0.0, 0.0), vec2(0.0, 1.0)), "pointer")],
      label: "A stop beyond the rim, in this direction. It was left out of the fit, and doesn’t set the scale",
      width: 480,
    },
  ])
}

fn row(entries: [Entry]) -> List<Html> {
  var parts = List<Html>(), x = 10
  for entry in entries {
    parts.push(svg.moved(x, height / 2, entry.symbol + [svg.text(15, 4, "", entry.label)]))
    x += entry.width + 32
  }

  parts
}
