// The few pieces of SVG that the sheet and its plots are made of.
import markup
import vectors { Vec2 }

// A place in pixels, to the right and down.
pub type Point = Vec2<F64>

const style: Html = embed "style.html"

pub fn text(x: Int, y: Int, class: Str, words: Str) -> Html {
  "<text x='{x}' y='{y}' class='{class}'>{words}</text>\n"
}

pub fn squeezed_text(x: Int, y: Int, width: Int, class: Str, words: Str) -> Html {
  "<text x='{x}' y='{y}' textLength='{width}' lengthAdjust='spacingAndGlyphs' class='{class}'>{words}</text>\n"
}

pub fn document(width: Int, height: Int, title: Str, body: [Html]) -> Text {
  page: Html = """
    <svg xmlns='http://www.w3.org/2000/svg' width='{width}' height='{height}' viewBox='0 0 {width} {height}'>
    <title>{title}</title>
    {style}<rect width='{width}' height='{height}' class='paper'/>
    {body}</svg>

    """
  page.xml()
}

pub fn moved(x: Int, y: Int, body: [Html]) -> Html {
  "<g transform='translate({x} {y})'>\n{body}</g>\n"
}

pub fn rectangle(x: F64, y: F64, width: F64, height: F64, class: Str) -> Html {
  size = (number(width), number(height))
  "<rect x='{number(x)}' y='{number(y)}' width='{size.0}' height='{size.1}' class='{class}'/>\n"
}

pub fn circle(center: Point, radius: F64, class: Str) -> Html {
  "<circle cx='{number(center.x)}' cy='{number(center.y)}' r='{number(radius)}' class='{class}'/>\n"
}

// It runs clockwise, and is long if it's over half of its circle.
pub fn arc(from: Point, to: Point, radius: F64, is_long: Bool, class: Str) -> Html {
  size = number(radius)
  path("M{pair(from)}A{size} {size} 0 {if is_long { 1 } else { 0 }} 1 {pair(to)}", class)
}

pub fn ellipse(center: Point, long: F64, short: F64, degrees: F64, class: Str) -> Html {
  placement = "translate({pair(center)}) rotate({number(degrees)})"
  "<ellipse transform='{placement}' rx='{number(long)}' ry='{number(short)}' class='{class}'/>\n"
}

pub fn path(steps: Str, class: Str) -> Html {
  if steps.is_empty() { "" } else { "<path class='{class}' d='{steps}'/>\n" }
}

pub fn pair(point: Point) -> Text { "{number(point.x)} {number(point.y)}" }

// A hundredth of a pixel is fine enough to zoom in on.
fn number(pixels: F64) -> F64 { pixels.round_to(2) + 0.0 }
