// The few pieces of SVG that the sheet and its plots are made of.
import markup

const style: Html = embed "style.html"

pub fn text(x: Int, y: Int, class: Str, words: Str) -> Html {
  "<text x='{x}' y='{y}' class='{class}'>{words}</text>\n"
}

pub fn document(width: Int, height: Int, title: Str, body: [Html]) -> Text {
  page: Html = """
    <svg xmlns='http://www.w3.org/2000/svg' width='{width}' height='{height}' viewBox='0 0 {width} {height}'>
    <title>{title}</title>
    {style}<rect width='{width}' height='{height}' class='paper'/>
    {body}</svg>

    """
  page.xml()
}
