// Reads back what a picture says.

// Returns the words of a picture, or of part of one, with a bar after each piece.
pub fn words_of(source: Str) -> Text {
  source.lines()
    .filter_map(line => line.strip_suffix("</text>"))
    .map(line => "{line.cut_last('>').1 else ""}|")
    .join("")
}
