// Reads back what a picture says.

// Returns the words of a picture, or of part of one, with a bar after each piece.
pub fn words_of(source: Str) -> Text {
  source.lines()
    .filter_map(line => line.strip_suffix("</text>"))
    .map(line => "{line.cut_last('>').1 else ""}|")
    .join("")
}

// Returns the source of the card with this title.
pub fn card_of(picture: Str, title: Str) -> Text {
  (_, some(rest)) = picture.cut_text("<title>{title}</title>") else panic("no card for {title}")
  rest.cut_text("<title>").0
}

// Returns the titles of the cards that blame their subject.
pub fn warned_of(picture: Str) -> Text {
  cards = picture.split_text("<title>").list()
  cards[2..]
    .filter(card => card.contains("class='warning'"))
    .map(card => card.cut('<').0)
    .join(", ")
}
