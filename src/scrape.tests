// Picks things out of a film's SVG, for the tests.

// Returns what's between each `start` and the next `end`.
pub fn between(svg: Str, start: Str, end: Str) -> List<Text> {
  svg.split_text(start)[1..].map(rest => Text(rest.cut_text(end).0))
}

// Returns the words of each line that's lettered.
pub fn lettering(svg: Str) -> List<Text> {
  between(svg, "<text ", "</text>").map(line => Text(line.cut('>').1 else panic("a tag ends")))
}

pub fn first_tooltip(svg: Str) -> Text { between(svg, "<title>", "</title>")[0] }

// Returns the ruler's labels from the lowest up, with spaces between them.
pub fn ruler_labels(film: Str) -> Text {
  between(film, "class=\"ruler\"", "</g>").flat_map(ruler => lettering(ruler)).join(" ")
}

// Returns what the cards between the legend and the credits say.
pub fn findings_in(film: Str) -> List<Text> {
  cards = between(film, "class=\"card\"><title>", "</title>")
  copy cards[2..cards.size - 1]
}
