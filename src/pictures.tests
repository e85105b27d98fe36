// Helpers for the tests that read an SVG.

// Returns what follows the first `start`, up to the next `end`.
pub fn text_between(text: Str, start: Str, end: Str) -> Text {
  rest = text.cut_text(start).1 else panic("there's no {start}")
  rest.cut_text(end).0
}

// Returns the elements in the layer of dots that has this id.
pub fn layer(picture: Str, id: Str) -> List<Text> {
  text_between(picture, "<g id='{id}'", "</g>").lines()[1..].map(line => "{line}")
}

// Returns the words of each text element in an SVG, joined by bars.
pub fn texts_in(picture: Str) -> Text {
  pieces = picture.split_text("</text>").list()
  pieces[..pieces.size - 1]
    .map(piece => piece.cut_last('>').1 else panic("a tag comes first"))
    .join("|")
}

// A text element of an SVG.
pub data Label { x: F64, y: F64, size: F64, words: Text }

fn attribute(element: Str, name: Str) -> F64 {
  text_between(element, " {name}='", "'").to_float() else panic("{name} isn't a number")
}

pub fn labels_in(picture: Str) -> List<Label> {
  picture.lines().filter(line => line.starts_with("<text")).map(element => Label {
    x: attribute(element, "x"),
    y: attribute(element, "y"),
    size: attribute(element, "font-size"),
    words: texts_in(element),
  })
}
