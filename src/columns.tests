import unicode
import ./pictures { labels_in }

// What a person sees as one character, and its width in ems in a typeface such as Arial.
table Glyph      | text: Str                    | ems: F64 {
  digit          | "7"                          | 0.556
  narrow         | "i"                          | 0.222
  broad          | "m"                          | 0.833
  broad_capital  | "W"                          | 0.944
  at_sign        | "@"                          | 1.015
  hyphen         | "-"                          | 0.333
  soft_hyphen    | "\u{ad}"                     | 0.0
  no_break_space | "\u{a0}"                     | 0.278
  accented       | "e\u{323}\u{302}"            | 0.556
  cyrillic       | "Ж"                          | 0.923
  kanji          | "臨"                         | 1.0
  voiced_kana    | "\u{304b}\u{3099}"           | 1.0
  full_stop      | "。"                         | 1.0
  joined_emoji   | "\u{1f469}\u{200d}\u{1f52c}" | 1.0
}

type RunLength = Int where 1 <= it <= 60
type Room = Int where 200 <= it <= 1200

fn without_spaces(text: Str) -> Text { unicode.words(text).join("") }

// Both tables draw all of their names and notes this way.
test "any text is drawn whole, at its own size, and inside its room" (
  runs: List<(Glyph, RunLength, Bool)>,
  room: Room,
  is_bold: Bool,
) {
  text = runs
    .map(((glyph, length, has_space)) => glyph.text.repeat(length) + " ".repeat(Int(has_space)))
    .join("")
  var column = Column { left: 0.0, right: F64(room), bottom: 0.0 }
  column.add_wrapped(text, Font { is_bold })

  lines = labels_in(column.drawing.text())
  expect lines.map(line => without_spaces(line.words)).join("") == without_spaces(text)
  expect column.bottom == 16.0 * F64(lines.size)
  for at, line in lines {
    expect line.size == 13.0 and line.y == 20.0 + 16.0 * F64(at)

    var ems = 0.278 * F64(line.words.count(" ")), fragments = line.words.replace(" ", "")
    for glyph in Glyph.all {
      ems += glyph.ems * F64(fragments.count(glyph.text))
      fragments = fragments.replace(glyph.text, "")
    }

    expect fragments == "" and ems * line.size <= F64(room)
  }
}
