import unicode
import ./pictures { labels_in, texts_in }
import ./samples { study_of }
import ./shapes { three_zones }

fn drawn(study: Study) -> Column { draw(study, 0.0, 420.0, 0.0) }

test "the table shows every count" {
  shown = texts_in(
    drawn(study_of("100,100 100,110 90,90 100,120 100,50 300,300 190,HI ,HI LO,9 ,7 ,8 9,")).drawing
      .text()
  )
  expect shown
    == [
      "Pairs by zone",
      "Zone|Pairs|Share",
      "Good|3|50.0%|Within 20%",
      "Low|1|16.7%",
      "High|1|16.7%",
      "Outside every zone|1|16.7%",
      "All plotted pairs|6|100.0%",
      "Where every reading went",
      "Reading|Meter|Reference",
      "In a plotted pair|6|6",
      "Reported only as high|2|0",
      "Reported only as low|0|1",
      "Number paired with a high or low|1|1",
      "Number with no partner|2|1",
      "All readings|11|9",
    ].join("|")
}

test "rounding never hides a pair" {
  expect share(1, 5_000) == "<0.1%" and share(4_999, 5_000) == ">99.9%"
  expect share(0, 5_000) == "0.0%" and share(5_000, 5_000) == "100.0%"
  expect share(1, 1_000) == "0.1%" and share(999, 1_000) == "99.9%"
  expect share(1, 16) == "6.3%" and share(0, 0) == "–"
}

test "a long name or meaning wraps, and makes the table taller" {
  wordy = drawn(study_of("", three_zones.replace(each("Good", "Within 20%"), "word ".repeat(40))))
  expect wordy.drawing.text().count("word") == 40
  expect wordy.bottom > drawn(study_of("")).bottom + 3.0 * line_height
}

test "a meaning in Japanese runs over several lines, at the usual size" {
  meaning = "臨床的に正確であり治療の判断に影響を与えない範囲の誤差を示す領域です。"
    + "基準値との差が十五パーセント以内のものを含みます。"
  picture = drawn(study_of("", three_zones.replace("Within 20%", meaning))).drawing.text()
  lines = labels_in(picture).filter(label => meaning.contains(label.words))
  expect lines.map(line => line.size) == [12.0, 12.0, 12.0, 12.0]
  expect lines.map(line => line.words).join("") == meaning
}

// What a person sees as one character, and its width in ems in a typeface such as Arial.
table Glyph      | text: Str                    | ems: F64 {
  digit          | "7"                          | 0.556
  narrow         | "i"                          | 0.222
  broad          | "m"                          | 0.833
  broad_capital  | "W"                          | 0.944
  at_sign        | "@"                          | 1.015
  hyphen         | "-"                          | 0.333
  soft_hyphen    | "\u{ad}"                     | 0.0
  no_break_space | "\u{a0}"                     | 0.278
  accented       | "e\u{323}\u{302}"            | 0.556
  cyrillic       | "Ж"                          | 0.923
  kanji          | "臨"                         | 1.0
  voiced_kana    | "\u{304b}\u{3099}"           | 1.0
  full_stop      | "。"                         | 1.0
  joined_emoji   | "\u{1f469}\u{200d}\u{1f52c}" | 1.0
}

type RunLength = Int where 1 <= it <= 60
type Room = Int where 200 <= it <= 1200

fn without_spaces(text: Str) -> Text { unicode.words(text).join("") }

// Both tables draw all of their names and notes this way.
test "any text is drawn whole, at its own size, and inside its room" (
  runs: List<(Glyph, RunLength, Bool)>,
  room: Room,
  is_bold: Bool,
) {
  text = runs
    .map(((glyph, length, has_space)) => glyph.text.repeat(length) + " ".repeat(Int(has_space)))
    .join("")
  var column = Column { left: 0.0, right: F64(room), bottom: 0.0 }
  column.add_wrapped(0.0, text, Font { is_bold, room: F64(room) })

  lines = labels_in(column.drawing.text())
  expect lines.map(line => without_spaces(line.words)).join("") == without_spaces(text)
  expect column.bottom == 16.0 * F64(lines.size)
  for at, line in lines {
    expect line.size == 13.0 and line.y == 20.0 + 16.0 * F64(at)

    var ems = 0.278 * F64(line.words.count(" ")), fragments = line.words.replace(" ", "")
    for glyph in Glyph.all {
      ems += glyph.ems * F64(fragments.count(glyph.text))
      fragments = fragments.replace(glyph.text, "")
    }

    expect fragments == "" and ems * line.size <= F64(room)
  }
}
