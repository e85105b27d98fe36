// Breaks text into lines that fit a font's room.
import unicode
import unicode/wrapping
import ./svg { Font }

// Breaks a line that's too wide between the characters that a person sees, so each keeps its
// accents.
fn break_to_fit(line: Str, font: Font) -> List<Text> {
  if font.width_of_any_text(line) <= font.room { return [line] }
  var lines = List<Text>(), filled = 0.0
  for character in unicode.graphemes(line) {
    width = font.width_of_any_text(character)
    if lines.is_empty() or filled + width > font.room {
      lines.push("")
      filled = 0.0
    }

    lines[lines.size - 1].add(character)
    filled += width
  }

  lines
}

// Text is wrapped as prose, unless one of those lines could turn out too wide. A word is broken
// only if it's wider than a line.
pub fn wrap(text: Str, font: Font) -> List<Text> {
  if text.is_blank() { return [] }
  lines = wrapping.at_spaces(text, font.room, word => font.width_of_prose(word))
  if lines.all(line => font.width_of_any_text(line) <= font.room) { return lines }
  wrapping
    .at_spaces(text, font.room, word => font.width_of_any_text(word))
    .flat_map(line => break_to_fit(line, font))
}
