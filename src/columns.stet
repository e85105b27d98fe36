// Draws text down the page.
import markup
import ./line_breaks
import ./svg { Font }

pub const row_padding = 14.0
pub const first_baseline = 20.0
pub const line_height = 16.0

// A part of the page that grows downward as it's drawn.
pub data Column { left: F64, right: F64, bottom: F64, drawing: Html = "" }

pub fn Column.add_wrapped(edit self, left: F64, text: Str, font: Font) {
  if text.is_blank() { return }
  for line in line_breaks.wrap(text, font) {
    @drawing.add(svg.text(left, @bottom + first_baseline, line, font))
    @bottom += line_height
  }
}
