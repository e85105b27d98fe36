// Draws headings, wrapped text and the rows of tables, each below the last.
import markup
import ./line_breaks
import ./svg { Font, Rect }

pub const line_height = 16.0
const first_baseline = 20.0
const row_padding = 14.0
const swatch_room = 26.0

// A part of the page that grows downward as it's drawn.
pub data Column { left: F64, right: F64, bottom: F64, drawing: Html = "" }

pub fn Column.width(self) -> F64 { @right - @left }

// The note goes under the label, and the swatch is the color of a square before it.
pub data Row { label: Text, note: Text = "", swatch: Text? = none, cells: List<Text> }

pub data RowStyle {
  cell_width: F64,
  left_indent: F64 = 0.0,
  right_indent: F64 = 0.0,
  font: Font = Font {},
  rule_color: Str = svg.rule_color,
  is_shaded: Bool = false,
}

pub fn Column.add_heading(edit self, words: Str) {
  @drawing.add(svg.heading(@left, @bottom + 16.0, words))
  @bottom += 20.0
}

fn Column.add_lines(edit self, left: F64, lines: [Text], font: Font) {
  for line in lines {
    @drawing.add(svg.text(left, @bottom + first_baseline, line, font))
    @bottom += line_height
  }
}

pub fn Column.add_wrapped(edit self, text: Str, font: Font) {
  fitted = Font { ..font, room: @width() }
  @add_lines(@left, line_breaks.wrap(text, fitted), fitted)
}

// Shades the space that's about to be drawn in, and puts a bar beside it.
fn Column.shade(edit self, height: F64) {
  area = Rect { left: @left, top: @bottom, width: @width(), height }
  @drawing.add(svg.rect(area, "#e4e4e4"))
  @drawing.add(svg.rect(Rect { ..area, width: 5.0 }, svg.ink))
}

// The cells are at the right, and the label and the note wrap in the room that they leave.
pub fn Column.add_row(edit self, row: Row, style: RowStyle) {
  (left, top) = (@left + style.left_indent, @bottom)
  label_left = if row.swatch is none { left } else { left + swatch_room }
  cells_left = @right - style.right_indent - F64(row.cells.size) * style.cell_width

  label_font = Font { ..style.font, room: cells_left - label_left }
  note_font = Font { size: 12.0, color: svg.faint_ink, room: label_font.room }
  cell_font = Font { ..style.font, anchor: :end, room: style.cell_width - 4.0 }
  label = line_breaks.wrap(row.label, label_font)
  note = line_breaks.wrap(row.note, note_font)

  if style.is_shaded {
    @shade(F64(label.size + note.size) * line_height + row_padding)
  }

  if row.swatch is some(color) {
    square = Rect { left, top: top + 7.0, width: 16.0, height: 16.0 }
    @drawing.add(svg.rect(square, color, svg.faint_ink))
  }

  @add_lines(label_left, label, label_font)
  for at, cell in row.cells {
    right = cells_left + F64(at + 1) * style.cell_width
    @drawing.add(svg.text(right, top + first_baseline, cell, cell_font))
  }

  @add_lines(label_left, note, note_font)
  @bottom += row_padding
  @drawing.add(svg.line(@left, @bottom, @right, @bottom, style.rule_color))
}
