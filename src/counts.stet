// The count table: the pairs in each zone, and what became of every reading.
import markup
import unicode
import unicode/wrapping
import ./palette
import ./study { Fate, Study }
import ./svg { Font, Rect }
import ./logs { Side }

pub const row_padding = 14.0
pub const first_baseline = 20.0
const line_height = 16.0
const column_width = 80.0

data Row { label: Text, note: Text = "", swatch: Text? = none, cells: [Text; 2] }

data Table { header: Row, rows: List<Row>, total: Row }

// Only all of the pairs show as 100%, and only none of them as 0%.
pub fn share(count: Int, total: Int) -> Text {
  if total == 0 { return "–" }
  tenths = (2000 * count + total) / (2 * total)
  if tenths == 0 and count > 0 { return "<0.1%" }
  if tenths == 1000 and count < total { return ">99.9%" }
  "{tenths / 10}.{tenths % 10}%"
}

fn zone_table(study: Study) -> Table {
  // Each zone has a row with its own name, color and count, and one more row has the other pairs.
  claim result.rows.size == study.grid.zones.size + 1
  claim every severity, zone in study.grid.zones {
    row = result.rows[severity]
    row.label == zone.name
      and row.swatch == palette.zone_color(severity, study.grid.zones.size)
      and row.cells[0] == study.count_in(severity).with_commas()
  }

  claim result.rows[study.grid.zones.size].cells[0] == study.count_in(none).with_commas()
  claim result.total.cells[0] == study.points().size.with_commas()

  total = study.points().size
  var rows = List<Row>()
  for severity, zone in study.grid.zones {
    count = study.count_in(severity)
    swatch = palette.zone_color(severity, study.grid.zones.size)
    rows.push(Row {
      label: zone.name,
      note: zone.meaning,
      swatch,
      cells: [count.with_commas(), share(count, total)],
    })
  }

  outside = study.count_in(none)
  rows.push(Row {
    label: "Outside every zone",
    swatch: "white",
    cells: [outside.with_commas(), share(outside, total)],
  })

  Table {
    header: Row { label: "Zone", cells: ["Pairs", "Share"] },
    rows,
    total: Row { label: "All plotted pairs", cells: [total.with_commas(), share(total, total)] },
  }
}

table fate_label(fate: Fate) -> Str {
  :plotted             => "In a plotted pair"
  :high                => "Reported only as high"
  :low                 => "Reported only as low"
  :partner_high_or_low => "Number paired with a high or low"
  :unpaired_number     => "Number with no partner"
}

fn reading_table(study: Study) -> Table {
  claim result.rows.size == Fate.all.size
  claim every column, side in Side.all {
    result.total.cells[column] == study.log(side).size.with_commas()
      and every at, fate in Fate.all {
        result.rows[at].label == fate_label(fate)
          and result.rows[at].cells[column]
            == study.fates(side).count(found => found == fate).with_commas()
      }
  }

  fates = [study.fates(:meter), study.fates(:reference)]
  rows = Fate.all.map(fate => Row {
    label: fate_label(fate),
    cells: [
      fates[0].count(found => found == fate).with_commas(),
      fates[1].count(found => found == fate).with_commas(),
    ],
  })

  Table {
    header: Row { label: "Reading", cells: ["Meter", "Reference"] },
    rows,
    total: Row {
      label: "All readings",
      cells: [study.meter.size.with_commas(), study.reference.size.with_commas()],
    },
  }
}

// The space for the table, which grows downward as it's drawn.
pub data Column { left: F64, right: F64, bottom: F64, drawing: Html = "" }

// Breaks a line that's too wide between the characters that a person sees, so each keeps its
// accents.
fn break_to_fit(line: Str, font: Font) -> List<Text> {
  if font.safe_width_of(line) <= font.room { return [line] }
  var lines = List<Text>(), filled = 0.0
  for character in unicode.graphemes(line) {
    width = font.safe_width_of(character)
    if lines.is_empty() or filled + width > font.room {
      lines.push("")
      filled = 0.0
    }

    lines[lines.size - 1].add(character)
    filled += width
  }

  lines
}

// Prose fits by the usual estimate. Other text is measured with more care, and a word is broken
// only if it's wider than a line.
fn wrap(text: Str, font: Font) -> List<Text> {
  lines = wrapping.at_spaces(text, font.room, word => font.width_of(word))
  if lines.all(line => font.safe_width_of(line) <= font.room) { return lines }
  wrapping
    .at_spaces(text, font.room, word => font.safe_width_of(word))
    .flat_map(line => break_to_fit(line, font))
}

pub fn Column.add_wrapped(edit self, left: F64, text: Str, font: Font) {
  if text.is_blank() { return }
  for line in wrap(text, font) {
    @drawing.add(svg.text(left, @bottom + first_baseline, line, font))
    @bottom += line_height
  }
}

fn Column.add_row(edit self, row: Row, font: Font, rule_color: Str) {
  baseline = @bottom + first_baseline
  var left = @left
  if row.swatch is some(color) {
    @drawing.add(
      svg.rect(Rect { left, top: @bottom + 7.0, width: 16.0, height: 16.0 }, color, svg.faint_ink)
    )
    left += 26.0
  }

  cell_font = Font { ..font, anchor: :end, room: column_width - 4.0 }
  room = @right - 2.0 * column_width - left
  @add_wrapped(left, row.label, Font { ..font, room })
  @drawing.add(svg.text(@right - column_width, baseline, row.cells[0], cell_font))
  @drawing.add(svg.text(@right, baseline, row.cells[1], cell_font))
  @add_wrapped(left, row.note, Font { size: 12.0, color: svg.faint_ink, room })
  @bottom += row_padding
  @drawing.add(svg.line(@left, @bottom, @right, @bottom, rule_color))
}

fn Column.add_table(edit self, title: Str, counts: Table) {
  @drawing.add(svg.heading(@left, @bottom + 16.0, title))
  @bottom += 30.0
  @add_row(counts.header, Font { color: svg.faint_ink }, svg.faint_ink)
  for row in counts.rows { @add_row(row, Font {}, svg.rule_color) }
  @add_row(counts.total, Font { is_bold: true }, "none")
}

pub fn draw(study: Study, left: F64, right: F64, top: F64) -> Column {
  var column = Column { left, right, bottom: top }
  column.add_table("Pairs by zone", zone_table(study))
  column.bottom += 24.0
  column.add_table("Where every reading went", reading_table(study))
  column
}
