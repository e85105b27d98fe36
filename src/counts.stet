// The count table: the pairs in each zone, and what became of every reading.
import ./columns { Column, first_baseline, row_padding }
import ./palette
import ./shares
import ./study { Fate, Study }
import ./svg { Font, Rect }
import ./logs { Side }

const column_width = 80.0

data Row { label: Text, note: Text = "", swatch: Text? = none, cells: [Text; 2] }

data Table { header: Row, rows: List<Row>, total: Row }

fn zone_table(study: Study) -> Table {
  // Each zone has a row with its own name, color and count, and one more row has the other pairs.
  claim result.rows.size == study.grid.zones.size + 1
  claim every severity, zone in study.grid.zones {
    row = result.rows[severity]
    row.label == zone.name
      and row.swatch == palette.zone_color(severity, study.grid.zones.size)
      and row.cells[0] == study.count_in(severity).with_commas()
  }

  claim result.rows[study.grid.zones.size].cells[0] == study.count_in(none).with_commas()
  claim result.total.cells[0] == study.points().size.with_commas()

  total = study.points().size
  var rows = List<Row>()
  for severity, zone in study.grid.zones {
    count = study.count_in(severity)
    swatch = palette.zone_color(severity, study.grid.zones.size)
    rows.push(Row {
      label: zone.name,
      note: zone.meaning,
      swatch,
      cells: [count.with_commas(), shares.text(count, total)],
    })
  }

  outside = study.count_in(none)
  rows.push(Row {
    label: "Outside every zone",
    swatch: "white",
    cells: [outside.with_commas(), shares.text(outside, total)],
  })

  Table {
    header: Row { label: "Zone", cells: ["Pairs", "Share"] },
    rows,
    total: Row {
      label: "All plotted pairs",
      cells: [total.with_commas(), shares.text(total, total)],
    },
  }
}

table fate_label(fate: Fate) -> Str {
  :plotted             => "In a plotted pair"
  :high                => "Reported only as high"
  :low                 => "Reported only as low"
  :partner_high_or_low => "Number paired with a high or low"
  :unpaired_number     => "Number with no partner"
}

fn reading_table(study: Study) -> Table {
  claim result.rows.size == Fate.all.size
  claim every column, side in Side.all {
    result.total.cells[column] == study.log(side).size.with_commas()
      and every at, fate in Fate.all {
        result.rows[at].label == fate_label(fate)
          and result.rows[at].cells[column]
            == study.fates(side).count(found => found == fate).with_commas()
      }
  }

  fates = [study.fates(:meter), study.fates(:reference)]
  rows = Fate.all.map(fate => Row {
    label: fate_label(fate),
    cells: [
      fates[0].count(found => found == fate).with_commas(),
      fates[1].count(found => found == fate).with_commas(),
    ],
  })

  Table {
    header: Row { label: "Reading", cells: ["Meter", "Reference"] },
    rows,
    total: Row {
      label: "All readings",
      cells: [study.meter.size.with_commas(), study.reference.size.with_commas()],
    },
  }
}

fn add_row(edit column: Column, row: Row, font: Font, rule_color: Str) {
  baseline = column.bottom + first_baseline
  var left = column.left
  if row.swatch is some(color) {
    column.drawing.add(
      svg.rect(
        Rect { left, top: column.bottom + 7.0, width: 16.0, height: 16.0 },
        color,
        svg.faint_ink,
      )
    )
    left += 26.0
  }

  cell_font = Font { ..font, anchor: :end, room: column_width - 4.0 }
  room = column.right - 2.0 * column_width - left
  column.add_wrapped(left, row.label, Font { ..font, room })
  column.drawing.add(svg.text(column.right - column_width, baseline, row.cells[0], cell_font))
  column.drawing.add(svg.text(column.right, baseline, row.cells[1], cell_font))
  column.add_wrapped(left, row.note, Font { size: 12.0, color: svg.faint_ink, room })
  column.bottom += row_padding
  column.drawing.add(svg.line(column.left, column.bottom, column.right, column.bottom, rule_color))
}

fn add_table(edit column: Column, title: Str, counts: Table) {
  column.drawing.add(svg.heading(column.left, column.bottom + 16.0, title))
  column.bottom += 30.0
  add_row(edit column, counts.header, Font { color: svg.faint_ink }, svg.faint_ink)
  for row in counts.rows { add_row(edit column, row, Font {}, svg.rule_color) }
  add_row(edit column, counts.total, Font { is_bold: true }, "none")
}

pub fn draw(study: Study, left: F64, right: F64, top: F64) -> Column {
  var column = Column { left, right, bottom: top }
  add_table(edit column, "Pairs by zone", zone_table(study))
  column.bottom += 24.0
  add_table(edit column, "Where every reading went", reading_table(study))
  column
}
