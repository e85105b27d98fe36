// The count table: the pairs in each zone, and what became of every reading.
import ./columns { Column, Row, RowStyle }
import ./palette
import ./shares
import ./study { Fate, Study }
import ./svg { Font }
import ./logs { Side }

data Table { header: Row, rows: List<Row>, total: Row }

fn zone_table(study: Study) -> Table {
  // Each zone has a row with its own name, color and count, and one more row has the other pairs.
  claim result.rows.size == study.grid.zones.size + 1
  claim every severity, zone in study.grid.zones {
    row = result.rows[severity]
    row.label == zone.name
      and row.swatch == palette.zone_color(severity, study.grid.zones.size)
      and row.cells[0] == study.count_in(severity).with_commas()
  }

  claim result.rows[study.grid.zones.size].cells[0] == study.count_in(none).with_commas()
  claim result.total.cells[0] == study.points().size.with_commas()

  total = study.points().size
  var rows = List<Row>()
  for severity, zone in study.grid.zones {
    count = study.count_in(severity)
    swatch = palette.zone_color(severity, study.grid.zones.size)
    rows.push(Row {
      label: zone.name,
      note: zone.meaning,
      swatch,
      cells: [count.with_commas(), shares.text(count, total)],
    })
  }

  outside = study.count_in(none)
  rows.push(Row {
    label: "Outside every zone",
    swatch: "white",
    cells: [outside.with_commas(), shares.text(outside, total)],
  })

  Table {
    header: Row { label: "Zone", cells: ["Pairs", "Share"] },
    rows,
    total: Row {
      label: "All plotted pairs",
      cells: [total.with_commas(), shares.text(total, total)],
    },
  }
}

table fate_label(fate: Fate) -> Str {
  :plotted             => "In a plotted pair"
  :high                => "Reported only as high"
  :low                 => "Reported only as low"
  :partner_high_or_low => "Number paired with a high or low"
  :unpaired_number     => "Number with no partner"
}

fn reading_table(study: Study) -> Table {
  claim result.rows.size == Fate.all.size
  claim every column, side in Side.all {
    result.total.cells[column] == study.log(side).size.with_commas()
      and every at, fate in Fate.all {
        result.rows[at].label == fate_label(fate)
          and result.rows[at].cells[column]
            == study.fates(side).count(found => found == fate).with_commas()
      }
  }

  fates = [study.fates(:meter), study.fates(:reference)]
  rows = Fate.all.map(fate => Row {
    label: fate_label(fate),
    cells: [
      fates[0].count(found => found == fate).with_commas(),
      fates[1].count(found => found == fate).with_commas(),
    ],
  })

  Table {
    header: Row { label: "Reading", cells: ["Meter", "Reference"] },
    rows,
    total: Row {
      label: "All readings",
      cells: [study.meter.size.with_commas(), study.reference.size.with_commas()],
    },
  }
}

fn add_table(edit column: Column, title: Str, counts: Table) {
  style = RowStyle { cell_width: 80.0 }
  faint = RowStyle { ..style, font: Font { color: svg.faint_ink }, rule_color: svg.faint_ink }
  bold = RowStyle { ..style, font: Font { is_bold: true }, rule_color: "none" }

  column.add_heading(title)
  column.bottom += 10.0
  column.add_row(counts.header, faint)
  for row in counts.rows { column.add_row(row, style) }
  column.add_row(counts.total, bold)
}

pub fn draw(study: Study, left: F64, right: F64, top: F64) -> Column {
  var column = Column { left, right, bottom: top }
  add_table(edit column, "Pairs by zone", zone_table(study))
  column.bottom += 24.0
  add_table(edit column, "Where every reading went", reading_table(study))
  column
}
