// The verdict's rows, as CSV and as a table on the chart, and the warning of what they leave out.
import csv
import ./amounts
import ./columns { Column }
import ./criteria { Criterion }
import ./judging { Judgment, Row }
import ./shares
import ./study { Study, leaves_a_reading_out }
import ./svg { Font, Rect }
import ./zones { Grid }

const column_width = 110.0
const indent = 14.0
const shade = "#e4e4e4"

const headings: List<Text> = ["Plotted", "Within", "High or low", "Share", "Result"]

const csv_header: List<Text> = [
  "criterion", "group", "plotted", "within", "high_or_low", "share", "result",
]

fn share_of(row: Row) -> Text {
  if row.tally.plotted == 0 { "" } else { shares.text(row.tally.within, row.tally.plotted) }
}

pub fn to_csv(judgment: Judgment) -> Text {
  var out = csv.Writer.for_people(',', line_ending: :lf)
  out.write_row(csv_header)
  for section in judgment.sections {
    for row in section.rows {
      cells: List<Text> = [
        section.criterion.name,
        row.group else "",
        "{row.tally.plotted}",
        "{row.tally.within}",
        "{row.tally.high_or_low}",
        share_of(row),
        row.finding.words,
      ]
      out.write_row(cells)
    }
  }

  out.take_text()
}

pub fn unjudged_text(study: Study) -> Text? {
  claim (result is not none) == leaves_a_reading_out(study)

  meter = study.count_unpaired(:meter)
  reference = study.count_unpaired(:reference)
  if meter == 0 and reference == 0 { return none }
  "{meter} of {study.meter.size} meter readings and {reference} of {study.reference.size} "
    + "reference readings have no partner, and weren't judged"
}

fn range_text(criterion: Criterion, unit: Str) -> Text {
  bounds = match (criterion.from, criterion.below) {
    (none, none) => return "all pairs"
    (some(from), none) => "at least {amounts.text(from)}"
    (none, some(below)) => "below {amounts.text(below)}"
    (some(from), some(below)) => "at least {amounts.text(from)} and below {amounts.text(below)}"
  }

  "the pairs whose reference is {bounds} {unit}"
}

fn requirement_text(criterion: Criterion, grid: Grid) -> Text {
  pairs = "{amounts.text(criterion.percent)}% of {range_text(criterion, grid.unit)}"
  or_less = if criterion.zone > 0 { " or a less serious one" } else { "" }
  "At least {pairs} must be in zone {grid.zones[criterion.zone].name}{or_less}. "
    + "A row needs at least {criterion.min_pairs.with_noun("plotted pair", "plotted pairs")}."
}

// Draws a label and its cells below the column, and leaves the caller to add them to it.
fn next_line(column: Column, label_left: F64, label: Str, cells: [Text], font: Font) -> Column {
  var line = Column { left: column.left, right: column.right, bottom: column.bottom }
  cells_left = line.right - indent - F64(cells.size) * column_width
  line.add_wrapped(label_left, label, Font { ..font, room: cells_left - label_left })

  cell_font = Font { ..font, anchor: :end, room: column_width - 4.0 }
  for at, cell in cells {
    right = cells_left + F64(at + 1) * column_width
    line.drawing.add(svg.text(right, column.bottom + columns.first_baseline, cell, cell_font))
  }

  line.bottom += columns.row_padding
  line.drawing.add(svg.line(line.left, line.bottom, line.right, line.bottom, svg.rule_color))
  line
}

// A row that doesn't pass is bold and shaded, and has a bar beside it. None of that needs color.
fn add_row(edit column: Column, row: Row) {
  cells: List<Text> = [
    row.tally.plotted.with_commas(),
    row.tally.within.with_commas(),
    row.tally.high_or_low.with_commas(),
    shares.text(row.tally.within, row.tally.plotted),
    row.finding.words,
  ]
  stands_out = row.finding != :passed
  left = column.left + if row.group is none { indent } else { 2.0 * indent }
  line = next_line(column, left, row.group else "All pairs", cells, Font { is_bold: stands_out })
  if stands_out {
    bar = Rect {
      left: line.left,
      top: column.bottom,
      width: 5.0,
      height: line.bottom - column.bottom,
    }

    column.drawing.add(svg.rect(Rect { ..bar, width: line.right - line.left }, shade))
    column.drawing.add(svg.rect(bar, svg.ink))
  }

  column.drawing.add(line.drawing)
  column.bottom = line.bottom
}

pub fn draw(judgment: Judgment, grid: Grid, left: F64, right: F64, top: F64) -> Column {
  room = right - left
  method = "A share is of the plotted pairs, but a result is of the high or low ones too. "
    + "A row is undecided if it depends on how those would have turned out."

  var column = Column { left, right, bottom: top + 20.0 }
  column.drawing.add(svg.heading(left, top + 16.0, "Acceptance criteria"))
  column.add_wrapped(left, method, Font { color: svg.faint_ink, room })
  for section in judgment.sections {
    column.bottom += 16.0
    column.add_wrapped(left, section.criterion.name, Font { size: 14.0, is_bold: true, room })
    column.bottom += 4.0
    column.add_wrapped(left, requirement_text(section.criterion, grid), Font { room })
    column.bottom += 10.0

    header = next_line(column, left + indent, "Group", headings, Font { color: svg.faint_ink })
    column.drawing.add(header.drawing)
    column.bottom = header.bottom
    for row in section.rows { add_row(edit column, row) }
  }

  column
}
