// The verdict's rows, as CSV and as a table on the chart, and the warning of what they leave out.
import csv
import ./amounts
import ./columns { Column, RowStyle }
import ./criteria { Criterion }
import ./judging { Judgment, Row, Unjudged }
import ./shares
import ./study { Study }
import ./svg { Font }
import ./units
import ./zones { Grid }

const indent = 14.0
const style = RowStyle { cell_width: 110.0, left_indent: indent, right_indent: indent }

const header = columns.Row {
  label: "Group",
  cells: ["Plotted", "Within", "High or low", "Share", "Result"],
}

const csv_header: List<Text> = [
  "criterion", "group", "plotted", "within", "high_or_low", "share", "result",
]

fn share_of(row: Row) -> Text {
  if row.tally.plotted == 0 { "" } else { shares.text(row.tally.within, row.tally.plotted) }
}

pub fn to_csv(judgment: Judgment) -> Text {
  var out = csv.Writer.for_people(',', line_ending: :lf)
  out.write_row(csv_header)
  for section in judgment.sections {
    for row in section.rows {
      cells: List<Text> = [
        section.criterion.name,
        row.group else "",
        "{row.tally.plotted}",
        "{row.tally.within}",
        "{row.tally.high_or_low}",
        share_of(row),
        row.finding.words,
      ]
      out.write_row(cells)
    }
  }

  out.take_text()
}

pub fn unjudged_text(unjudged: Unjudged, study: Study) -> Text {
  meter = "{unjudged.meter} of {study.meter.size} meter readings"
  reference = "{unjudged.reference} of {study.reference.size} reference readings"
  "{meter} and {reference} have no partner, and weren't judged"
}

fn range_text(criterion: Criterion, grid: Grid) -> Text {
  lower = criterion.from.map(bound => units.unscaled_text(bound, grid.scales.zones))
  upper = criterion.below.map(bound => units.unscaled_text(bound, grid.scales.zones))
  bounds = match (lower, upper) {
    (none, none) => return "all pairs"
    (some(from), none) => "at least {from}"
    (none, some(below)) => "below {below}"
    (some(from), some(below)) => "at least {from} and below {below}"
  }

  "the pairs whose reference is {bounds} {grid.unit}"
}

fn requirement_text(criterion: Criterion, grid: Grid) -> Text {
  pairs = "{amounts.text(criterion.percent)}% of {range_text(criterion, grid)}"
  or_less = if criterion.zone > 0 { " or a less serious one" } else { "" }
  "At least {pairs} must be in zone {grid.zones[criterion.zone].name}{or_less}. "
    + "A row needs at least {criterion.min_pairs.with_noun("plotted pair", "plotted pairs")}."
}

// A row that doesn't pass is bold and shaded, and has a bar beside it. None of that needs color.
fn add_row(edit column: Column, row: Row) {
  cells: List<Text> = [
    row.tally.plotted.with_commas(),
    row.tally.within.with_commas(),
    row.tally.high_or_low.with_commas(),
    shares.text(row.tally.within, row.tally.plotted),
    row.finding.words,
  ]
  stands_out = row.finding != :passed
  column.add_row(
    columns.Row { label: row.group else "All pairs", cells },
    RowStyle {
      ..style,
      left_indent: if row.group is none { indent } else { 2.0 * indent },
      font: Font { is_bold: stands_out },
      is_shaded: stands_out,
    },
  )
}

pub fn add_to(edit column: Column, judgment: Judgment, grid: Grid) {
  method = "A share is of the plotted pairs, but a result is of the high or low ones too. "
    + "A row is undecided if it depends on how those would have turned out."

  column.add_heading("Acceptance criteria")
  column.add_wrapped(method, Font { color: svg.faint_ink })
  for section in judgment.sections {
    column.bottom += 16.0
    column.add_wrapped(section.criterion.name, Font { size: 14.0, is_bold: true })
    column.bottom += 4.0
    column.add_wrapped(requirement_text(section.criterion, grid), Font {})
    column.bottom += 10.0

    column.add_row(header, RowStyle { ..style, font: Font { color: svg.faint_ink } })
    for row in section.rows { add_row(edit column, row) }
  }
}
