// The verdict's rows, as CSV.
import csv
import ./counts
import ./judging { Judgment, Row }

const csv_header: List<Text> = [
  "criterion", "group", "plotted", "within", "high_or_low", "share", "result",
]

fn share_of(row: Row) -> Text {
  if row.tally.plotted == 0 { "" } else { counts.share(row.tally.within, row.tally.plotted) }
}

pub fn to_csv(judgment: Judgment) -> Text {
  var out = csv.Writer.for_people(',', line_ending: :lf)
  out.write_row(csv_header)
  for section in judgment.sections {
    for row in section.rows {
      cells: List<Text> = [
        section.criterion.name,
        row.group else "",
        "{row.tally.plotted}",
        "{row.tally.within}",
        "{row.tally.high_or_low}",
        share_of(row),
        row.finding.words,
      ]
      out.write_row(cells)
    }
  }

  out.take_text()
}
