import ./samples { Sample, study_from, study_of }
import ./shapes { three_zones }

test "every reading is listed once" {
  expect to_csv(study_of("7, 4.1,4.920 -0.5,3 190,>600 ,LO")).lines() == [
    "solution,meter_line,meter,reference_line,reference,outcome,zone",
    "S2,2,4.92,3,4.1,in zone,High",
    `"S3","3","3","4","-0.5","outside every zone",""`,  // The writer quotes a row for its minus.
    "S4,4,HI,5,190,high or low,",
    "S5,5,LO,,,unpaired,",
    "S1,,,2,7,unpaired,",
  ]
}

test "a value is listed with every digit" {
  expect to_csv(study_of("999999999.999999999,0.000000001")).lines()[1]
    == "S1,2,0.000000001,2,999999999.999999999,outside every zone,"
}

test "a spreadsheet won't run a name as a formula" {
  expect to_csv(study_of("9,9", three_zones.replace("Good", "=A1"))).contains("'=A1")
}

// The outcome and the zone of a row with these values, by the inequalities of `three_zones`.
fn plain_outcome(meter: Str, reference: Str) -> (Text, Text) {
  if meter.is_empty() or reference.is_empty() { return ("unpaired", "") }
  (some(y), some(x)) = (meter.to_int(), reference.to_int()) else return ("high or low", "")
  if x > 200 or y > 240 { return ("outside every zone", "") }
  ("in zone", if 5 * y >= 6 * x { "High" } else if 5 * y <= 4 * x { "Low" } else { "Good" })
}

test "the list traces each line of both logs to one row" (
  meter: List<Sample>,
  reference: List<Sample>,
) {
  study = study_from(meter, reference)
  rows = csv.rows(to_csv(study), ',').split_off(1)
  for (log, column) in [(meter, 1), (reference, 3)] {
    listed =
      rows.filter(row => row[column] != "").map(row => [row[column], row[0], row[column + 1]])
    logged: List<[Text; 3]> =
      List.filled_by(log.size, at => ["{at + 2}", "{log[at].solution}", "{log[at].display.cell}"])
    expect listed.sorted_by(cells => cells[0].to_int() else panic("a line is a number")) == logged
  }

  for row in rows { expect (row[5], row[6]) == plain_outcome(row[2], row[4]) }

  paired = rows.filter(row => row[5] != "unpaired").map(row => "{row[1]} {row[3]}")
  expect paired.sorted()
    == study.comparisons.map(found => "{found.pair.meter + 2} {found.pair.reference + 2}").sorted()
  expect rows.size == meter.size + reference.size - paired.size
}
