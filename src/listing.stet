// Lists every pair, and every reading that's in none, so that the chart can be traced to the logs.
import csv
import ./logs { Reading }
import ./study { Outcome, Study }

const header: List<Text> = [
  "solution", "meter_line", "meter", "reference_line", "reference", "outcome", "zone",
]

fn cells_of(reading: Reading) -> List<Text> { ["{reading.line}", reading.value.text()] }

fn outcome_cells(study: Study, outcome: Outcome) -> List<Text> {
  match outcome {
    :plotted(_, some(zone)) => ["in zone", study.grid.zones[zone].name]
    :plotted(_, none) => ["outside every zone", ""]
    :high_or_low => ["high or low", ""]
  }
}

fn write_row(
  edit out: csv.Writer,
  solution: Str,
  meter: Reading?,
  reference: Reading?,
  outcome: [Text],
) {
  var row: List<Text> = [solution]
  for reading in [meter, reference] {
    row.append(reading.map(found => cells_of(found)) else ["", ""])
  }

  row.extend(outcome)
  out.write_row(row)
}

// The rows follow the meter's log, and the reference readings that are in no pair come last.
pub fn to_csv(study: Study) -> Text {
  by_meter = Map.of(study.comparisons, comparison => (comparison.pair.meter, comparison))
  paired_references = Set.of(study.comparisons.map(comparison => comparison.pair.reference))
  unpaired: List<Text> = ["unpaired", ""]

  var out = csv.Writer.for_people(',', line_ending: :lf)
  out.write_row(header)
  for at, reading in study.meter {
    if by_meter.get(at) is some(found) {
      partner = study.reference[found.pair.reference]
      write_row(edit out, reading.solution, reading, partner, outcome_cells(study, found.outcome))
    } else {
      write_row(edit out, reading.solution, reading, none, unpaired)
    }
  }

  for at, reading in study.reference {
    if not paired_references.has(at) {
      write_row(edit out, reading.solution, none, reading, unpaired)
    }
  }

  out.take_text()
}
