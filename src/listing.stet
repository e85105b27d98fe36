// Lists every pair, and every reading that's in none, so that the chart can be traced to the logs.
import csv
import ./logs { Reading, Side }
import ./study { Comparison, Outcome, Study }

const header: List<Text> = [
  "solution", "meter_line", "meter", "reference_line", "reference", "outcome", "zone",
]

// What one row is about. An unpaired reading is given by its position in its log.
type Entry = paired(Comparison) | unpaired(Side, Size)

spec fn Entry.has(self, side: Side, at: Int) -> Bool {
  match self {
    :paired(comparison) => comparison.pair.position(side) == at
    :unpaired(own_side, own_at) => own_side == side and own_at == at
  }
}

// The entries follow the meter's log, and the reference readings that are in no pair come last.
fn entries_of(study: Study) -> List<Entry> {
  // Each reading is listed exactly once.
  claim every side in Side.all {
    every at in 0..study.log(side).size { result.count(entry => entry.has(side, at)) == 1 }
  }

  // The pairs are the chart's, all of them, with the same zones.
  claim every comparison: Comparison {
    result.has(:paired(comparison)) == study.comparisons.has(comparison)
  }

  var entries = List.filled_by(study.meter.size, at => Entry.unpaired(:meter, at))
  var has_partner = List.filled(study.reference.size, false)
  for done, comparison in study.comparisons {
    invariant entries.size == study.meter.size and has_partner.size == study.reference.size
    invariant every k in 0..done {
      entries[study.comparisons[k].pair.meter] == :paired(study.comparisons[k])
    }

    invariant every at, entry in entries {
      entry == :unpaired(:meter, at)
        or (entry is :paired(found)
          and found.pair.meter == at
          and study.comparisons[..done].has(found))
    }

    invariant every at, is_paired in has_partner {
      is_paired == any k in 0..done { study.comparisons[k].pair.reference == at }
    }

    invariant every at, is_paired in has_partner {
      entries.count(entry => entry.has(:reference, at)) == Int(is_paired)
    }

    invariant every at in 0..study.meter.size { entries.count(entry => entry.has(:meter, at)) == 1 }

    entries[comparison.pair.meter] = :paired(comparison)
    has_partner[comparison.pair.reference] = true
  }

  for done, is_paired in has_partner {
    invariant every at in 0..has_partner.size {
      entries.count(entry => entry.has(:reference, at)) == Int(has_partner[at] or at < done)
    }

    invariant every at in 0..study.meter.size { entries.count(entry => entry.has(:meter, at)) == 1 }
    invariant every comparison: Comparison {
      entries.has(:paired(comparison)) == study.comparisons.has(comparison)
    }

    if not is_paired { entries.push(:unpaired(:reference, done)) }
  }

  entries
}

fn cells_of(reading: Reading) -> List<Text> { ["{reading.line}", reading.value.text()] }

fn outcome_cells(study: Study, outcome: Outcome) -> List<Text> {
  match outcome {
    :plotted(_, some(zone)) => ["in zone", study.grid.zones[zone].name]
    :plotted(_, none) => ["outside every zone", ""]
    :high_or_low(_, _) => ["high or low", ""]
  }
}

fn write_row(
  edit out: csv.Writer,
  solution: Str,
  meter: Reading?,
  reference: Reading?,
  outcome: [Text],
) {
  var row: List<Text> = [solution]
  for reading in [meter, reference] {
    row.append(reading.map(found => cells_of(found)) else ["", ""])
  }

  row.extend(outcome)
  out.write_row(row)
}

pub fn to_csv(study: Study) -> Text {
  unpaired: List<Text> = ["unpaired", ""]
  var out = csv.Writer.for_people(',', line_ending: :lf)
  out.write_row(header)
  for entry in entries_of(study) {
    match entry {
      :paired(Comparison { pair, outcome }) => {
        meter = study.meter[pair.meter]
        partner = study.reference[pair.reference]
        write_row(edit out, meter.solution, meter, partner, outcome_cells(study, outcome))
      }
      :unpaired(:meter, at) =>
        write_row(edit out, study.meter[at].solution, study.meter[at], none, unpaired)
      :unpaired(:reference, at) =>
        write_row(edit out, study.reference[at].solution, none, study.reference[at], unpaired)
    }
  }

  out.take_text()
}
