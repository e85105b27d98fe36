// Helpers for the tests that need a Study.
import ./logs { Reading }
import ./shapes { three_zones }
import ./study { Study }
import ./units { LogUnits }
import ./zones

// Each value has a solution of its own, and one that's empty is left out.
fn readings_with_values(values: [Str]) -> List<Reading> {
  var text = "solution,time,value\n"
  for at, value in values {
    if not value.is_empty() { text.add("S{at + 1},2027-01-07 09:00,{value}\n") }
  }

  logs.parse(text).readings
}

// Each word is "reference,meter" for a solution of its own. A missing reading is left empty.
pub fn study_of(words: Str, grid: Str = three_zones, log_units: LogUnits = LogUnits {}) -> Study {
  reference = readings_with_values(words.words().map(word => word.cut(',').0))
  meter = readings_with_values(
    words.words().map(word => word.cut(',').1 else panic("{word} has no comma"))
  )
  Study.new(zones.parse(grid, log_units), meter, reference, 5m)
}

// Any two of the numbers are in a zone, on a border or outside every zone of `three_zones`.
pub table Display | cell: Str {
  small           | "80"
  medium          | "100"
  large           | "120"
  huge            | "900"
  high            | "HI"
  low             | "LO"
}

pub type Minute = Int where 0 <= it <= 20

// A reading for tests to generate. It has few solutions and times, so that readings compete.
pub data Sample { solution: Bool, minute: Minute, display: Display }

fn readings_from(samples: [Sample]) -> List<Reading> {
  rows = samples.map(
    sample => "{sample.solution},2027-01-07 09:{sample.minute.zero_pad(2)},{sample.display.cell}\n"
  )
  logs.parse("solution,time,value\n{rows.join("")}").readings
}

pub fn study_from(meter: [Sample], reference: [Sample]) -> Study {
  Study.new(zones.parse(three_zones), readings_from(meter), readings_from(reference), 5m)
}
