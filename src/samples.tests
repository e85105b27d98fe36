// Helpers for the tests that need a Study or read a picture.
import ./logs { Reading }
import ./shapes { three_zones }
import ./study { Study }
import ./units { LogUnits }
import ./zones

fn log_of(values: [Str]) -> List<Reading> {
  var text = "solution,time,value\n"
  for at, value in values {
    if not value.is_empty() { text.add("S{at + 1},2027-01-07 09:00,{value}\n") }
  }

  logs.parse(text).readings
}

// Each word is "reference,meter" for a solution of its own. A missing reading is left empty.
pub fn study_of(words: Str, grid: Str = three_zones, log_units: LogUnits = LogUnits {}) -> Study {
  reference = log_of(words.words().map(word => word.cut(',').0))
  meter = log_of(words.words().map(word => word.cut(',').1 else panic("{word} has no comma")))
  Study.new(zones.parse(grid, log_units), meter, reference, 5m)
}

// Any two of the numbers are in a zone, on a border or outside every zone of `three_zones`.
pub table Display | cell: Str {
  small           | "80"
  medium          | "100"
  large           | "120"
  huge            | "900"
  high            | "HI"
  low             | "LO"
}

pub type Minute = Int where 0 <= it <= 20

// A reading for tests to generate. It has few solutions and times, so that readings compete.
pub data Sample { solution: Bool, minute: Minute, display: Display }

fn log_from(samples: [Sample]) -> List<Reading> {
  rows = samples.map(
    sample => "{sample.solution},2027-01-07 09:{sample.minute.zero_pad(2)},{sample.display.cell}\n"
  )
  logs.parse("solution,time,value\n{rows.join("")}").readings
}

pub fn study_from(meter: [Sample], reference: [Sample]) -> Study {
  Study.new(zones.parse(three_zones), log_from(meter), log_from(reference), 5m)
}

// Returns the words of each text element in an SVG, joined by bars.
pub fn texts_in(picture: Str) -> Text {
  pieces = picture.split_text("</text>").list()
  pieces[..pieces.size - 1]
    .map(piece => piece.cut_last('>').1 else panic("a tag comes first"))
    .join("|")
}

// A text element of an SVG.
pub data Label { x: F64, y: F64, size: F64, words: Text }

fn attribute(element: Str, name: Str) -> F64 {
  rest = element.cut_text(" {name}='").1 else panic("there's no {name}")
  rest.cut('\'').0.to_float() else panic("{name} isn't a number")
}

pub fn labels_in(picture: Str) -> List<Label> {
  picture.lines().filter(line => line.starts_with("<text")).map(element => Label {
    x: attribute(element, "x"),
    y: attribute(element, "y"),
    size: attribute(element, "font-size"),
    words: texts_in(element),
  })
}
