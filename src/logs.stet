// Reads an instrument's log, which is CSV with the columns solution, time and value.
import csv
import decimal
import system
import unicode
import zone
import ./amounts { Amount }
import ./units { Scale, Scaled }

// Which of the two logs something is from.
pub type Side = meter | reference

// What an instrument showed. :high and :low have no number, so nothing can use one.
pub type Value = number(Amount) | high | low

pub type ScaledValue = number(Scaled) | high | low

pub data Reading { line: Size, solution: Text, time: Time, value: Value }

// A time that has no offset from UTC is held as if it were in UTC.
pub data Time { moment: Moment, has_offset: Bool = false }

// `groups` has each reading's cell in the column that the log was read by, and is empty if there's
// no such column. It's kept out of the readings, so that pairing can't see it.
pub data LogFile { readings: List<Reading> = [], groups: List<Text> = [] }

pub data LogError { line: Size, problem: Problem }

pub type Problem =
  | not_csv(csv.ErrorKind)
  | cell_runs_past_line
  | missing_column(Text)
  | repeated_column(Text)
  | blank_cell(column: Text)
  | bad_time(Text)
  | bad_value(Text)
  | number_does_not_fit(Text)
  | too_large_to_convert(Amount)

pub LogError is Shown {
  fn text(self) -> Text {
    reason = match @problem {
      :not_csv(kind) => "{kind.message()}"
      :cell_runs_past_line => "a quote isn't closed on the line where it opens"
      :missing_column(name) => "the header has no column named {name}"
      :repeated_column(name) => "the header has more than one column named {name}"
      :blank_cell(column) => "the {column} is blank"
      :bad_time(cell) => "\"{cell}\" isn't a date and time, such as 2027-01-07 09:30:00"
      :bad_value(cell) => "\"{cell}\" isn't a number, HI or LO"
      :number_does_not_fit(cell) => "{cell} has more than 9 decimal places, or is beyond a billion"
      :too_large_to_convert(amount) => units.too_large_text(amount)
    }

    "line {@line}: {reason}"
  }
}

pub fn Value.text(self) -> Text {
  match self {
    :number(amount) => amounts.text(amount)
    :high => "HI"
    :low => "LO"
  }
}

pub fn Value.scaled(self, scale: Scale) -> ScaledValue {
  match self {
    :number(amount) => :number(units.scaled(amount, scale))
    :high => :high
    :low => :low
  }
}

// The number in ">600" or "<20" is where the instrument's range ends, and not what it measured.
fn parse_value(cell: Str, scale: Scale) -> Value {
  word = cell.lower_ascii()
  if word is "hi" | "high" or is_bound(cell, ">") { return :high }
  if word is "lo" | "low" or is_bound(cell, "<") { return :low }
  if not is_number(cell) { fail Problem.bad_value(cell) }
  amount = amounts.parse(cell) else fail Problem.number_does_not_fit(cell)
  if not units.fits(amount, scale) { fail Problem.too_large_to_convert(amount) }
  :number(amount)
}

fn is_number(text: Str) -> Bool { decimal.split(text) is not none }

fn is_bound(cell: Str, sign: Str) -> Bool {
  cell.strip_prefix(sign) is some(bound) and is_number(unicode.trim(bound))
}

fn parse_time(cell: Str) -> Time? {
  // A date by itself would be read as midnight, which isn't when the reading was taken.
  if not cell.bytes.any(byte => byte is 'T' | 't' | ' ') { return none }
  var parsed = try zone.parse_iso8601(cell)
  has_offset = parsed.offset is not none
  if not has_offset { parsed.offset = 0 }
  Time { moment: try parsed.moment(), has_offset }
}

data Columns { names: List<Text>, solution: Size, time: Size, value: Size, group: Size? }

fn column_name(written: Str) -> Text { unicode.lower(unicode.trim(written)) }

fn find_column(names: [Text], wanted: Str) -> Size {
  if names.count(name => name == wanted) > 1 { fail Problem.repeated_column(wanted) }
  names.find(wanted) else fail Problem.missing_column(wanted)
}

// Other columns may repeat a name, which `csv.named_reader` would refuse.
fn parse_header(row: [Text], by: Str?) -> Columns {
  names = row.map(cell => column_name(cell))
  Columns {
    names,
    solution: find_column(names, "solution"),
    time: find_column(names, "time"),
    value: find_column(names, "value"),
    group: by.map(name => find_column(names, column_name(name))),
  }
}

// Reads the name of a solution or of a group.
fn parse_name(row: [Text], columns: Columns, at: Size) -> Text {
  name = unicode.trim(row[at])
  if name.is_empty() { fail Problem.blank_cell(columns.names[at]) }
  name
}

fn parse_row(line: Size, row: [Text], columns: Columns, scale: Scale) -> Reading {
  if row.size != columns.names.size { fail Problem.not_csv(:wrong_cell_count) }
  solution = parse_name(row, columns, columns.solution)
  time_cell = unicode.trim(row[columns.time])
  time = parse_time(time_cell) else fail Problem.bad_time(time_cell)
  Reading { line, solution, time, value: parse_value(unicode.trim(row[columns.value]), scale) }
}

// Reads one line as a whole row. CSV would let a quoted cell go on to the next line, and take the
// reading there with it. Returns false for a blank row, which a spreadsheet exports as ",,".
fn read_row(edit rows: csv.LineReader, written: Str) -> Bool {
  outcome = rows.add_line(written)
  if outcome is :invalid(kind) { fail Problem.not_csv(kind) }

  // A CR that's left is inside quotes, and ends a line in many editors.
  if rows.is_mid_row() or written.has('\r') { fail Problem.cell_runs_past_line }
  outcome is :row and not rows.row.all(cell => cell.is_blank())
}

// Returns the readings in the order of the file. One bad row fails the whole log, since leaving it
// out would change the results. The values stay in the log's own unit, but have to fit `scale`.
pub fn parse(text: Str, by: Str? = none, scale: Scale = 1) -> LogFile {
  var log = LogFile {}, header: Columns? = none, rows = csv.line_reader(',')
  rows.max_row_bytes = system.no_limit
  for index, written in text.lines() {
    line = index + 1
    {
      if not read_row(edit rows, written) { continue }
      if header is some(columns) {
        log.readings.push(parse_row(line, rows.row, columns, scale))
        if columns.group is some(at) { log.groups.push(parse_name(rows.row, columns, at)) }
      } else {
        header = parse_header(rows.row, by)
      }
    } catch problem {
      fail LogError { line, problem }
    }
  }

  if header is none {
    fail LogError { line: 1, problem: :missing_column("solution") }
  }

  log
}
