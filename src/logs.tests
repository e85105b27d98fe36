import time

fn readings_in(rows: Str) -> List<Reading> { parse("solution,time,value\n{rows}").readings }

fn value_of(cell: Str) -> Value { readings_in("S1,2027-01-07 09:00,{cell}")[0].value }

fn time_of(cell: Str) -> Time { readings_in("S1,{cell},100")[0].time }

fn complaint(text: Str, by: Str? = none) -> Text {
  _ = parse(text, by) catch error { return error.text() }
  "accepted"
}

test "columns are found by name, and blank rows are skipped" {
  readings = parse(
    "\u{feff}Value, Time ,Lot,SOLUTION\r\n\r\n,,,\r\n 5.5 ,2027-01-07 09:00,7, S1\r\n"
  ).readings
  expect readings.map(reading => (reading.line, reading.solution, reading.value.text()))
    == [(4, "S1", "5.5")]
}

test "a line of spaces is skipped" { expect readings_in("S1,2027-01-07 09:00,90\n \n").size == 1 }

test "a blank row above the header is skipped" {
  expect complaint(",,\nsolution,time,value") == "accepted"
}

test "a mistake in the header is reported with its own line" {
  expect complaint("\n\nsolution,time") == "line 3: the header has no column named value"
}

table BlankCell  | text: Str {
  empty          | ""
  spaces         | " \t"
  no_break_space | "\u{a0}"
  quoted         | `""`
}

fn blank_lines(rows: [List<BlankCell>]) -> Text {
  rows.map(row => row.map(cell => cell.text).join(",") + "\n").join("")
}

test "blank rows change nothing but the numbers of the lines" (
  above: List<List<BlankCell>>,
  between: List<List<BlankCell>>,
  below: List<List<BlankCell>>,
) {
  row = "S1,2027-01-07 09:00,90\n"
  text = "{blank_lines(above)}solution,time,value\n{blank_lines(between)}{row}{blank_lines(below)}"
  line = above.size + between.size + 2
  expect parse(text).readings == [Reading { ..readings_in(row)[0], line }]
  expect complaint(text.replace("90", "?")).starts_with("line {line}:")
  expect complaint(text.replace("value", "?")).starts_with("line {above.size + 1}:")
}

test "other columns may repeat a name" {
  expect complaint("solution,time,value,unit,temp,unit\nS1,2027-01-07 09:00,90,mg/dL,21,C")
    == "accepted"
}

table OtherColumn | heading: Str {
  unit            | "unit"
  capital_unit    | "Unit"
  raw_value       | "raw value"
  unnamed         | ""
  space           | " "
}

test "other columns change nothing, wherever they are" (others: List<(u8, OtherColumn)>) {
  var columns: List<(Str, Str)> = [
    ("solution", "S1"),
    ("time", "2027-01-07 09:00"),
    ("value", "90"),
  ]
  for (position, other) in others {
    columns.insert(Int(position) % (columns.size + 1), (other.heading, "7"))
  }

  header = columns.map(column => column.0).join(",")
  row = columns.map(column => column.1).join(",")
  expect parse("{header}\n{row}").readings == readings_in("S1,2027-01-07 09:00,90")
}

test "a column that's needed can't be given twice" {
  name = each("solution", "time", "value")
  expect complaint("solution,time,value,{name.upper_ascii()}")
    == "line 1: the header has more than one column named {name}"
}

test "a row that's short is refused, even if it has the three cells" {
  expect complaint("solution,time,value,lot\n{each("S1", "S1,2027-01-07 09:00,7")}")
    == "line 2: a row has a different number of cells than the header"
}

test "a solution keeps its case and its inner spaces, and loses those around it" {
  expect readings_in("\u{a0}Lot 7b\t,2027-01-07 09:00,1")[0].solution == "Lot 7b"
}

test "groups come from a column that's found as the others are, and change no reading" {
  text =
    "solution, LÖT ,time,value\nS1,\u{a0}L 1\t,2027-01-07 09:00,90\n,,,\nS2,l 1,2027-01-07 09:00,HI"
  plain = parse(text)
  expect plain.groups.is_empty()
  expect parse(text, each("löt", " Löt ")) == LogFile { ..plain, groups: ["L 1", "l 1"] }
  expect parse(text, "solution") == LogFile { ..plain, groups: ["S1", "S2"] }
}

// All that Unicode calls white space, except for the two that end a line.
const spaces = " \t\u{b}\u{c}\u{85}\u{a0}\u{1680}\u{2000}\u{2001}\u{2002}\u{2003}\u{2004}\u{2005}"
  + "\u{2006}\u{2007}\u{2008}\u{2009}\u{200a}\u{2028}\u{2029}\u{202f}\u{205f}\u{3000}"

test "any space may be around a cell or a column's name, or after > or <" {
  space = "{each(spaces.char_list())}"
  text = """
    _solution_,_time_,_value_,_lot_
    _S1_,_2027-01-07 09:00_,_>_600_,_L1_
    _S2_,_2027-01-07 09:00_,_<_20_,_L2_
    """
  expect parse(text.replace("_", each(space[..], "")), "_lot_".replace("_", each(space[..], "")))
    == parse(text.replace("_", ""), "lot")
  expect complaint("solution,time,value,value{space}")
    == "line 1: the header has more than one column named value"
}

test "the groups' column can't be missing, repeated or blank, if it's asked for" {
  (rest, message) = each(
    ("", "line 1: the header has no column named lot"),
    (",lot,LOT", "line 1: the header has more than one column named lot"),
    (",lot\nS1,2027-01-07 09:00,90,\u{a0}", "line 2: the lot is blank"),
  )
  expect complaint("solution,time,value{rest}", "lot") == message
  expect complaint("solution,time,value{rest}") == "accepted"
}

type MicrosOfYear = Int where 0 <= it < 365 * 86_400_000_000
type Row = blank | reading(solution: Bool, micros: MicrosOfYear, value: Value, is_repeated: Bool)

test "each row is read once and exactly, with its own line" (rows: List<Row>) {
  start = time_of("2027-01-01 00:00Z").moment
  var text = "", line = 2, expected = List<Reading>()
  for row in rows {
    :reading(solution, micros, value, is_repeated) = row else {
      text.add(",,\n")
      line += 1
      continue
    }

    moment = start + micros * 1us
    for _ in 0..1 + Int(is_repeated) {
      text.add("{solution},{time.Timestamp.of(moment)},{value.text()}\n")
      expected.push(Reading {
        line,
        solution: "{solution}",
        time: Time { moment, has_offset: true },
        value,
      })

      line += 1
    }
  }

  expect readings_in(text) == expected
}

// A cell as it's written. Some leave a quote open where a line ends.
table Note     | text: Str       | is_open: Bool {
  empty        | ""              | false
  words        | "new vial"      | false
  quoted       | `"new, shaken"` | false
  quoted_ditto | `""""`          | false
  ditto        | `"`             | true
  unfinished   | `"new ""vial""` | true
  two_lines    | "\"new\nvial\"" | true
  two_cr_lines | "\"new\rvial\"" | true
  blank_lines  | "\"\r\n\r\n\""  | true
}

test "each line is one reading, or the log is refused where a cell first runs past its line" (
  header: Note,
  rows: List<Note>,
  column: u8,
  is_crlf: Bool,
) {
  var notes = copy rows, lines = List<Text>()
  notes.insert(0, header)
  for at, note in notes {
    var cells: List<Text> = ["S{at + 1}", "2027-01-07 09:00", "90"]
    if at == 0 { cells = ["solution", "time", "value"] }
    cells.insert(column % 4, note.text)
    lines.push(cells.join(","))
  }

  text = lines.join(if is_crlf { "\r\n" } else { "\n" })
  if notes.find_where(note => note.is_open) is some(at) {
    expect complaint(text) == "line {at + 1}: a quote isn't closed on the line where it opens"
  } else {
    readings = parse(text).readings
    expect readings.size == rows.size
    for at, reading in readings {
      expect reading.line == at + 2 and reading.solution == "S{at + 2}"
    }
  }
}

test "a cell can't run past its line in a column that's read, or in a blank row" {
  row = each(
    `"S|1",2027-01-07 09:00,90`,
    `S1,"2027-01-07 09:00|",90`,
    `S1,2027-01-07 09:00,"|90"`,
    `,"|",`,
  )
  expect complaint("solution,time,value\n\n{row.replace("|", each("\n", "\r\n", "\r"))}")
    == "line 3: a quote isn't closed on the line where it opens"
}

test "a quoted cell on one line is read, however long it is" {
  name = "a, \"b\"".repeat(each(1, 200_000))
  expect readings_in("\"{name.replace(`"`, `""`)}\",2027-01-07 09:00,\"90\"\r\n")[0].solution
    == name
}

test "high and low readings have no number" {
  expect value_of(each("HI", "hi", "High", ">600", "> 33.3")) == :high
  expect value_of(each("LO", "Lo", "LOW", "<20")) == :low
}

test "times are read with or without an offset" {
  expect time_of("2027-01-07T10:00:00+01:00") == time_of("2027-01-07 09:00Z")
  expect time_of("2027-01-07 09:00Z").has_offset
  expect not time_of("2027-01-07 09:00").has_offset
  expect time_of("2027-01-08 00:00:01.5").moment - time_of("2027-01-07 23:59").moment == 61.5s
}

test "a time needs both a real date and a time of day" {
  cell = each("2027-01-07", "09:00", "2027-02-30 09:00", "7/1/2027 09:00", "")
  expect time_of(cell) fails LogError { line: 2, problem: :bad_time(_) }
}

test "a time may have nine decimal places at most" {
  expect time_of("2027-01-07 09:00:00.123456789") == time_of("2027-01-07 09:00:00.123456")
  expect time_of("2027-01-07 09:00:00.1234567891") fails LogError { line: 2, problem: :bad_time(_) }
}

test "a value is never guessed or rounded" {
  expect value_of(
    each("", "E-3", ">", "100 mg/dL", "inf", "Hct", "low battery", ">max", "<<5")
  ) fails LogError { line: 2, problem: :bad_value(_) }

  expect value_of(each("5.0000000001", "1e10")) fails LogError {
    line: 2,
    problem: :number_does_not_fit(_),
  }
}

test "a mistake is reported with its line" {
  expect complaint("") == "line 1: the header has no column named solution"
  expect complaint("solution,time\n") == "line 1: the header has no column named value"
  expect complaint("solution,time,value\n\n ,2027-01-07 09:00,1") == "line 3: the solution is blank"
  expect readings_in("S1,2027-01-07 09:00,5,5") fails LogError {
    line: 2,
    problem: :not_csv(:wrong_cell_count),
  }
}

test "a damaged log is read or refused, with no panic" (position: u16, new_byte: u8) {
  var bytes = copy "solution,time,value\n\"S 1\",2027-01-07T09:00:00.5+01:00,>600\nS2,20270107T0900,1.5e2\n".bytes
  bytes[Int(position) % bytes.size] = new_byte
  _ = complaint(bytes.utf8_lossy())
}

test "a log that will be scaled keeps its values, unless one would be beyond a billion" {
  text = "solution,time,value\nS1,2027-01-07 09:00,>60000000\nS1,2027-01-07 09:01,{each("", "-")}"
  expect parse(text + "55555555.555555555", scale: 18) == parse(text + "55555555.555555555")
  expect parse(text + "55555555.555555556", scale: 18) fails LogError {
    line: 3,
    problem: :too_large_to_convert(_),
  }
}
