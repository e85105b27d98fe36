// Helpers for the tests in command/, which run the real main on a simulated machine.
import server/scenarios { CommandResult, read_file, run_command, write_file }
import ./pictures { layer, text_between, texts_in }
import ./shapes { three_zones, two_zones }

pub const meter_log = """
  solution,time,value
  S1,2027-01-07 09:00,100
  S1,2027-01-07 09:10,110
  S2,2027-01-07 09:20,HI
  S3,2027-01-07 09:30,250
  S4,2027-01-07 09:40,50
  """

pub const reference_log = """
  solution,time,value
  S1,2027-01-07 09:01,100
  S1,2027-01-07 09:15,100
  S2,2027-01-07 09:20,190
  S3,2027-01-07 09:30,180
  S4,2027-01-07 09:46,50
  """

// Of those logs' four pairs, two are in Good and one has a HI.
pub const half_good = `{"criteria": [{"name": "Half", "zone": "Good", "percent": 50}]}`

pub const most_in_a = `{"criteria": [{"name": "In A", "zone": "A", "percent": 95}]}`

pub const inputs = "--meter m.csv --reference r.csv --zones z.json"

// The machine starts with the files that `inputs` names, and criteria in c.json.
pub fn with_tool(scene: fn()) {
  files = [
    ("m.csv", meter_log),
    ("r.csv", reference_log),
    ("z.json", three_zones),
    ("c.json", half_good),
  ]
  scenarios.run(main, autostart: false, files: files.map(x => (x.0, x.1.bytes)), scene)
}

pub fn refusal(exit_code: u8, message: Str) -> CommandResult {
  CommandResult { exit_code, stderr: "zonechart: {message}\n" }
}

// Each word is a reading, such as "G100,09:00,104".
pub fn log_of(words: Str) -> Text {
  rows = words.words().map(word => {
    (solution, some(rest)) = word.cut(',') else panic("{word} isn't a reading")
    "{solution},2027-01-05 {rest}\n"
  })

  "solution,time,value\n{rows.join("")}"
}

// Replaces all four of the files that `with_tool` starts with.
pub fn write_inputs(
  meter: [u8],
  reference: [u8],
  grid: [u8] = two_zones,
  requirements: [u8] = most_in_a,
) {
  write_file("m.csv", meter)
  write_file("r.csv", reference)
  write_file("z.json", grid)
  write_file("c.json", requirements)
}

// Returns the lines of a CSV file that was saved, below its header.
pub fn rows_in(name: Str) -> List<Text> {
  saved = read_file(name) else panic("there's no {name}")
  saved.lines()[1..].map(line => "{line}")
}

// Runs the command on these inputs, and returns the rows of its list. The chart is left in c.svg.
pub fn rows_listed(
  meter: Str,
  reference: Str,
  grid: Str = two_zones,
  options: Str = "",
) -> List<Text> {
  write_inputs(log_of(meter), log_of(reference), grid)
  expect run_command("{inputs} -o c.svg --pairs p.csv {options}") == CommandResult {}
  rows_in("p.csv")
}

// Runs the command, and counts the dots in its scatter.
pub fn dots_with(options: Str) -> Int {
  layer(run_command("{inputs} {options}").stdout, "pairs").count(dot => dot.starts_with("<circle"))
}

// Returns the texts of the bias panel in c.svg that lie between two of its labels.
fn figures_between(label: Str, next: Str) -> Text {
  shown = texts_in(read_file("c.svg") else panic("there's no chart"))
  panel = shown.cut_text("|Bias across the measuring range").1 else panic("there's no bias panel")
  text_between(panel, "|{label}|", "|{next}|")
}

pub fn band_edges() -> Text { figures_between("Mean bias of a band", "Reference (mg/dL)") }
pub fn band_sizes() -> Text { figures_between("Pairs", "Mean bias") }
pub fn band_means() -> Text { figures_between("Mean bias", "% of reference") }
