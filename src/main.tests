// These tests run the real main on a simulated machine.
import server/scenarios { CommandResult, read_file, run_command, write_file }
import ./pictures { layer, text_between, texts_in }
import ./shapes { three_zones, two_molar_zones, two_zones }

pub const meter_log = """
  solution,time,value
  S1,2027-01-07 09:00,100
  S1,2027-01-07 09:10,110
  S2,2027-01-07 09:20,HI
  S3,2027-01-07 09:30,250
  S4,2027-01-07 09:40,50
  """

pub const reference_log = """
  solution,time,value
  S1,2027-01-07 09:01,100
  S1,2027-01-07 09:15,100
  S2,2027-01-07 09:20,190
  S3,2027-01-07 09:30,180
  S4,2027-01-07 09:46,50
  """

// Of those logs' four pairs, two are in Good and one has a HI.
pub const half_good = `{"criteria": [{"name": "Half", "zone": "Good", "percent": 50}]}`

pub const inputs = "--meter m.csv --reference r.csv --zones z.json"

pub fn with_tool(scene: fn()) {
  files = [
    ("m.csv", meter_log),
    ("r.csv", reference_log),
    ("z.json", three_zones),
    ("c.json", half_good),
  ]
  scenarios.run(main, autostart: false, files: files.map(x => (x.0, x.1.bytes)), scene)
}

pub fn refusal(exit_code: u8, message: Str) -> CommandResult {
  CommandResult { exit_code, stderr: "zonechart: {message}\n" }
}

// Each word is a reading, such as "G100,09:00,104".
pub fn log_of(words: Str) -> Text {
  rows = words.words().map(word => {
    (solution, some(rest)) = word.cut(',') else panic("{word} isn't a reading")
    "{solution},2027-01-05 {rest}\n"
  })

  "solution,time,value\n{rows.join("")}"
}

pub const most_in_a = `{"criteria": [{"name": "In A", "zone": "A", "percent": 95}]}`

// Replaces all four of the files that `with_tool` starts with.
pub fn write_inputs(
  meter: [u8],
  reference: [u8],
  grid: [u8] = two_zones,
  requirements: [u8] = most_in_a,
) {
  write_file("m.csv", meter)
  write_file("r.csv", reference)
  write_file("z.json", grid)
  write_file("c.json", requirements)
}

// Runs the command on these inputs, and returns the rows of its list. The chart is left in c.svg.
pub fn rows_listed(
  meter: Str,
  reference: Str,
  grid: Str = two_zones,
  options: Str = "",
) -> List<Text> {
  write_inputs(log_of(meter), log_of(reference), grid)
  expect run_command("{inputs} -o c.svg --pairs p.csv {options}") == CommandResult {}
  list = read_file("p.csv") else panic("there's no list")
  list.lines()[1..].map(line => "{line}")
}

fn dots_with(options: Str) -> Int {
  layer(run_command("{inputs} {options}").stdout, "pairs").count(dot => dot.starts_with("<circle"))
}

test "the window decides which readings pair" with scenarios {
  with_tool(() => {
    expect [dots_with(""), dots_with("--window 6m"), dots_with("--window 0s")] == [3, 4, 1]
    expect run_command("{inputs} --window=-1s").exit_code == 2
  })
}

test "the default window is exactly 5 minutes" with scenarios {
  with_tool(() => {
    write_file("r.csv", reference_log.replace("09:15", "09:15:00.000001"))
    expect dots_with("") == 2
  })
}

test "a meter reading that's nearer to the next reference reading pairs with it" with scenarios {
  with_tool(() => {
    meter = "G100,09:03,101 G100,09:08,120 G100,09:13,97"
    reference = "G100,09:00,102 G100,09:05,101 G100,09:10,100"
    expect rows_listed(meter, reference) == [
      "G100,2,101,3,101,in zone,A",
      "G100,3,120,4,100,in zone,B",
      "G100,4,97,,,unpaired,",
      "G100,,,2,102,unpaired,",
    ]
  })
}

test "pairs that are all high or low give no warning" with scenarios {
  with_tool(() => {
    write_file("m.csv", "solution,time,value\nS2,2027-01-07 09:20,HI")
    expect run_command("{inputs} -o c.svg") == CommandResult {}
  })
}

test "logs that make no pairs give a chart and a warning" with scenarios {
  with_tool(() => {
    write_file("r.csv", each(reference_log.replace(" 09:", " 10:"), "solution,time,value"))
    warning = "zonechart: warning: no readings paired; check the solutions' names and the clocks\n"
    expect run_command("{inputs} -o c.svg") == CommandResult { stderr: warning }
    expect read_file("c.svg") is not none
  })
}

// Returns the texts of the bias panel in c.svg that lie between two of its labels.
fn figures_between(label: Str, next: Str) -> Text {
  shown = texts_in(read_file("c.svg") else panic("there's no chart"))
  panel = shown.cut_text("|Bias across the measuring range").1 else panic("there's no bias panel")
  text_between(panel, "|{label}|", "|{next}|")
}

fn band_edges() -> Text { figures_between("Mean bias of a band", "Reference (mg/dL)") }
fn band_sizes() -> Text { figures_between("Pairs", "Mean bias") }
fn band_means() -> Text { figures_between("Mean bias", "% of reference") }

test "a wild meter reading, or a pair with a HI, doesn't stretch the bias bands" with scenarios {
  with_tool(() => {
    meter = "G040,09:01,44 G120,09:11,9999 G260,09:21,250 G580,09:31,590 G900,09:41,HI"
    reference = "G040,09:00,40 G120,09:10,120 G260,09:20,260 G580,09:30,580 G900,09:40,900"
    expect rows_listed(meter, reference) == [
      "G040,2,44,2,40,in zone,A",
      "G120,3,9999,3,120,outside every zone,",
      "G260,4,250,4,260,in zone,A",
      "G580,5,590,5,580,in zone,A",
      "G900,6,HI,6,900,high or low,",
    ]
    expect band_edges() == "0|50|100|150|200|250|300|350|400|450|500|550|600"
    expect band_sizes() == "1|0|1|0|0|1|0|0|0|0|0|1"
    expect band_means() == "+4.0|–|+9879.0|–|–|-10.0|–|–|–|–|–|+10.0"
  })
}

test "wide zones, or an unpaired reading, don't stretch the bias bands" with scenarios {
  with_tool(() => {
    wide_zones = two_zones.replace("600", "12000").replace("480", "9600").replace("720", "14400")
    reference = "G100,09:00,100 G100,09:10,100 G700,10:00,700"
    expect rows_listed("G100,09:00,104 G100,09:10,98", reference, wide_zones)
      == ["G100,2,104,2,100,in zone,A", "G100,3,98,3,100,in zone,A", "G700,,,4,700,unpaired,"]
    expect band_edges() == "0|10|20|30|40|50|60|70|80|90|100"
    expect band_sizes() == "0|0|0|0|0|0|0|0|0|2"
    expect band_means() == "–|–|–|–|–|–|–|–|–|+1.0"
  })
}

test "a log in mmol/L is placed in zones in mg/dL, and listed in its own unit" with scenarios {
  with_tool(() => {
    meter = "S1,09:00:30,5.5 S2,09:10:30,7.5 S3,09:20:30,45"
    reference = "S1,09:00,100 S2,09:10,100 S3,09:20,500"
    expect rows_listed(meter, reference, two_zones, "--meter-unit mmol/L") == [
      "S1,2,5.5,2,100,in zone,A",
      "S2,3,7.5,3,100,in zone,B",
      "S3,4,45,4,500,outside every zone,",
    ]
  })
}

test "a log in mg/dL is placed in zones in mmol/L, and listed in its own unit" with scenarios {
  with_tool(() => {
    (meter, reference) = ("S1,09:00:30,5.2 S2,09:10:30,7", "S1,09:00,90 S2,09:10,200")
    grid = two_molar_zones.replace("mmol/L", " mmol/l ")
    expect rows_listed(meter, reference, grid, "--reference-unit MG/DL")
      == ["S1,2,5.2,2,90,in zone,A", "S2,3,7,3,200,in zone,B"]
  })
}

test "a converted log's high, low and unpaired readings are listed as logged" with scenarios {
  with_tool(() => {
    meter = "S1,09:00:30,>33.3 S2,09:10:30,LO S3,09:20:30,10.4 S4,09:30:30,6.1"
    reference = "S1,09:00,31 S2,09:10,1.2 S3,09:20,10"
    options = "--meter-unit mmol/L --reference-unit mmol/L"
    expect rows_listed(meter, reference, two_zones, options) == [
      "S1,2,HI,2,31,high or low,",
      "S2,3,LO,3,1.2,high or low,",
      "S3,4,10.4,4,10,in zone,A",
      "S4,5,6.1,,,unpaired,",
    ]
  })
}

test "the criteria's bounds stay in the zones' unit" with scenarios {
  with_tool(() => {
    meter = "S1,09:00:30,81 S2,09:10:30,126 S3,09:20:30,189 S4,09:30:30,HI"
    reference = "S1,09:00,72 S2,09:10,90 S3,09:20,180 S4,09:30,450"
    requirements = `
      {"criteria": [
        {"name": "Low", "zone": "A", "percent": 95, "below": 5.55},
        {"name": "High", "zone": "A", "percent": 95, "from": 5.55}
      ]}
      `
    write_inputs(log_of(meter), log_of(reference), two_molar_zones, requirements)
    options = "--meter-unit mg/dL --reference-unit mg/dL --criteria c.json --verdict v.csv"
    finished = run_command("{inputs} {options}")
    expect finished.exit_code == 4 and finished.stdout.contains("is below 5.55 mmol/L")
    expect read_file("v.csv") == """
      criterion,group,plotted,within,high_or_low,share,result
      Low,,2,1,0,50.0%,fail
      High,,1,1,1,100.0%,undecided

      """
  })
}

test "naming the zones' own unit converts nothing" with scenarios {
  with_tool(() => {
    (meter, reference) = ("S1,09:00:30,104 S2,09:10:30,5.5", "S1,09:00,100 S2,09:10,100")
    expect rows_listed(meter, reference, two_zones, "--meter-unit mg/dl")
      == ["S1,2,104,2,100,in zone,A", "S2,3,5.5,3,100,in zone,B"]
  })
}

test "naming the zones' own unit changes no output, and no limit" with scenarios {
  with_tool(() => {
    (meter, reference) = ("S1,09:00,5.5 S2,09:10,HI S3,09:20,1e9", "S1,09:00,5 S2,09:10,25")
    (grid, unit) = each((two_zones, "mg/dL"), (two_molar_zones, "mmol/L"))
    (rows, picture) = (rows_listed(meter, reference, grid), read_file("c.svg"))
    options = "{each("", "--meter-unit {unit}")} {each("", "--reference-unit {unit}")}"
    expect rows_listed(meter, reference, grid, options) == rows and read_file("c.svg") == picture
  })
}

test "with a log's unit, any other unit is a mistake in the zones" with scenarios {
  with_tool(() => {
    write_file("z.json", two_zones.replace("mg/dL", "mg/L"))
    expect run_command("{inputs} {each("--meter-unit", "--reference-unit")} mmol/L")
      == refusal(1, `z.json: the unit is "mg/L", but must be mg/dL or mmol/L if a log's is given`)
  })
}

test "once a log is converted, neither may go beyond a billion in mg/dL" with scenarios {
  with_tool(() => {
    (name, grid, option) = each(
      ("m.csv", two_zones, "--meter-unit mmol/L"),
      ("r.csv", two_zones, "--reference-unit mmol/L"),
      ("m.csv", two_molar_zones, "--reference-unit mg/dL"),
      ("r.csv", two_molar_zones, "--meter-unit mg/dL"),
    )
    write_file(name, log_of("S1,09:00:30,5.5 S2,09:10:30,60000000"))
    write_file("z.json", grid)
    expect run_command("{inputs} {option}")
      == refusal(1, "{name}: line 3: 60000000 mmol/L is beyond a billion in mg/dL")
  })
}

const example_meter: [u8] = embed "../example/meter.csv"
const example_reference: [u8] = embed "../example/reference.csv"
const example_zones: [u8] = embed "../example/zones.json"
const example_criteria: [u8] = embed "../example/criteria.json"

fn write_example(meter: [u8] = example_meter) {
  write_inputs(meter, example_reference, example_zones, example_criteria)
}

test "the example in the README draws a chart" with scenarios {
  with_tool(() => {
    write_example()
    expect dots_with("") == 122
  })
}

test "the example's criteria give the rows in the README" with scenarios {
  with_tool(() => {
    write_example()
    expect run_command("{inputs} --criteria c.json --verdict v.csv").exit_code == 4
    expect read_file("v.csv") == """
      criterion,group,plotted,within,high_or_low,share,result
      Low range,,32,26,0,81.3%,pass
      Low range,L1,11,10,0,90.9%,pass
      Low range,L2,11,9,0,81.8%,pass
      Low range,L3,10,7,0,70.0%,fail
      High range,,90,84,3,93.3%,pass
      High range,L1,31,29,0,93.5%,pass
      High range,L2,28,27,2,96.4%,pass
      High range,L3,31,28,1,90.3%,pass
      No large errors,,122,121,3,99.2%,undecided
      No large errors,L1,42,42,0,100.0%,pass
      No large errors,L2,39,39,2,100.0%,undecided
      No large errors,L3,41,40,1,97.6%,fail

      """
  })
}

test "a wild meter reading in the example changes only its own band" with scenarios {
  with_tool(() => {
    charts = ["36", "9999"].map(value => {
      write_example(example_meter.replace("08:33:37,36", "08:33:37,{value}"))
      expect run_command("{inputs} -o c.svg") == CommandResult {}
      expect band_edges() == "0|50|100|150|200|250|300|350|400|450|500|550|600"
      (band_sizes(), band_means())
    })

    [(sizes, means), (wild_sizes, wild_means)] = charts else panic("there are two charts")
    expect wild_sizes == sizes
    expect wild_means != means and wild_means.cut('|').1 == means.cut('|').1
  })
}
