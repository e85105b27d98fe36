// The verdict's rows and exit code, and the warning of readings that weren't judged.
import server/scenarios { CommandResult, read_file, run_command, write_file }
import ../main { half_good, inputs, log_of, with_tool, write_inputs }
import ../pictures { texts_in }
import ../shapes { graded_zones }

// Each count is written as "1 of 5".
fn unjudged(meter: Str, reference: Str) -> Text {
  "{meter} meter readings and {reference} reference readings have no partner, and weren't judged"
}

fn unjudged_warning(meter: Str, reference: Str) -> Text {
  "zonechart: warning: {unjudged(meter, reference)}\n"
}

// Runs the command on these inputs, and returns its exit code and the rows of its verdict. Each of
// the meter's readings ends with its lot.
fn rows_judged(
  meter: Str,
  reference: Str,
  requirements: Str,
  stderr: Str = "",
) -> (Int, List<Text>) {
  with_lots = log_of(meter).replace("value", "value,Lot")
  write_inputs(with_lots, log_of(reference), graded_zones, requirements)
  finished = run_command("{inputs} --criteria c.json -o c.svg --verdict v.csv")
  expect finished == CommandResult { exit_code: finished.exit_code, stderr }
  saved = read_file("v.csv") else panic("there's no verdict")
  expect saved.lines()[0] == "criterion,group,plotted,within,high_or_low,share,result"
  (finished.exit_code, saved.lines()[1..].map(line => "{line}"))
}

test "each criterion has its own zone and range" with scenarios {
  with_tool(() => {
    meter = "G050,09:00,52,L1 G100,09:10,101,L1 G100,09:20,120,L1 G300,09:30,290,L1"
    reference = "G050,09:00,50 G100,09:10,99.9 G100,09:20,100 G300,09:30,300"
    requirements = `
      {"criteria": [
        {"name": "In A", "zone": "A", "percent": 75, "min_pairs": 4},
        {"name": "A or B", "zone": " B ", "percent": 100},
        {"name": "Low range", "zone": "A", "percent": 95, "from": 0, "below": 100},
        {"name": "High range", "zone": "A", "percent": 50, "from": 100}
      ]}
      `
    expect rows_judged(meter, reference, requirements)
      == (
        0,
        [
          "In A,,4,3,0,75.0%,pass",
          "A or B,,4,4,0,100.0%,pass",
          "Low range,,2,2,0,100.0%,pass",
          "High range,,2,1,0,50.0%,pass",
        ],
      )
  })
}

test "each lot is judged by itself, even one with no pair" with scenarios {
  with_tool(() => {
    meter = """
      G100,09:00,104,L2 G100,09:10,130,L1 G200,09:20,190,\u{a0}L2\u{a0} G200,09:30,210,L1
      G300,09:40,310,L2 G300,09:50,9999,L1 G400,10:00,380,L2 G400,10:10,395,L3
      """
    reference = """
      G100,09:00,100 G100,09:10,100 G200,09:20,200 G200,09:30,200 G300,09:40,300 G300,09:50,300
      G400,10:00,400
      """
    requirements = `
      {"by": "lot", "criteria": [
        {"name": "In A", "zone": "A", "percent": 70},
        {"name": "Any zone", "zone": "C", "percent": 60}
      ]}
      `
    expect rows_judged(meter, reference, requirements, unjudged_warning("1 of 8", "0 of 7"))
      == (
        4,
        [
          "In A,,7,5,0,71.4%,pass",
          "In A,L2,4,4,0,100.0%,pass",
          "In A,L1,3,1,0,33.3%,fail",
          "In A,L3,0,0,0,,too few",
          "Any zone,,7,6,0,85.7%,pass",
          "Any zone,L2,4,4,0,100.0%,pass",
          "Any zone,L1,3,2,0,66.7%,pass",
          "Any zone,L3,0,0,0,,too few",
        ],
      )
  })
}

test "the groups may be the solutions" with scenarios {
  with_tool(() => {
    meter = "G300,09:00,310,L1 G100,09:10,160,L1 G300,09:20,280,L1"
    reference = "G300,09:00,300 G100,09:10,100 G300,09:20,300 G500,09:30,500"
    requirements = `
      {"by": "solution", "criteria": [
        {"name": "A or B", "zone": "B", "percent": 60, "min_pairs": 2}
      ]}
      `
    expect rows_judged(meter, reference, requirements, unjudged_warning("0 of 3", "1 of 4"))
      == (
        5,
        [
          "A or B,,3,2,0,66.7%,pass",
          "A or B,G300,2,2,0,100.0%,pass",
          "A or B,G100,1,0,0,0.0%,too few",
        ],
      )
  })
}

test "high or low pairs can leave a row undecided" with scenarios {
  with_tool(() => {
    meter = """
      G100,09:00,104,L1 G200,09:10,195,L1 G240,09:20,LO,L1 G300,09:30,310,L1 G700,09:40,590,L1
      G700,09:50,HI,L1
      """
    reference = "G100,09:00,100 G200,09:10,200 G240,09:20,233.9 G300,09:30,300 G700,09:40,HI"
    requirements = `
      {"criteria": [
        {"name": "Strict", "zone": "A", "percent": 100},
        {"name": "Loose", "zone": "A", "percent": 60},
        {"name": "From zero", "zone": "A", "percent": 75, "from": 0},
        {"name": "Enough pairs", "zone": "A", "percent": 60, "min_pairs": 4}
      ]}
      `
    expect rows_judged(meter, reference, requirements, unjudged_warning("1 of 6", "0 of 5"))
      == (
        5,
        [
          "Strict,,3,3,2,100.0%,undecided",
          "Loose,,3,3,2,100.0%,pass",
          "From zero,,3,3,1,100.0%,pass",
          "Enough pairs,,3,3,2,100.0%,too few",
        ],
      )
  })
}

test "percentages are compared exactly" with scenarios {
  with_tool(() => {
    meter = "G100,09:00,104,L1 G200,09:10,150,L1 G300,09:20,310,L1 G580,09:30,HI,L1"
    reference = "G100,09:00,100 G200,09:10,200 G300,09:20,300 G580,09:30,580"
    requirements = `
      {"criteria": [
        {"name": "Just under", "zone": "A", "percent": 66.666666666, "below": 500},
        {"name": "Just over", "zone": "A", "percent": 66.666666667, "below": 500},
        {"name": "In reach", "zone": "A", "percent": 75},
        {"name": "Out of reach", "zone": "A", "percent": 75.1}
      ]}
      `
    expect rows_judged(meter, reference, requirements)
      == (
        4,
        [
          "Just under,,3,2,0,66.7%,pass",
          "Just over,,3,2,0,66.7%,fail",
          "In reach,,3,2,1,66.7%,undecided",
          "Out of reach,,3,2,1,66.7%,fail",
        ],
      )
  })
}

test "the verdict gives the exit code, once every output is written" with scenarios {
  with_tool(() => {
    (percent, exit_code, verdict) =
      each(("50", 0, "Pass"), ("75", 5, "Undecided"), ("76", 4, "Fail"))
    write_file("c.json", half_good.replace("50", percent))
    expect run_command("{inputs} --criteria c.json -o c.svg --pairs p.csv")
      == CommandResult { exit_code, stderr: unjudged_warning("1 of 5", "1 of 5") }
    expect run_command("{inputs} --pairs plain.csv").exit_code == 0
    expect read_file("c.svg") is some(picture)
      and texts_in(picture).starts_with("Meter accuracy|Verdict: {verdict}|")
    expect read_file("p.csv") == read_file("plain.csv")
    expect run_command("{inputs} --criteria c.json -o nowhere/c.svg").exit_code == 3
  })
}

test "logs that make no pairs never pass" with scenarios {
  with_tool(() => {
    write_file("m.csv", "solution,time,value")
    write_file("c.json", half_good.replace("50}]", `0}], "by": "solution"`))
    finished = run_command("{inputs} --criteria c.json")
    expect finished.exit_code == 5 and finished.stderr.contains("no readings paired")
  })
}

test "a Pass says that most readings weren't judged" with scenarios {
  with_tool(() => {
    write_inputs(
      log_of("a,09:00:30,104" + " B,09:10:10,LO".repeat(9)),
      log_of("a,09:00,100" + " b,09:10,400".repeat(9)),
    )
    expect run_command("{inputs} --criteria c.json -o c.svg --verdict v.csv")
      == CommandResult { stderr: unjudged_warning("9 of 10", "9 of 10") }
    expect read_file("v.csv")
      == "criterion,group,plotted,within,high_or_low,share,result\nIn A,,1,1,0,100.0%,pass\n"
    expect read_file("c.svg") is some(picture)
      and texts_in(picture)
        .replace("&#39;", "'")
        .contains("|Verdict: Pass|{unjudged("9 of 10", "9 of 10")}|")

    plain = run_command(inputs)
    expect plain.stderr == "" and not plain.stdout.contains("judged")
  })
}

test "a high or low reading is in the warning only if it has no partner" with scenarios {
  with_tool(() => {
    write_inputs(
      log_of("S1,09:00:30,20 S2,09:10:30,HI"),
      log_of("S1,09:00,400 S2,09:10,590 S3,09:20,HI"),
    )
    expect run_command("{inputs} --criteria c.json -o c.svg --verdict v.csv")
      == CommandResult { exit_code: 4, stderr: unjudged_warning("0 of 2", "1 of 3") }
    expect read_file("v.csv") is some(rows) and rows.ends_with("result\nIn A,,1,0,1,0.0%,fail\n")
  })
}

test "a verdict that's saved has its warning, even if the chart is then lost" with scenarios {
  with_tool(() => {
    finished = run_command("{inputs} --criteria c.json --verdict v.csv -o nowhere/c.svg")
    expect finished.exit_code == 3 and read_file("v.csv") is not none
    expect finished.stderr.starts_with(unjudged_warning("1 of 5", "1 of 5"))
  })
}
