// The command lines that are refused.
import server/scenarios { read_file, run_command, write_file }
import ../main { inputs, log_of, with_tool, write_inputs }

test "a second day's logs are refused, and don't replace the first" with scenarios {
  with_tool(() => {
    write_inputs(log_of("S1,09:00:30,20"), log_of("S1,09:00,400"))
    write_file("m2.csv", log_of("S2,09:00:30,104"))
    write_file("r2.csv", log_of("S2,09:00,100"))
    finished = run_command("{inputs} --meter m2.csv --reference r2.csv --criteria c.json -o c.svg")
    expect finished.exit_code == 2 and finished.stderr.contains("--meter was given twice")
    expect read_file("c.svg") is none
  })
}

test "no option may be given twice, even with the same value" with scenarios {
  with_tool(() => {
    options = "{inputs} --meter-unit mg/dL --reference-unit mg/dL --criteria c.json --window 90s "
      + "--title Lot7 --out c.svg --pairs p.csv --verdict v.csv"
    words = options.words().list()
    at = 2 * each(0..11)
    finished = run_command("{options} {words[at]}{each(" ", "=")}{words[at + 1]}")
    expect finished.exit_code == 2 and finished.stderr.contains("{words[at]} was given twice")
    expect ["c.svg", "p.csv", "v.csv"].all(name => read_file(name) is none)
  })
}

test "-o and --out are one option" with scenarios {
  with_tool(() => {
    (first, second) = each(("-o", "--out"), ("--out", "-o"), ("-o", "-o"))
    finished = run_command("{inputs} {first} a.svg {second} b.svg")
    expect finished.exit_code == 2 and finished.stderr.contains("--out was given twice")
    expect read_file("a.svg") is none and read_file("b.svg") is none
  })
}

test "--verdict needs --criteria" with scenarios {
  with_tool(() => {
    finished = run_command("{inputs} -o c.svg --verdict v.csv")
    expect finished.exit_code == 2 and finished.stderr.contains("--verdict needs --criteria")
    expect read_file("c.svg") is none and read_file("v.csv") is none
  })
}

test "any other unit is a wrong option" with scenarios {
  with_tool(() => {
    option = each("--meter-unit", "--reference-unit")
    finished = run_command("{inputs} {option}={each("g/L", "mg_dl", "mg-dl", "")}")
    expect finished.exit_code == 2 and finished.stdout == ""
    expect finished.stderr.contains(option) and finished.stderr.contains("mg/dL or mmol/L")
  })
}
