// Where the command writes, in what order, and what it refuses to overwrite.
import server/scenarios { CommandResult, read_file, run_command }
import ../main { inputs, refusal, rows_listed, with_tool }

test "the chart is printed, or saved with --out" with scenarios {
  with_tool(() => {
    printed = run_command("{inputs} --title Lot7")
    expect printed.exit_code == 0 and printed.stdout.contains("<title>Lot7</title>")
    expect run_command("{inputs} --title Lot7 -o c.svg") == CommandResult { ..printed, stdout: "" }
    expect read_file("c.svg") == printed.stdout
    expect run_command("{inputs} -o nowhere/c.svg").exit_code == 3
  })
}

test "--pairs saves the list of pairs" with scenarios {
  with_tool(() => {
    expect run_command("{inputs} -o c.svg --pairs p.csv").exit_code == 0
    expect read_file("p.csv") == """
      solution,meter_line,meter,reference_line,reference,outcome,zone
      S1,2,100,2,100,in zone,Good
      S1,3,110,3,100,in zone,Good
      S2,4,HI,4,190,high or low,
      S3,5,250,5,180,outside every zone,
      S4,6,50,,,unpaired,
      S4,,,6,50,unpaired,

      """
  })
}

test "the list has no name that would run as a formula, and keeps a minus" with scenarios {
  with_tool(() => {
    expect rows_listed("=S1,09:00,104 Blank,09:10,3", "=S1,09:00,100 Blank,09:10,-0.5") == [
      `"'=S1","2","104","2","100","in zone","A"`,
      `"Blank","3","3","3","-0.5","outside every zone",""`,
    ]
  })
}

test "a list that can't be saved is reported" with scenarios {
  with_tool(() => {
    expect run_command("{inputs} -o c.svg --pairs nowhere/p.csv").exit_code == 3
  })
}

test "the verdict is saved after the list and before the chart" with scenarios {
  with_tool(() => {
    names = ["p.csv", "v.csv", "c.svg"]
    lost = each(0..3)
    outputs = "--pairs p.csv --verdict v.csv -o c.svg".replace(names[lost], "nowhere/x")
    expect run_command("{inputs} --criteria c.json {outputs}").exit_code == 3
    for at, name in names { expect (read_file(name) is not none) == (at < lost) }
  })
}

test "the two outputs can't be one file" with scenarios {
  with_tool(() => {
    expect run_command("{inputs} -o new --pairs ./new") == refusal(2, "./new would overwrite new")
  })
}

test "the verdict can't share a file with another output" with scenarios {
  with_tool(() => {
    expect run_command("{inputs} --criteria c.json {each("-o", "--pairs")} new --verdict ./new")
      == refusal(2, "./new would overwrite new")
  })
}

test "an input is never overwritten" with scenarios {
  with_tool(() => {
    name = each("m.csv", "r.csv", "z.json")
    before = read_file(name)
    expect run_command("{inputs} {each("-o", "--pairs")} ./{name}")
      == refusal(2, "./{name} would overwrite {name}")
    expect read_file(name) == before
  })
}

test "with criteria too, an input is never overwritten" with scenarios {
  with_tool(() => {
    name = each("m.csv", "r.csv", "z.json", "c.json")
    before = read_file(name)
    expect run_command("{inputs} --criteria c.json {each("-o", "--pairs", "--verdict")} ./{name}")
      == refusal(2, "./{name} would overwrite {name}")
    expect read_file(name) == before
  })
}
