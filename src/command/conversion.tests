// The options that give a log's unit.
import server/scenarios { CommandResult, read_file, run_command, write_file }
import ../main { inputs, log_of, refusal, rows_in, rows_listed, with_tool, write_inputs }
import ../shapes { two_molar_zones, two_zones }

test "a log in mmol/L is placed in zones in mg/dL, and listed in its own unit" with scenarios {
  with_tool(() => {
    meter = "S1,09:00:30,5.5 S2,09:10:30,7.5 S3,09:20:30,45"
    reference = "S1,09:00,100 S2,09:10,100 S3,09:20,500"
    expect rows_listed(meter, reference, two_zones, "--meter-unit mmol/L") == [
      "S1,2,5.5,2,100,in zone,A",
      "S2,3,7.5,3,100,in zone,B",
      "S3,4,45,4,500,outside every zone,",
    ]
  })
}

test "a log in mg/dL is placed in zones in mmol/L, and listed in its own unit" with scenarios {
  with_tool(() => {
    (meter, reference) = ("S1,09:00:30,5.2 S2,09:10:30,7", "S1,09:00,90 S2,09:10,200")
    grid = two_molar_zones.replace("mmol/L", " mmol/l ")
    expect rows_listed(meter, reference, grid, "--reference-unit MG/DL")
      == ["S1,2,5.2,2,90,in zone,A", "S2,3,7,3,200,in zone,B"]
  })
}

test "a converted log's high, low and unpaired readings are listed as logged" with scenarios {
  with_tool(() => {
    meter = "S1,09:00:30,>33.3 S2,09:10:30,LO S3,09:20:30,10.4 S4,09:30:30,6.1"
    reference = "S1,09:00,31 S2,09:10,1.2 S3,09:20,10"
    options = "--meter-unit mmol/L --reference-unit mmol/L"
    expect rows_listed(meter, reference, two_zones, options) == [
      "S1,2,HI,2,31,high or low,",
      "S2,3,LO,3,1.2,high or low,",
      "S3,4,10.4,4,10,in zone,A",
      "S4,5,6.1,,,unpaired,",
    ]
  })
}

test "the criteria's bounds stay in the zones' unit" with scenarios {
  with_tool(() => {
    meter = "S1,09:00:30,81 S2,09:10:30,126 S3,09:20:30,189 S4,09:30:30,HI"
    reference = "S1,09:00,72 S2,09:10,90 S3,09:20,180 S4,09:30,450"
    requirements = `
      {"criteria": [
        {"name": "Low", "zone": "A", "percent": 95, "below": 5.55},
        {"name": "High", "zone": "A", "percent": 95, "from": 5.55}
      ]}
      `
    write_inputs(log_of(meter), log_of(reference), two_molar_zones, requirements)
    options = "--meter-unit mg/dL --reference-unit mg/dL --criteria c.json --verdict v.csv"
    finished = run_command("{inputs} {options}")
    expect finished.exit_code == 4 and finished.stdout.contains("is below 5.55 mmol/L")
    expect read_file("v.csv") == """
      criterion,group,plotted,within,high_or_low,share,result
      Low,,2,1,0,50.0%,fail
      High,,1,1,1,100.0%,undecided

      """
  })
}

test "a converted reference on a bound, or a hair below it, is judged exactly" with scenarios {
  with_tool(() => {
    meter = "S1,09:00,100 S2,09:10,100 S3,09:20,120 S4,09:30,LO S5,09:40,HI"
    reference =
      "S1,09:00,99.899999999 S2,09:10,99.9 S3,09:20,100 S4,09:30,99.899999999 S5,09:40,99.9"
    requirements = `
      {"criteria": [
        {"name": "Low", "zone": "A", "percent": 50, "below": 5.55},
        {"name": "High", "zone": "A", "percent": 50, "from": 5.55}
      ]}
      `
    write_inputs(log_of(meter), log_of(reference), two_molar_zones, requirements)
    options = "--meter-unit mg/dL --reference-unit mg/dL --criteria c.json --verdict v.csv"
    expect run_command("{inputs} {options} -o c.svg") == CommandResult { exit_code: 5 }
    expect rows_in("v.csv") == ["Low,,1,1,1,100.0%,pass", "High,,2,1,1,50.0%,undecided"]
  })
}

test "naming the zones' own unit converts nothing" with scenarios {
  with_tool(() => {
    (meter, reference) = ("S1,09:00:30,104 S2,09:10:30,5.5", "S1,09:00,100 S2,09:10,100")
    expect rows_listed(meter, reference, two_zones, "--meter-unit mg/dl")
      == ["S1,2,104,2,100,in zone,A", "S2,3,5.5,3,100,in zone,B"]
  })
}

test "naming the zones' own unit changes no output, and no limit" with scenarios {
  with_tool(() => {
    (meter, reference) = ("S1,09:00,5.5 S2,09:10,HI S3,09:20,1e9", "S1,09:00,5 S2,09:10,25")
    (grid, unit) = each((two_zones, "mg/dL"), (two_molar_zones, "mmol/L"))
    (rows, picture) = (rows_listed(meter, reference, grid), read_file("c.svg"))
    options = "{each("", "--meter-unit {unit}")} {each("", "--reference-unit {unit}")}"
    expect rows_listed(meter, reference, grid, options) == rows and read_file("c.svg") == picture
  })
}

test "with a log's unit, any other unit is a mistake in the zones" with scenarios {
  with_tool(() => {
    write_file("z.json", two_zones.replace("mg/dL", "mg/L"))
    expect run_command("{inputs} {each("--meter-unit", "--reference-unit")} mmol/L")
      == refusal(1, `z.json: the unit is "mg/L", but must be mg/dL or mmol/L if a log's is given`)
  })
}

test "once a log is converted, an overlap is still reported in the zones' numbers" with scenarios {
  with_tool(() => {
    grid = two_molar_zones.replace("[30, 0], [30, 24]", "[30, 0], [30, 25]")
    write_inputs(log_of("S1,09:00,104"), log_of("S1,09:00,5.5"), grid)
    place = "both cover the area beside (30, 24)"
    expect run_command("{inputs} --meter-unit mg/dL")
      == refusal(1, "z.json: polygon 1 of zone A overlaps polygon 1 of zone B: {place}")
  })
}

test "once a log is converted, neither may go beyond a billion in mg/dL" with scenarios {
  with_tool(() => {
    (name, grid, option) = each(
      ("m.csv", two_zones, "--meter-unit mmol/L"),
      ("r.csv", two_zones, "--reference-unit mmol/L"),
      ("m.csv", two_molar_zones, "--reference-unit mg/dL"),
      ("r.csv", two_molar_zones, "--meter-unit mg/dL"),
    )
    write_file(name, log_of("S1,09:00:30,5.5 S2,09:10:30,60000000"))
    write_file("z.json", grid)
    expect run_command("{inputs} {option}")
      == refusal(1, "{name}: line 3: 60000000 mmol/L is beyond a billion in mg/dL")
  })
}
