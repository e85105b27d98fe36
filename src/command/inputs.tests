// The files that the command reads, and the mistakes in them that stop it.
import server/scenarios { CommandResult, read_file, run_command, write_file }
import ../main {
  half_good, inputs, log_of, meter_log, most_in_a, reference_log, refusal, rows_listed, with_tool,
  write_inputs,
}
import ../shapes { three_zones, two_zones }

const one_log = "G100,09:00,104 G100,09:10,98"

const with_ditto_marks = """
  solution,time,value,notes
  S1,2027-01-07 09:00:30,104,new vial
  S2,2027-01-07 09:20:30,98,"
  S3,2027-01-07 09:30:30,20,"
  """

test "a file that's missing is reported" with scenarios {
  with_tool(() => {
    expect run_command(inputs.replace("m.csv", "x")) == refusal(2, "x: no such file or folder")
    expect run_command("--meter x --reference x --zones z.json")
      == refusal(2, "x: no such file or folder")
  })
}

test "one file can't be both logs" with scenarios {
  with_tool(() => {
    write_file("m.csv", log_of(one_log))
    write_file("c.svg", "old chart")
    outputs = each("", "-o c.svg --pairs p.csv")
    expect run_command("--meter m.csv --reference m.csv --zones z.json {outputs}")
      == refusal(2, "the two logs are the same file: m.csv and m.csv")
    expect read_file("c.svg") == "old chart" and read_file("p.csv") is none
  })
}

test "one file as both logs is reported before any mistake in the inputs" with scenarios {
  with_tool(() => {
    write_file("logs/m.csv", log_of(one_log))
    (name, text) = each(("logs/m.csv", log_of("{one_log} G100,09:20,oops")), ("z.json", "oops"))
    write_file(name, text)
    expect run_command("--meter logs/m.csv --reference ./logs/../logs/m.csv --zones z.json")
      == refusal(2, "the two logs are the same file: logs/m.csv and ./logs/../logs/m.csv")
  })
}

test "two files with the same contents may be the logs" with scenarios {
  with_tool(() => {
    expect rows_listed(one_log, one_log, two_zones.replace("B", "a"))
      == ["G100,2,104,2,104,in zone,A", "G100,3,98,3,98,in zone,A"]
  })
}

test "a mistake in a log names its file and line" with scenarios {
  with_tool(() => {
    write_file("r.csv", reference_log.replace("190", "E-3"))
    expect run_command(inputs) == refusal(1, "r.csv: line 4: \"E-3\" isn't a number, HI or LO")
  })
}

test "ditto marks in either log are a mistake, and don't swallow a reading" with scenarios {
  with_tool(() => {
    name = each("m.csv", "r.csv")
    write_file(name, with_ditto_marks)
    expect run_command("{inputs} --criteria c.json -o c.svg --pairs p.csv --verdict v.csv")
      == refusal(1, "{name}: line 3: a quote isn't closed on the line where it opens")
    expect ["c.svg", "p.csv", "v.csv"].all(output => read_file(output) is none)
  })
}

test "no-break spaces hide no column, and no high reading" with scenarios {
  with_tool(() => {
    meter = """
      solution\u{a0},time,value,\u{a0}Lot
      S1,2027-01-05 09:00:30,104,L1
      S2,2027-01-05 09:10:30,>\u{a0}600,L1
      """
    reference = log_of("S1,09:00,100 S2,09:10,590").replace("time,value", "\u{a0}time,value\u{a0}")
    write_inputs(meter, reference, two_zones, most_in_a.replace("]", "], \"by\": \"lot\u{a0}\""))
    expect run_command("{inputs} --criteria c.json -o c.svg --verdict v.csv")
      == CommandResult { exit_code: 5 }
    expect read_file("v.csv") == """
      criterion,group,plotted,within,high_or_low,share,result
      In A,,1,1,1,100.0%,undecided
      In A,L1,1,1,1,100.0%,undecided

      """
  })
}

test "times with an offset aren't compared with times that have none" with scenarios {
  with_tool(() => {
    write_file("r.csv", reference_log.replace("09:15", "09:15Z"))
    expect run_command(inputs) == refusal(
      1,
      "some times in the logs have an offset from UTC and some don't, so they can't be compared",
    )
  })
}

test "a log with offsets isn't compared with one that has none" with scenarios {
  with_tool(() => {
    write_inputs(log_of("S1,09:00Z,104"), log_of("S1,09:00,100"))
    finished = run_command("{inputs} -o c.svg --pairs p.csv")
    expect finished.exit_code == 1 and finished.stderr.contains("offset")
    expect read_file("p.csv") is none
  })
}

test "zones that overlap stop the command" with scenarios {
  with_tool(() => {
    write_file("z.json", three_zones.replace("[200, 0], [200, 160]", "[200, 0], [200, 161]"))
    place = "both cover the area beside (200, 160)"
    expect run_command(inputs)
      == refusal(1, "z.json: polygon 1 of zone Good overlaps polygon 1 of zone Low: {place}")
  })
}

test "zones whose names differ only by a space stop the command" with scenarios {
  with_tool(() => {
    write_file("z.json", two_zones.replace("B", "A "))
    expect run_command("{inputs} --pairs p.csv") == refusal(1, "z.json: two zones are named A ")
    expect read_file("p.csv") is none
  })
}

test "a refused input leaves earlier outputs as they were" with scenarios {
  with_tool(() => {
    (name, text) = each(
      ("z.json", three_zones.replace("[200, 0], [200, 160]", "[200, 0], [200, 161]")),
      ("m.csv", meter_log.replace("110", "")),
      ("r.csv", reference_log.replace(":15", ":15Z")),
    )
    write_file(name, text)
    write_file("c.svg", "old chart")
    expect run_command("{inputs} -o c.svg --pairs p.csv").exit_code == 1
    expect read_file("c.svg") == "old chart" and read_file("p.csv") is none
  })
}

test "criteria that can't be read or used leave earlier outputs as they were" with scenarios {
  with_tool(() => {
    write_file("c.svg", "old chart")
    expect run_command("{inputs} --criteria x -o c.svg") == refusal(2, "x: no such file or folder")

    write_file("x", half_good.replace("Good", "Amber"))
    expect run_command("{inputs} --criteria x -o c.svg")
      == refusal(1, "x: criterion Half: there's no zone named Amber")

    write_file("x", half_good.replace("]", `], "by": "lot"`))
    write_file(
      "m.csv",
      "solution,time,value,lot\nS1,2027-01-07 09:00,104,L1\nS1,2027-01-07 09:10,195,",
    )
    expect run_command("{inputs} --criteria x -o c.svg")
      == refusal(1, "m.csv: line 3: the lot is blank")
    expect read_file("c.svg") == "old chart"
  })
}
