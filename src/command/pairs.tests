// Which readings the command pairs, and the zone that it gives each pair.
import server/scenarios { CommandResult, read_file, run_command, write_file }
import ../main {
  dots_with, inputs, log_of, reference_log, rows_in, rows_listed, with_tool, write_inputs,
}

test "the window decides which readings pair" with scenarios {
  with_tool(() => {
    expect [dots_with(""), dots_with("--window 6m"), dots_with("--window 0s")] == [3, 4, 1]
    expect run_command("{inputs} --window=-1s").exit_code == 2
  })
}

test "the default window is exactly 5 minutes" with scenarios {
  with_tool(() => {
    write_file("r.csv", reference_log.replace("09:15", "09:15:00.000001"))
    expect dots_with("") == 2
  })
}

test "a window includes its end, and a tie goes to the earlier time" with scenarios {
  with_tool(() => {
    meter = "S1,09:01:30,104 S2,09:11:30.000001,98 S3,09:21,210 S3,09:19,190"
    reference = "S1,09:00,100 S2,09:10,100 S3,09:20,200"
    expect rows_listed(meter, reference, options: "--window 90s") == [
      "S1,2,104,2,100,in zone,A",
      "S2,3,98,,,unpaired,",
      "S3,4,210,,,unpaired,",
      "S3,5,190,4,200,in zone,A",
      "S2,,,3,100,unpaired,",
    ]
  })
}

test "times with different offsets pair by the moment that they name" with scenarios {
  with_tool(() => {
    meter = """
      ,,
      Value,Time,Solution

      104.50,2027-01-06T00:59:00+01:00,S1
      ,,
      98,2027-01-06T09:00:00+01:00,S2
      """
    reference = "solution,time,value\nS1,2027-01-06T00:01:00Z,100\nS2,2027-01-06T09:00:00Z,100\n"
    write_inputs(meter, reference)
    expect run_command("{inputs} -o c.svg --pairs p.csv") == CommandResult {}
    expect rows_in("p.csv")
      == ["S1,4,104.5,2,100,in zone,A", "S2,6,98,,,unpaired,", "S2,,,3,100,unpaired,"]
  })
}

test "a meter reading that's nearer to the next reference reading pairs with it" with scenarios {
  with_tool(() => {
    meter = "G100,09:03,101 G100,09:08,120 G100,09:13,97"
    reference = "G100,09:00,102 G100,09:05,101 G100,09:10,100"
    expect rows_listed(meter, reference) == [
      "G100,2,101,3,101,in zone,A",
      "G100,3,120,4,100,in zone,B",
      "G100,4,97,,,unpaired,",
      "G100,,,2,102,unpaired,",
    ]
  })
}

test "a pair on a border or a corner, or a hair from one, is placed exactly" with scenarios {
  with_tool(() => {
    meter = "S1,09:00,4.92 S2,09:10,4.919999999 S3,09:20,80 S4,09:30,0 S5,09:40,600 S6,09:50,600"
    reference =
      "S1,09:00,4.1 S2,09:10,4.1 S3,09:20,100 S4,09:30,0 S5,09:40,600 S6,09:50,600.000000001"
    expect rows_listed(meter, reference) == [
      "S1,2,4.92,2,4.1,in zone,B",
      "S2,3,4.919999999,3,4.1,in zone,A",
      "S3,4,80,4,100,in zone,B",
      "S4,5,0,5,0,in zone,B",
      "S5,6,600,6,600,in zone,A",
      "S6,7,600,7,600.000000001,outside every zone,",
    ]
  })
}

test "pairs that are all high or low give no warning" with scenarios {
  with_tool(() => {
    write_file("m.csv", "solution,time,value\nS2,2027-01-07 09:20,HI")
    expect run_command("{inputs} -o c.svg") == CommandResult {}
  })
}

test "logs that make no pairs give a chart and a warning" with scenarios {
  with_tool(() => {
    write_file("r.csv", each(reference_log.replace(" 09:", " 10:"), "solution,time,value"))
    warning = "zonechart: warning: no readings paired; check the solutions' names and the clocks\n"
    expect run_command("{inputs} -o c.svg") == CommandResult { stderr: warning }
    expect read_file("c.svg") is not none
  })
}

test "solutions whose names differ in case don't pair" with scenarios {
  with_tool(() => {
    write_inputs(log_of("g100,09:00,104"), log_of("G100,09:00,100"))
    finished = run_command("{inputs} -o c.svg --pairs p.csv")
    expect finished.exit_code == 0 and finished.stderr.contains("no readings paired")
    expect rows_in("p.csv") == ["g100,2,104,,,unpaired,", "G100,,,2,100,unpaired,"]
  })
}
