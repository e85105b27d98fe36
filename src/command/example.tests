// The files in example/, which README.md runs.
import server/scenarios { CommandResult, read_file, run_command }
import ../main { band_edges, band_means, band_sizes, dots_with, inputs, with_tool, write_inputs }

const example_meter: [u8] = embed "../../example/meter.csv"
const example_reference: [u8] = embed "../../example/reference.csv"
const example_zones: [u8] = embed "../../example/zones.json"
const example_criteria: [u8] = embed "../../example/criteria.json"

fn write_example(meter: [u8] = example_meter) {
  write_inputs(meter, example_reference, example_zones, example_criteria)
}

test "the example in the README draws a chart" with scenarios {
  with_tool(() => {
    write_example()
    expect dots_with("") == 122
  })
}

test "the example's criteria give the rows in the README" with scenarios {
  with_tool(() => {
    write_example()
    expect run_command("{inputs} --criteria c.json --verdict v.csv").exit_code == 4
    expect read_file("v.csv") == """
      criterion,group,plotted,within,high_or_low,share,result
      Low range,,32,26,0,81.3%,pass
      Low range,L1,11,10,0,90.9%,pass
      Low range,L2,11,9,0,81.8%,pass
      Low range,L3,10,7,0,70.0%,fail
      High range,,90,84,3,93.3%,pass
      High range,L1,31,29,0,93.5%,pass
      High range,L2,28,27,2,96.4%,pass
      High range,L3,31,28,1,90.3%,pass
      No large errors,,122,121,3,99.2%,undecided
      No large errors,L1,42,42,0,100.0%,pass
      No large errors,L2,39,39,2,100.0%,undecided
      No large errors,L3,41,40,1,97.6%,fail

      """
  })
}

test "a wild meter reading in the example changes only its own band" with scenarios {
  with_tool(() => {
    charts = ["36", "9999"].map(value => {
      write_example(example_meter.replace("08:33:37,36", "08:33:37,{value}"))
      expect run_command("{inputs} -o c.svg") == CommandResult {}
      expect band_edges() == "0|50|100|150|200|250|300|350|400|450|500|550|600"
      (band_sizes(), band_means())
    })

    [(sizes, means), (wild_sizes, wild_means)] = charts else panic("there are two charts")
    expect wild_sizes == sizes
    expect wild_means != means and wild_means.cut('|').1 == means.cut('|').1
  })
}
