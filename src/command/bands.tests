// What decides the bias bands in the command's chart.
import server/scenarios
import ../main { band_edges, band_means, band_sizes, rows_listed, with_tool }
import ../shapes { two_zones }

test "a wild meter reading, or a pair with a HI, doesn't stretch the bias bands" with scenarios {
  with_tool(() => {
    meter = "G040,09:01,44 G120,09:11,9999 G260,09:21,250 G580,09:31,590 G900,09:41,HI"
    reference = "G040,09:00,40 G120,09:10,120 G260,09:20,260 G580,09:30,580 G900,09:40,900"
    expect rows_listed(meter, reference) == [
      "G040,2,44,2,40,in zone,A",
      "G120,3,9999,3,120,outside every zone,",
      "G260,4,250,4,260,in zone,A",
      "G580,5,590,5,580,in zone,A",
      "G900,6,HI,6,900,high or low,",
    ]
    expect band_edges() == "0|50|100|150|200|250|300|350|400|450|500|550|600"
    expect band_sizes() == "1|0|1|0|0|1|0|0|0|0|0|1"
    expect band_means() == "+4.0|–|+9879.0|–|–|-10.0|–|–|–|–|–|+10.0"
  })
}

test "wide zones, or an unpaired reading, don't stretch the bias bands" with scenarios {
  with_tool(() => {
    wide_zones = two_zones.replace("600", "12000").replace("480", "9600").replace("720", "14400")
    reference = "G100,09:00,100 G100,09:10,100 G700,10:00,700"
    expect rows_listed("G100,09:00,104 G100,09:10,98", reference, wide_zones)
      == ["G100,2,104,2,100,in zone,A", "G100,3,98,3,100,in zone,A", "G700,,,4,700,unpaired,"]
    expect band_edges() == "0|10|20|30|40|50|60|70|80|90|100"
    expect band_sizes() == "0|0|0|0|0|0|0|0|0|2"
    expect band_means() == "–|–|–|–|–|–|–|–|–|+1.0"
  })
}
