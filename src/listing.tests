import ./samples { study_of }
import ./shapes { three_zones }

test "every reading is listed once" {
  expect to_csv(study_of("7, 4.1,4.920 -0.5,3 190,>600 ,LO")).lines() == [
    "solution,meter_line,meter,reference_line,reference,outcome,zone",
    "S2,2,4.92,3,4.1,in zone,High",
    `"S3","3","3","4","-0.5","outside every zone",""`,  // The writer quotes a row for its minus.
    "S4,4,HI,5,190,high or low,",
    "S5,5,LO,,,unpaired,",
    "S1,,,2,7,unpaired,",
  ]
}

test "a spreadsheet won't run a name as a formula" {
  expect to_csv(study_of("9,9", three_zones.replace("Good", "=A1"))).contains("'=A1")
}
