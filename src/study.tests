import ./samples { Sample, study_from, study_of }
import ./shapes { molar_zones, point, three_zones }
import ./units { LogUnits }

test "each pair is counted in its zone, or outside them all" {
  found = study_of("100,100 100,110 100,120 100,50 300,300")
  expect [found.count_in(0), found.count_in(1), found.count_in(2), found.count_in(none)]
    == [2, 1, 1, 1]
}

test "a pair with a high or low reading has no point" {
  found = study_of("190,HI 10,<20 HI,100 LO,LO 100,90")
  expect found.points() == [point("100,90")]
  expect found.fates(:meter) == [:high, :low, :partner_high_or_low, :low, :plotted]
  expect found.fates(:reference)
    == [:partner_high_or_low, :partner_high_or_low, :high, :low, :plotted]
}

test "a reading with no partner is still counted" {
  found = study_of("100, ,HI ,90 100,90")
  expect found.fates(:meter) == [:high, :unpaired_number, :plotted]
  expect found.fates(:reference) == [:unpaired_number, :plotted]
}

test "the counts of pairs and of readings agree" (meter: List<Sample>, reference: List<Sample>) {
  found = study_from(meter, reference)
  plotted = found.count_in(0) + found.count_in(1) + found.count_in(2) + found.count_in(none)
  expect found.points().size == plotted
  expect found.fates(:meter).count(fate => fate == :plotted) == plotted
  expect found.fates(:reference).count(fate => fate == :plotted) == plotted
}

// In mmol/L these are 5.55… against 6.66… and 4.44…, which no rounding would tell apart.
test "a converted pair that's on a border, or a hair from one, is placed exactly" {
  words = "100,120 100,119.999999999 100,80 100,80.000000001"
  found = study_of(words, molar_zones, LogUnits { meter: :mg_dl, reference: :mg_dl })
  expect [found.count_in(0), found.count_in(1), found.count_in(2)] == [2, 1, 1]
}

test "either log is converted by itself, in either direction" {
  found = each(
    study_of("90,6 90,5.999999999", three_zones, LogUnits { meter: :mmol_l }),
    study_of("5,108 5,107.999999999", three_zones, LogUnits { reference: :mmol_l }),
    study_of("5,108 5,107.999999999", molar_zones, LogUnits { meter: :mg_dl }),
    study_of("90,6 90.000000001,6", molar_zones, LogUnits { reference: :mg_dl }),
  )
  expect found.comparisons[0].outcome is :plotted(_, some(2))
  expect found.comparisons[1].outcome is :plotted(_, some(0))
}
