import ./samples { study_of }
import ./shapes { point, three_zones }

test "each pair is counted in its zone, or outside them all" {
  found = study_of("100,100 100,110 100,120 100,50 300,300")
  expect [found.count_in(0), found.count_in(1), found.count_in(2), found.count_in(none)]
    == [2, 1, 1, 1]
}

test "a pair with a high or low reading has no point" {
  found = study_of("190,HI 10,<20 HI,100 LO,LO 100,90")
  expect found.points() == [point("100,90")]
  expect found.fates(:meter) == [:high, :low, :partner_high_or_low, :low, :plotted]
  expect found.fates(:reference)
    == [:partner_high_or_low, :partner_high_or_low, :high, :low, :plotted]
}

test "a reading with no partner is still counted" {
  found = study_of("100, ,HI ,90 100,90")
  expect found.fates(:meter) == [:high, :unpaired, :plotted]
  expect found.fates(:reference) == [:unpaired, :plotted]
}

table Display | cell: Str {
  small       | "80"
  medium      | "100"
  huge        | "900"
  high        | "HI"
  low         | "LO"
}

type Minute = Int where 0 <= it <= 20

fn log_of(entries: [(Bool, Minute, Display)]) -> List<Reading> {
  rows = entries.map(
    ((
      solution,
      minute,
      display,
    )) => "{solution},2027-01-07 09:{minute.zero_pad(2)},{display.cell}\n"
  )
  logs.parse("solution,time,value\n{rows.join("")}")
}

test "the counts of pairs and of readings agree" (
  meter: List<(Bool, Minute, Display)>,
  reference: List<(Bool, Minute, Display)>,
) {
  found = Study.new(zones.parse(three_zones), log_of(meter), log_of(reference), 5m)
  plotted = found.count_in(0) + found.count_in(1) + found.count_in(2) + found.count_in(none)
  expect found.points().size == plotted
  expect found.fates(:meter).count(fate => fate == :plotted) == plotted
  expect found.fates(:reference).count(fate => fate == :plotted) == plotted
}
