import ./samples { Sample, study_from, study_of }
import ./shapes { molar_zones, three_zones }
import ./units { LogUnits }

const in_good = Criterion {
  name: "In Good",
  zone: 0,
  percent: 75,
  from: none,
  below: none,
  min_pairs: 1,
}

fn counts_of(words: Str, criterion: Criterion) -> (Int, Int, Int) {
  tally = judge(study_of(words), [criterion], []).sections[0].rows[0].tally
  (tally.plotted, tally.within, tally.high_or_low)
}

test "within is the named zone or a less serious one, and never outside every zone" {
  zone = each(0, 1, 2)
  expect counts_of("100,100 100,80 100,120 300,300 100, ,LO", Criterion { ..in_good, zone })
    == (4, zone + 1, 0)
}

test "a range has its lower bound and not its upper, and goes by the reference" {
  words = "49.999999999,50 50,49 99.999999999,100 100,99 50,HI 100,LO"
  expect counts_of(words, Criterion { ..in_good, from: 50, below: 100 }) == (2, 2, 1)
  expect counts_of(words, Criterion { ..in_good, from: 50 }) == (3, 3, 2)
  expect counts_of(words, Criterion { ..in_good, below: 50 }) == (1, 1, 0)
}

test "a high or low reference is covered only if there's neither bound" {
  words = "HI,100 LO,100 HI,HI"
  expect counts_of(words, in_good) == (0, 0, 3)
  expect counts_of(words, Criterion { ..in_good, from: -1_000_000_000 }) == (0, 0, 0)
  expect counts_of(words, Criterion { ..in_good, below: 1_000_000_000 }) == (0, 0, 0)
}

test "high or low pairs count against a pass, and against a fail" {
  findings = [4, 5, 6].map(within => decide(in_good, Tally { plotted: 7, within, high_or_low: 1 }))
  expect findings == [:failed, :undecided, :passed]
}

test "too few comes first, and counts only plotted pairs" {
  tally = Tally { plotted: 9, within: each(0, 7, 9), high_or_low: 1 }
  expect decide(Criterion { ..in_good, min_pairs: 10 }, tally) == :too_few
  expect decide(Criterion { ..in_good, min_pairs: 9 }, tally) != :too_few
  expect decide(Criterion { ..in_good, percent: 0 }, Tally {}) == :too_few
}

test "one group can decide the verdict" {
  criterion = Criterion { ..in_good, percent: 50 }
  (last, verdict) = each(
    ("100,100", Verdict.passed),
    ("100,150", Verdict.failed),
    ("100,HI", Verdict.undecided),
    (",100", Verdict.undecided),
  )
  judgment = judge(study_of("100,100 {last}"), [criterion], ["L2", "L1"])
  expect judgment.sections[0].rows[0].finding == :passed and judgment.verdict() == verdict
}

test "groups come in order of first appearance, and add up to all pairs" (
  meter: List<(Sample, u8)>,
  reference: List<Sample>,
) {
  groups = meter.map(((_, lot)) => "L{lot % 4}")
  var expected: List<Text?> = [none]
  for group in groups { _ = expected.push_unique(group) }

  found = study_from(meter.map(((sample, _)) => sample), reference)
  for section in judge(found, [in_good, Criterion { ..in_good, from: 100 }], groups).sections {
    expect section.rows.map(row => row.group) == expected
    expect section.rows[0].tally == Tally {
      plotted: section.rows[1..].sum(row => row.tally.plotted),
      within: section.rows[1..].sum(row => row.tally.within),
      high_or_low: section.rows[1..].sum(row => row.tally.high_or_low),
    }
  }
}

test "a pair that no criterion covers doesn't hold back a Pass" {
  found = study_of("50,50 100,100 HI,50")
  ranges: List<Criterion> = [
    Criterion { ..in_good, below: 100 },
    Criterion { ..in_good, from: 100 },
  ]
  expect judge(found, ranges, []).verdict() == :passed
  expect judge(found, ranges + [in_good], []).verdict() == :undecided
}

test "bounds are in the zones' unit, and a converted reference is compared with them exactly" {
  found = each(
    study_of(
      "1619.999999999,1 1620,90 3239.999999999,180 3240,1 1620,HI 3240,LO",
      molar_zones,
      LogUnits { reference: :mg_dl },
    ),
    study_of("89.9,1 90,1620 179.9,3240 180,1 90,HI 180,LO", molar_zones, LogUnits {
      meter: :mg_dl,
    }),
    study_of("4.9,1 5,90 9.9,180 10,1 5,HI 10,LO", three_zones, LogUnits { reference: :mmol_l }),
  )
  text = `{"criteria": [{"name": "N", "zone": "Good", "percent": 75, "from": 90, "below": 180}]}`
  judgment = judge(found, criteria.parse(text, found.grid).list, [])
  expect judgment.sections[0].rows[0].tally == Tally { plotted: 2, within: 2, high_or_low: 1 }
}
