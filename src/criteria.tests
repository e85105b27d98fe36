import ./shapes { three_zones }

const two_criteria = `
  {"by": "lot", "criteria": [
    {"name": "First", "zone": "Low", "percent": 95.5, "from": -5, "below": 100, "min_pairs": 20},
    {"name": "Second", "zone": "Good", "percent": 99}
  ]}
  `

fn parsed(text: Str, grid: Str = three_zones) -> Criteria { parse(text, zones.parse(grid)) }

fn complaint(text: Str) -> Text {
  grid = zones.parse(three_zones)
  _ = parse(text, grid) catch error { return error.text() }
  "accepted"
}

test "criteria are read in order, and need only a name, a zone and a percentage" {
  expect parsed(each("", "\u{feff}") + two_criteria) == Criteria {
    by: "lot",
    list: [
      Criterion { name: "First", zone: 1, percent: 95.5, from: -5, below: 100, min_pairs: 20 },
      Criterion { name: "Second", zone: 0, percent: 99, from: none, below: none, min_pairs: 1 },
    ],
  }

  expect parsed(two_criteria.replace(`"by": "lot",`, "")).by is none
}

test "a zone is found without the spaces around either name, but in its own case" {
  text = two_criteria.replace("Low", each("Low", " Low\u{a0}"))
  expect parsed(text, three_zones.replace("Low", each("Low", `\tLow `))).list[0].zone == 1
  expect complaint(two_criteria.replace("Low", "low"))
    == "criterion First: there's no zone named low"
}

test "names follow the rules for zones' names" {
  repeated = each("First", " First\u{a0}")
  expect complaint(two_criteria.replace("Second", repeated)) == "two criteria are named {repeated}"
  expect parsed(two_criteria.replace("Second", " first")).list[1].name == " first"
}

test "a range can't be empty" {
  expect complaint(two_criteria.replace("-5", each("100", "101")))
    == `criterion First: "from" must be less than "below"`
}

test "numbers may reach their limits" {
  (from, to) = each(
    ("95.5", "0"),
    ("95.5", "100"),
    ("-5", "99.999999999"),
    ("-5", "-1e9"),
    ("20", "1"),
    ("20", "20.0"),
    ("20", "1000000000"),
  )
  expect complaint(two_criteria.replace(from, to)) == "accepted"
}

test "a file of the wrong shape is refused" {
  (from, to) = each(
    ("95.5", "-0.000000001"),
    ("95.5", "100.000000001"),
    ("95.5", "95.0000000001"),
    ("95.5", `"95.5"`),
    ("-5", "-1000000001"),
    ("-5", "null"),
    ("20", "0"),
    ("20", "1.5"),
    ("20", "1000000001"),
    ("20", `"20"`),
    ("First", " "),
    ("lot", " "),
    (`"lot"`, "null"),
    ("by", "group"),
    ("below", "under"),
    ("below", "from"),
    (`"name": "First",`, ""),
    (`"zone": "Low",`, ""),
    (`"percent": 95.5,`, ""),
  )
  expect parsed(two_criteria.replace(from, to)) fails CriteriaError.bad_json(_)
}

test "there has to be a criterion" {
  expect parsed(each("", `{}`, `{"criteria": []}`)) fails CriteriaError.bad_json(_)
}

test "a damaged file is read or refused, with no panic" (position: u16, new_byte: u8) {
  var bytes = copy two_criteria.bytes
  bytes[Int(position) % bytes.size] = new_byte
  _ = complaint(bytes.utf8_lossy())
}

test "a bound that's beyond a billion in mg/dL is refused only if a log is converted" {
  text = each(two_criteria.replace("-5", "-6e7"), two_criteria.replace("100", "6e7"))
  (unit, meter) = (each(units.Unit.all), each(units.Unit.all))
  grid = zones.parse(three_zones.replace("mg/dL", unit.symbol), units.LogUnits { meter })
  if (unit, meter) is (:mmol_l, :mg_dl) {
    expect parse(text, grid) fails CriteriaError.too_large_to_convert("First", _)
  } else {
    expect parse(text, grid) == parsed(text)
  }
}
