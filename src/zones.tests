import ./shapes { molar_zones, point, three_zones }

fn zone_at(text: Str) -> Text {
  grid = parse(three_zones)
  grid.zones[grid.classify(point(text)) else return "none"].name
}

fn complaint(text: Str, logs: LogUnits = LogUnits {}) -> Text {
  _ = parse(text, logs) catch error { return error.text() }
  "accepted"
}

test "a point takes the zone that it's in" {
  expect zone_at("100,100") == "Good" and zone_at("100,10") == "Low" and zone_at("10,100") == "High"
  expect zone_at(each("200.000000001,200", "-1,-1")) == "none"
}

test "a point on a border takes the more serious zone" {
  expect zone_at("4.1,4.92") == "High" and zone_at("4.1,4.919999999") == "Good"
  expect zone_at("100,80") == "Low" and zone_at("100,80.000000001") == "Good"
  expect zone_at("0,0") == "High"
  expect zone_at("200,200") == "Good"
}

test "overlapping zones are refused, and the message says where" {
  expect complaint(three_zones.replace("[200, 0], [200, 160]", "[200, 0], [200, 160.000000001]"))
    == "polygon 1 of zone Good overlaps polygon 1 of zone Low: both cover the area beside (200, 160)"
  expect parse(
    three_zones.replace("[0, 240]]", "[0, 240]], [[1, 100], [2, 100], [2, 101]]")
  ) fails GridError.overlap(Place { zone: "High", number: 1 }, Place { zone: "High", number: 2 }, _)
}

test "a polygon that crosses itself is refused" {
  expect complaint(three_zones.replace("[200, 240], [0, 240]", "[0, 240], [9, 200], [9, 240]"))
    == "polygon 1 of zone High: its edge from (0, 240) to (9, 200) crosses its edge from (9, 240) to (0, 0)"
}

test "a file of the wrong shape is refused" {
  expect complaint(three_zones.replace("Low", "Good")) == "two zones are named Good"
  expect complaint(three_zones.replace("Low", "High")) == "two zones are named High"
  (from, to) = each(
    ("meaning", "meening"),
    ("Low", " "),
    ("[0, 240]", "[0, 240, 1]"),
    ("[0, 240]", "[0, 240.0000000001]"),
    ("[0, 240]", "[0, 2000000000]"),
    ("[[[0, 0], [200, 0], [200, 160]]]", "[]"),
    (`"name": "Low"`, `"name": "Low", "polygons": [[[0, 0], [1, 0], [1, -1]]]`),
  )
  expect parse(three_zones.replace(from, to)) fails GridError.bad_json(_)
  expect parse(each("", `{"unit": "mg/dL", "zones": []}`)) fails GridError.bad_json(_)
}

table Space      | written: Str {
  space          | " "
  tab            | "\t"
  line_break     | "\n"
  no_break_space | "\u{a0}"
  wide_space     | "\u{3000}"
}

// These all read differently.
table Word | written: Str {
  upper    | "A"
  lower    | "a"
  joined   | "AB"
  spaced   | "A B"
}

data PaddedName { before: List<Space>, word: Word, after: List<Space> }

fn PaddedName.written(self) -> Text {
  [@before, @after].map(spaces => spaces.map(space => space.written).join("")).join(@word.written)
}

test "names are refused just if they read the same, and are otherwise kept as written" (
  names: [PaddedName; 3],
) {
  written = names.map(name => name.written())
  var text = copy three_zones
  for at, old_name in ["Good", "Low", "High"] {
    text = text.replace("\"{old_name}\"", json.encode(written[at]))
  }

  if Set.of(names.map(name => name.word)).size == names.size {
    expect parse(text).zones.map(zone => zone.name) == written
  } else {
    expect parse(text) fails GridError.repeated_name(_)
  }
}

test "a byte-order mark is ignored" { expect complaint("\u{feff}{three_zones}") == "accepted" }

test "a damaged file is read or refused, with no panic" (position: u16, new_byte: u8) {
  var bytes = copy three_zones.bytes
  bytes[Int(position) % bytes.size] = new_byte
  _ = complaint(bytes.utf8_lossy())
}

const meter_in_mg_dl = LogUnits { meter: :mg_dl }

test "zones in mmol/L are held in mg/dL if a log is converted" {
  grid = parse(molar_zones, meter_in_mg_dl)
  expect grid.classify(point("3600,3600")) == 0
  expect grid.classify(point("3600.000000001,3600")) is none
}

test "a corner that's beyond a billion in mg/dL is refused only if a log is converted" {
  (corner, number) = each(("[0, 6e7]", "60000000"), ("[-6e7, 240]", "-60000000"))
  text = molar_zones.replace("[0, 240]", corner)
  expect complaint(text, meter_in_mg_dl)
    == "polygon 1 of zone High: {number} mmol/L is beyond a billion in mg/dL"
  expect complaint(text.replace("mmol/L", each("mmol/L", "mg/dL")), LogUnits { meter: :mmol_l })
    == "accepted"
}

test "converting a log doesn't change the numbers in a message" {
  text = molar_zones.replace(
    "[200, 0], [200, 160]",
    each("[200, 0], [200, 161]", "[200, 0], [9, -9], [9, 1]", "[200, 0], [100, 0]"),
  )
  expect complaint(text) != "accepted" and complaint(text, meter_in_mg_dl) == complaint(text)
}

test "a corner that's too large to convert is reported after any other mistake" {
  (from, to) = each(
    ("High", "Good"),
    ("[200, 240], [0, 240]", "[200, 240]"),
    ("[200, 240], [0, 240]", "[200, 239], [0, 240]"),
  )
  text = molar_zones.replace("[200, 0]", "[6e7, 0]").replace(from, to)
  expect complaint(text) != "accepted" and complaint(text, meter_in_mg_dl) == complaint(text)
}
