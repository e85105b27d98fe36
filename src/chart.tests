import ./pictures { layer, texts_in }
import ./samples { study_of }
import ./shapes { molar_zones, three_zones }
import ./units { LogUnits }

// With `three_zones`, both axes run from 0 to 240, so 3 mg/dL is 7 pixels.
test "a pair is drawn with its reference across and its meter reading up" {
  picture = draw(study_of("30,60 HI,30 30,"), "")
  expect layer(picture, "pairs") == ["<circle cx='190' cy='580' r='2.6'/>"]
  expect picture.contains("<polygon points='120,720 586.67,346.67 586.67,160' fill='#e2f5e4'")
}

test "each zone is named on the plot" {
  expect texts_in(draw(study_of(""), "")).contains("Meter against reference|Good|Low|High|")
}

test "the axes grow to reach a pair that's outside the zones" {
  expect layer(draw(study_of("-100,1000"), ""), "pairs") == ["<circle cx='120' cy='160' r='2.6'/>"]
}

test "a number that's paired with a high or low reading is marked outside the axes" {
  (pair, left_corner) = each(
    ("30,HI", "185.5,140"),
    ("30,LO", "185.5,740"),
    ("HI,30", "695.5,650"),
    ("LO,30", "95.5,650"),
    ("1000,HI", "675.5,140"),
  )
  picture = draw(study_of(pair), "")
  expect picture.contains("<polygon points='{left_corner} ") and not picture.contains("<circle")
}

test "a high or low reading with no number beside it is marked nowhere" {
  expect not draw(study_of("HI,HI HI,LO ,LO LO,"), "").contains("Paired with")
}

test "the bias panel has a dot for each plotted pair, and figures for each band" {
  picture = draw(study_of("30,40 30,20 240,230 100,HI"), "")
  expect layer(picture, "biases") == [
    "<circle cx='251' cy='850' r='2.6'/>",
    "<circle cx='251' cy='1130' r='2.6'/>",
    "<circle cx='1168' cy='1130' r='2.6'/>",
  ]
  expect texts_in(picture)
    .contains("Pairs|0|2|0|0|0|0|0|0|0|0|0|1|Mean bias|–|0.0|–|–|–|–|–|–|–|–|–|-10.0|")
}

test "the bias axis doesn't magnify a tiny error" {
  (pair, ticks) = each(
    ("100,100.001", "-1|-0.8|-0.6|-0.4|-0.2|0|0.2|0.4|0.6|0.8|1"),  // The bands are 10 wide.
    ("240,240.001", "-2|-1.5|-1|-0.5|0|0.5|1|1.5|2"),               // They're 20 wide.
  )
  expect texts_in(draw(study_of(pair), "")).contains("|{ticks}|Meter − reference")
}

test "text from the user can't become markup" {
  picture =
    draw(study_of("1,1", three_zones.replace("mg/dL", "<b>").replace("Low", "<b>")), "<b>\u{1}")
  expect not picture.contains("<b>") and not picture.contains("\u{1}")
  expect picture.contains("<title>&lt;b&gt;")
}

test "any values can be drawn" {
  values = ["0", "0.000000001", "1e9", "-1e9", "HI", "LO", ""]
  picture = draw(study_of("{each(values)},{each(values)} {each(",", "-1e9,1e9")}"), "")
  expect not picture.contains("NaN") and not picture.contains("inf")
}

test "a converted chart is the one for logs in the zones' unit, with a line that says so" {
  (grid, log_units, words, note) = each(
    (
      three_zones,
      LogUnits { meter: :mmol_l },
      "90,6 90,4 180,HI LO,2",
      "meter log was converted from mmol/L to mg/dL",
    ),
    (
      three_zones,
      LogUnits { reference: :mmol_l },
      "5,108 5,72 10,HI LO,36",
      "reference log was converted from mmol/L to mg/dL",
    ),
    (
      molar_zones,
      LogUnits { meter: :mg_dl, reference: :mmol_l },
      "90,1944 90,1296 180,HI LO,648",
      "meter log was converted from mg/dL to mmol/L",
    ),
    (
      molar_zones,
      LogUnits { meter: :mg_dl, reference: :mg_dl },
      "1620,1944 1620,1296 3240,HI LO,648",
      "meter and reference logs were converted from mg/dL to mmol/L",
    ),
  )
  picture = draw(study_of(words, grid, log_units), "")
  plain = draw(study_of("90,108 90,72 180,HI LO,36", grid), "")
  expect texts_in(picture).split('|').get(2) == "The {note}, with 1 mmol/L = 18 mg/dL."
  expect picture.lines().filter(line => not line.contains("converted")) == plain.lines()
}

test "any values can be drawn once they're converted" {
  values = ["0", "0.000000001", "1e9", "-1e9", "HI"]
  words = "{each(values)},{each(values)} {each(",", "-1e9,1e9")}"
  picture = draw(study_of(words, molar_zones, LogUnits { meter: :mg_dl, reference: :mg_dl }), "")
  expect not picture.contains("NaN") and not picture.contains("inf")
}
