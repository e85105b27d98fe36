import ./criteria
import ./pictures { labels_in, texts_in }
import ./samples { study_of }

// `fields` are those of one criterion, in JSON.
fn judgment_of(words: Str, fields: Str, groups: [Text] = []) -> Judgment {
  study = study_of(words)
  judging.judge(study, criteria.parse(`{"criteria": [{` + fields + `}]}`, study.grid).list, groups)
}

test "names are quoted, and can't run as formulas" {
  fields = `"name": "A, \"strict\"", "zone": "Good", "percent": 95`
  rows = to_csv(judgment_of("100,100", fields, ["=1+1"])).lines()
  expect rows[1] == `"A, ""strict""",,1,1,0,100.0%,pass`
  expect rows[2] == `"A, ""strict""","'=1+1","1","1","0","100.0%","pass"`
}

const in_good = `"name": "In Good", "zone": "Good", "percent": 60`

fn drawn(judgment: Judgment) -> Column {
  var column = Column { left: 0.0, right: 1100.0, bottom: 0.0 }
  add_to(edit column, judgment, study_of("").grid)
  column
}

test "the table shows every row, under its criterion" {
  judgment = judgment_of("90,90 90,95 90,10 90,HI", in_good, ["L2", "L2", "L2", "<b>"])
  expect texts_in(drawn(judgment).drawing.text()).ends_with(
    [
      "In Good",
      "At least 60% of all pairs must be in zone Good. A row needs at least 1 plotted pair.",
      "Group|Plotted|Within|High or low|Share|Result",
      "All pairs|3|2|1|66.7%|undecided",
      "L2|3|2|0|66.7%|pass",
      "&lt;b&gt;|0|0|1|–|too few",
    ].join("|")
  )
}

test "a requirement gives all that the criterion asks" {
  (bounds, words) = each(
    (`"from": 5.5`, "at least 5.5"),
    (`"below": 100`, "below 100"),
    (`"from": 0, "below": 100`, "at least 0 and below 100"),
  )
  fields = `"name": "N", "zone": "Low", "percent": 99.999999999, "min_pairs": 20, ` + bounds
  expect requirement_text(judgment_of("", fields).sections[0].criterion, study_of("").grid)
    == "At least 99.999999999% of the pairs whose reference is {words} mg/dL must be in zone Low "
      + "or a less serious one. A row needs at least 20 plotted pairs."
}

test "just the rows that don't pass stand out" {
  words = each("90,90", "90,10", "90,90 90,HI", "")
  picture = drawn(judgment_of(words, in_good)).drawing.text()
  expect picture.count("<rect") == if words == "90,90" { 0 } else { 2 }
  expect picture.count("'bold'") == if words == "90,90" { 2 } else { 8 }
}

test "a long name or group wraps, and makes the table taller" {
  long = "word ".repeat(100)
  (name, group) = each((long[..], "L1"), ("In Good", long[..]))
  wordy = drawn(judgment_of("90,90", in_good.replace("In Good", name), [group]))
  expect wordy.drawing.text().count("word") == 100
  expect wordy.bottom > drawn(judgment_of("90,90", in_good, ["L1"])).bottom + 40.0
}

test "a lot of 203 letters and digits runs over several lines, at the usual size" {
  lot = "Lot2027".repeat(29)
  picture = drawn(judgment_of("90,90", in_good, [lot])).drawing.text()
  lines = labels_in(picture).filter(label => label.x == 2.0 * indent)
  expect lines.map(line => line.size) == [13.0, 13.0, 13.0, 13.0]
  expect lines.map(line => line.words).join("") == lot
}
