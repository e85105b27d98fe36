import ./pictures { labels_in, texts_in }
import ./samples { study_of }
import ./shapes { three_zones }

fn drawn(study: Study) -> Column { draw(study, 0.0, 420.0, 0.0) }

test "the table shows every count" {
  shown = texts_in(
    drawn(study_of("100,100 100,110 90,90 100,120 100,50 300,300 190,HI ,HI LO,9 ,7 ,8 9,")).drawing
      .text()
  )
  expect shown
    == [
      "Pairs by zone",
      "Zone|Pairs|Share",
      "Good|3|50.0%|Within 20%",
      "Low|1|16.7%",
      "High|1|16.7%",
      "Outside every zone|1|16.7%",
      "All plotted pairs|6|100.0%",
      "Where every reading went",
      "Reading|Meter|Reference",
      "In a plotted pair|6|6",
      "Reported only as high|2|0",
      "Reported only as low|0|1",
      "Number paired with a high or low|1|1",
      "Number with no partner|2|1",
      "All readings|11|9",
    ].join("|")
}

test "a long name or meaning wraps, and makes the table taller" {
  wordy = drawn(study_of("", three_zones.replace(each("Good", "Within 20%"), "word ".repeat(40))))
  expect wordy.drawing.text().count("word") == 40
  expect wordy.bottom > drawn(study_of("")).bottom + 3.0 * columns.line_height
}

test "a meaning in Japanese runs over several lines, at the usual size" {
  meaning = "臨床的に正確であり治療の判断に影響を与えない範囲の誤差を示す領域です。"
    + "基準値との差が十五パーセント以内のものを含みます。"
  picture = drawn(study_of("", three_zones.replace("Within 20%", meaning))).drawing.text()
  lines = labels_in(picture).filter(label => meaning.contains(label.words))
  expect lines.map(line => line.size) == [12.0, 12.0, 12.0, 12.0]
  expect lines.map(line => line.words).join("") == meaning
}
