import ./shapes { amount, point }

// The bands are 10 wide, from -10 to 100.
fn bands_of(words: Str) -> List<Band> {
  bands(
    words.words().map(word => point(word)),
    Axis.covering(amount("-10").units, amount("100").units),
  )
}

fn figures(band: Band) -> List<Text> {
  [band.mean_text(), band.percent_text(), band.deviation_text()].map(figure => figure else "none")
}

// The scatter runs from -200 to 2000.
fn reach_of(words: Str) -> Text {
  scatter_range = Axis.covering(amount("-200").units, amount("2000").units)
  axis = reference_axis(words.words().map(word => point(word)), scatter_range)
  "{axis.label(axis.low)} to {axis.label(axis.tick(axis.intervals))} by {axis.label(axis.step)}"
}

test reach_of {
  "580,9999 40,-9999"     => "0 to 600 by 50"
  "600,1 600.000000001,1" => "0 to 650 by 50"
  "0,5 -1,5 100,5"        => "-10 to 100 by 10"
  "-7,5 -3,5"             => "-7 to 0 by 0.5"
  "0.000000001,1e9"       => "0 to 0.000000001 by 0.000000001"
  "0,5 0,1900"            => "-200 to 2000 by 200"
  ""                      => "-200 to 2000 by 200"
}

test "a pair on a tick is in the band above, except at the top" {
  sizes = bands_of("-10,0 0,0 9.999999999,0 10,0 100,0").map(band => band.points.size)
  expect sizes == [1, 2, 1, 0, 0, 0, 0, 0, 0, 0, 1]
}

test "a band's figures" {
  expect figures(bands_of("20,22 25,29 27,36")[3]) == ["+5.0", "+20.8%", "3.6"]
  expect figures(bands_of("20,19.75")[3]) == ["-0.3", "-1.3%", "none"]
  expect figures(bands_of("20,19.999")[3]) == ["0.0", "0.0%", "none"]
  expect figures(bands_of("")[3]) == ["none", "none", "none"]
}

test "there's no percentage of a reference that isn't positive" {
  expect figures(bands_of("0,3")[1]) == ["+3.0", "none", "none"]
  expect figures(bands_of("-1,3")[0]) == ["+4.0", "none", "none"]
}

test "narrower bands show more places" {
  band = bands([point("5.5,5.625")], Axis.covering(0, amount("33.3").units))[1]
  expect band.mean_text() == "+0.13"
}

test "the largest biases don't overflow" {
  points = List.filled(100, point("-1e9,1e9"))
  band = bands(points, Axis.covering(amount("-1e9").units, amount("1e9").units))[0]
  expect figures(band) == ["+2000000000", "none", "0"]
}

// The points are in mg/dL, and the bands are 5 mmol/L wide.
test "scaled pairs are banded exactly, and their figures are in the zones' unit" {
  points = "89.999999999,90 90,99 100,127".words().map(word => point(word))
  found = bands(points, Axis.covering(0, amount("600").units, 18))
  expect figures(found[0]) == ["0.00", "0.0%", "none"]
  expect figures(found[1]) == ["+1.00", "+18.9%", "0.71"]
}
