// Bias is the meter's value minus the reference value. It's summed up in bands of reference values.
import decimal
import ./axes { Axis, Units }
import ./geometry { Point }

pub fn bias_of(point: Point) -> Units { point.y.units - point.x.units }

// The pairs whose reference value is from `low` up to, but not including, `high`.
pub data Band { low: Int, high: Int, points: List<Point> = [] }

// Makes a band between each two ticks of an axis that reaches every point. The last band includes
// its upper end.
pub fn bands(points: [Point], range: Axis) -> List<Band> {
  var found =
    List.filled_by(range.intervals, at => Band { low: range.tick(at), high: range.tick(at + 1) })
  top = range.tick(range.intervals)
  for point in points {
    x = point.x.units
    at = if x == top { range.intervals - 1 } else { (x - range.low).floor_div(range.step) }
    found[at].points.push(point)
  }

  found
}

// Rounds a half away from zero.
fn divide(total: i128, divisor: i128) -> i128 {
  require divisor > 0

  (2 * total + if total < 0 { -divisor } else { divisor }) / (2 * divisor)
}

fn signed(count: i128, places: decimal.Places) -> Text {
  "{if count > 0 { "+" } else { "" }}{decimal.text(count, places)}"
}

fn Band.total_bias(self) -> i128 { @points.sum(point => i128(bias_of(point))) }

// Enough decimal places to show a hundredth of the band's width.
fn Band.places(self) -> decimal.Places { (12 - "{@high - @low}".size).clamp(0, 9) }

// Each of the following is none if the band has too few pairs to give it.

pub fn Band.mean(self) -> Int? {
  if @points.is_empty() { return none }
  Int(divide(@total_bias(), @points.size))
}

pub fn Band.mean_text(self) -> Text? {
  if @points.is_empty() { return none }
  places = @places()
  signed(divide(@total_bias(), i128(@points.size) * 10.pow(9 - places)), places)
}

// The mean bias as a percentage of the mean reference value, if that's positive.
pub fn Band.percent_text(self) -> Text? {
  total_reference = @points.sum(point => i128(point.x.units))
  if total_reference <= 0 { return none }
  "{signed(divide(1000 * @total_bias(), total_reference), 1)}%"
}

// The sample standard deviation of the bias.
pub fn Band.deviation_text(self) -> Text? {
  if @points.size < 2 { return none }
  mean = try @mean()
  squares = @points.sum(point => F64(bias_of(point) - mean).powi(2))
  ((squares / F64(@points.size - 1)).sqrt() / 1e9).to_fixed(@places())
}
