// Bias is the meter's value minus the reference value. It's summed up in bands of reference values.
import decimal
import ./axes { Axis, Billionths }
import ./geometry { Point }
import ./units { Scale }

pub fn bias_of(point: Point) -> Billionths { point.y.units - point.x.units }

spec fn is_on_axis(axis: Axis, x: Int) -> Bool {
  axis.low <= x <= axis.low + axis.intervals * axis.step
}

// The axis that the bands lie on reaches just zero and the reference values. If those are all
// zero, or there are none, they give no range, and it's the scatter's.
pub fn reference_axis(points: [Point], scatter_range: Axis) -> Axis {
  claim if points.all(point => point.x.units == 0) {
    result == scatter_range
  } else {
    is_on_axis(result, 0) and every point in points { is_on_axis(result, point.x.units) }
  }

  values = points.map(point => point.x.units) + [0]
  (some(low), some(high)) = (values.min(), values.max()) else panic("zero is among them")
  if low == high { scatter_range } else { Axis.covering(low, high, scatter_range.scale) }
}

// Nothing else can stretch the bands: not a meter value, nor whatever widened the scatter.
pub proof fn only_references_decide(a: [Point], a_range: Axis, b: [Point], b_range: Axis) {
  require a.size == b.size and every at, point in a { point.x == b[at].x }
  require a_range.scale == b_range.scale
  require a.any(point => point.x.units != 0)
  claim reference_axis(a, a_range) == reference_axis(b, b_range)
}

// The pairs whose reference value is from `low` up to, but not including, `high`. Its values are
// scaled as its axis's are, and the figures that it prints are in the zones' unit.
pub data Band { low: Int, high: Int, scale: Scale, points: List<Point> = [] }

spec fn is_in_band(range: Axis, at: Int, x: Int) -> Bool {
  (low, high) = (range.low + at * range.step, range.low + (at + 1) * range.step)
  low <= x < high or (at == range.intervals - 1 and x == high)
}

fn find_band(range: Axis, x: Int) -> Int {
  claim every at in 0..range.intervals { is_in_band(range, at, x) == (at == result) }

  if x == range.tick(range.intervals) { return range.intervals - 1 }
  (x - range.low).floor_div(range.step)
}

// Makes a band between each two ticks of an axis that reaches every point. The last band includes
// its upper end.
pub fn bands(points: [Point], range: Axis) -> List<Band> {
  claim result.size == range.intervals
  claim every at, band in result {
    band.low == range.low + at * range.step
      and band.high == band.low + range.step
      and band.points == points.filter(point => is_in_band(range, at, point.x.units))
  }

  // No pair is left out, or in two bands.
  claim result.sum(band => band.points.size) == points.size

  var found = List.filled_by(range.intervals, at => Band {
    low: range.tick(at),
    high: range.tick(at + 1),
    scale: range.scale,
  })

  for done, point in points {
    invariant every at, band in found {
      band.low == range.low + at * range.step
        and band.high == band.low + range.step
        and band.points == points[..done].filter(other => is_in_band(range, at, other.x.units))
    }

    found[find_band(range, point.x.units)].points.push(point)
  }

  found
}

// Rounds a half away from zero.
fn divide(total: i128, divisor: i128) -> i128 {
  require divisor > 0
  claim -divisor <= 2 * (result * divisor - total) <= divisor

  (2 * total + if total < 0 { -divisor } else { divisor }) / (2 * divisor)
}

fn signed(count: i128, places: decimal.Places) -> Text {
  "{if count > 0 { "+" } else { "" }}{decimal.text(count, places)}"
}

fn Band.total_bias(self) -> i128 { @points.sum(point => i128(bias_of(point))) }

// Enough decimal places to show a hundredth of the band's width.
fn Band.places(self) -> decimal.Places { (12 - "{(@high - @low) / @scale}".size).clamp(0, 9) }

// Each of the following is none if the band has too few pairs to give it.

pub fn Band.mean(self) -> Int? {
  claim (result is none) == @points.is_empty()

  // It's the mean of meter minus reference, to the nearest billionth.
  claim if result is some(mean) {
    -@points.size
      <= 2 * (mean * @points.size - @points.sum(point => point.y.units - point.x.units))
      <= @points.size
  }

  if @points.is_empty() { return none }
  Int(divide(@total_bias(), @points.size))
}

pub fn Band.mean_text(self) -> Text? {
  if @points.is_empty() { return none }
  places = @places()
  signed(divide(@total_bias(), i128(@points.size) * @scale * 10.pow(9 - places)), places)
}

// The mean bias as a percentage of the mean reference value, if that's positive.
pub fn Band.percent_text(self) -> Text? {
  total_reference = @points.sum(point => i128(point.x.units))
  if total_reference <= 0 { return none }
  "{signed(divide(1000 * @total_bias(), total_reference), 1)}%"
}

// The sample standard deviation of the bias.
pub fn Band.deviation_text(self) -> Text? {
  if @points.size < 2 { return none }
  mean = try @mean()
  squares = @points.sum(point => F64(bias_of(point) - mean).powi(2))
  ((squares / F64(@points.size - 1)).sqrt() / (1e9 * F64(@scale))).to_fixed(@places())
}
