// Axes with round ticks. Their values are scaled numbers, counted exactly in billionths.
import decimal
import ./units { Scale }

// The range of a Scaled, or of the difference between two.
pub type Billionths = Int where -2_000_000_000_000_000_000 <= it <= 2_000_000_000_000_000_000

// The axis's values have been multiplied by `scale`. Its ticks are round once that's undone.
pub type Axis {
  pub readonly low: Int,
  pub readonly step: Int,
  pub readonly intervals: Int,
  pub readonly scale: Scale,
}
  claim @step >= 1 and @intervals >= 1

// Enough that a range of 600 keeps its ticks of 50 when a few readings lie just beyond it.
const max_intervals = 15

// Returns the axis with the finest ticks, at 1, 2 or 5 times a power of ten, that isn't crowded.
pub fn Axis.covering(low: Billionths, high: Billionths, scale: Scale = 1) -> Axis {
  require low <= high
  claim result.low <= low and high <= result.low + result.intervals * result.step

  var power: Int = scale
  loop {
    for step in [power, 2 * power, 5 * power] {
      first = low.floor_div(step)
      intervals = max(high.ceil_div(step) - first, 1)
      if intervals <= max_intervals { return Axis { low: first * step, step, intervals, scale } }
    }

    power *= 10
  }
}

pub fn Axis.tick(self, number: Int) -> Int { @low + number * @step }

pub fn Axis.ticks(self) -> List<Int> { List.filled_by(@intervals + 1, number => @tick(number)) }

// How far along the axis a value is, from 0 to 1. This is for drawing only.
pub fn Axis.fraction(self, value: Int) -> F64 { F64(value - @low) / F64(@intervals * @step) }

pub fn Axis.label(self, tick: Int) -> Text {
  decimal.text(tick / @scale, 9).without_trailing_zeros()
}

test "ticks are round numbers" {
  scale = each(1, 18)
  axis = Axis.covering(0, 33_300_000_000 * scale, scale)
  labels = axis.ticks().map(tick => axis.label(tick))
  expect labels == ["0", "5", "10", "15", "20", "25", "30", "35"]
  expect Axis.covering(-3, 17).ticks() == [-4, -2, 0, 2, 4, 6, 8, 10, 12, 14, 16, 18]
  expect Axis.covering(-1, 613).step == 50
  expect Axis.covering(7, 7).ticks() == [7, 8]
}

test "both ends of any range are on the axis" (a: Billionths, b: Billionths, scale: Scale) {
  axis = Axis.covering(min(a, b), max(a, b), scale)
  expect 0.0 <= axis.fraction(a) <= 1.0 and 0.0 <= axis.fraction(b) <= 1.0
  expect axis.ticks().size <= 16
}
