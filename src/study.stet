// The results of a bench test: which readings paired, and where each pair falls.
import ./geometry { Point }
import ./logs { Reading, Value }
import ./pairing {
  Pair, are_all_allowed, misses_no_pair, puts_closest_first, uses_no_reading_twice,
}
import ./zones { Grid, is_zone_of }

// A pair has a point only if both of its readings are numbers. Its zone is a position in the grid,
// or none if it's outside every zone.
pub type Outcome = plotted(point: Point, zone: Size?) | high_or_low

pub data Comparison { pair: Pair, outcome: Outcome }

pub type Study {
  pub readonly grid: Grid,
  pub readonly window: Duration,
  pub readonly meter: List<Reading>,
  pub readonly reference: List<Reading>,
  pub readonly comparisons: List<Comparison>,
}
  claim uses_no_reading_twice(pairs_of(@comparisons))
  claim are_all_allowed(pairs_of(@comparisons), @meter, @reference, @window)
  claim misses_no_pair(pairs_of(@comparisons), @meter, @reference, @window)
  claim puts_closest_first(pairs_of(@comparisons), @meter, @reference, @window)
  claim every comparison in @comparisons {
    is_outcome_of(
      @grid,
      @meter[comparison.pair.meter].value,
      @reference[comparison.pair.reference].value,
      comparison.outcome,
    )
  }

pub spec fn pairs_of(comparisons: [Comparison]) -> [Pair] {
  comparisons.map(comparison => comparison.pair)
}

spec fn is_outcome_of(grid: Grid, meter: Value, reference: Value, outcome: Outcome) -> Bool {
  match outcome {
    :plotted(point, zone) => meter is :number(y)
      and y == point.y
      and reference is :number(x)
      and x == point.x
      and is_zone_of(grid, point, zone)
    :high_or_low => meter is :high | :low or reference is :high | :low
  }
}

fn compare(grid: Grid, meter: Value, reference: Value) -> Outcome {
  claim is_outcome_of(grid, meter, reference, result)

  (:number(x), :number(y)) = (reference, meter) else return :high_or_low
  point = Point { x, y }
  :plotted(point, grid.classify(point))
}

pub fn Study.new(
  take grid: Grid,
  take meter: List<Reading>,
  take reference: List<Reading>,
  window: Duration,
) -> Study {
  claim result.grid == old grid and result.window == window
  claim result.meter == old meter and result.reference == old reference

  comparisons = pairing.pair_up(meter, reference, window).map(pair => Comparison {
    pair,
    outcome: compare(grid, meter[pair.meter].value, reference[pair.reference].value),
  })

  Study { grid, window, meter, reference, comparisons }
}

// Returns the point of every pair that has one.
pub fn Study.points(self) -> List<Point> {
  @comparisons.filter_map(comparison => if comparison.outcome is :plotted(point, _) {
    point
  } else {
    none
  })
}

// How many of the plotted pairs are in this zone, or with none, outside every zone.
pub fn Study.count_in(self, zone: Size?) -> Int {
  @comparisons.count(comparison => comparison.outcome is :plotted(_, found) and found == zone)
}

// What became of a reading.
pub type Fate = plotted | high | low | partner_high_or_low | unpaired

table fate_of(value: Value, outcome: Outcome?) -> Fate {
  :high      | _                    => :high
  :low       | _                    => :low
  :number(_) | some(:plotted(_, _)) => :plotted
  :number(_) | some(:high_or_low)   => :partner_high_or_low
  :number(_) | none                 => :unpaired
}

// Returns the fate of each reading of a log. `position` picks that log's half of a pair.
fn fates_in(log: [Reading], comparisons: [Comparison], position: fn(Pair) -> Size) -> List<Fate> {
  claim result.size == log.size
  claim every at, reading in log {
    (result[at] == :high) == (reading.value == :high)
      and (result[at] == :low) == (reading.value == :low)
  }

  var outcomes = List<Outcome?>()
  outcomes.grow_to(log.size, none)
  for comparison in comparisons { outcomes[position(comparison.pair)] = comparison.outcome }
  List.filled_by(log.size, at => fate_of(log[at].value, outcomes[at]))
}

pub fn Study.meter_fates(self) -> List<Fate> { fates_in(@meter, @comparisons, pair => pair.meter) }

pub fn Study.reference_fates(self) -> List<Fate> {
  fates_in(@reference, @comparisons, pair => pair.reference)
}
