// The results of a bench test: which readings paired, and where each pair falls.
part proofs/study

import ./geometry { Point }
import ./logs { Reading, ScaledValue, Side, Value }
import ./pairing {
  Pair, are_all_allowed, is_paired, misses_no_pair, puts_closest_first, uses_no_reading_twice,
}
import ./zones { Grid, is_zone_of }

// A pair has a point only if both of its readings are numbers. Its zone is a position in the grid,
// or none if it's outside every zone.
pub type Outcome =
  | plotted(point: Point, zone: Size?)
  | high_or_low(meter: ScaledValue, reference: ScaledValue)

pub data Comparison { pair: Pair, outcome: Outcome }

// The readings are in their own logs' units.
pub type Study {
  pub readonly grid: Grid,
  pub readonly window: Duration,
  pub readonly meter: List<Reading>,
  pub readonly reference: List<Reading>,
  pub readonly comparisons: List<Comparison>,
}
  claim uses_no_reading_twice(pairs_of(@comparisons))
  claim are_all_allowed(pairs_of(@comparisons), @meter, @reference, @window)
  claim misses_no_pair(pairs_of(@comparisons), @meter, @reference, @window)
  claim puts_closest_first(pairs_of(@comparisons), @meter, @reference, @window)
  claim every comparison in @comparisons {
    is_outcome_of(
      @grid,
      @meter[comparison.pair.meter].value,
      @reference[comparison.pair.reference].value,
      comparison.outcome,
    )
  }

pub spec fn pairs_of(comparisons: [Comparison]) -> [Pair] {
  comparisons.map(comparison => comparison.pair)
}

spec fn is_scaled_from(logged: Value, scale: Int, scaled: ScaledValue) -> Bool {
  match logged {
    :number(amount) => scaled is :number(number) and amount.units * scale == number.units
    :high => scaled == :high
    :low => scaled == :low
  }
}

spec fn is_outcome_of(grid: Grid, meter: Value, reference: Value, outcome: Outcome) -> Bool {
  match outcome {
    :plotted(point, zone) => meter is :number(y)
      and y.units * grid.scales.meter == point.y.units
      and reference is :number(x)
      and x.units * grid.scales.reference == point.x.units
      and is_zone_of(grid, point, zone)
    :high_or_low(y, x) => (meter is :high | :low or reference is :high | :low)
      and is_scaled_from(meter, grid.scales.meter, y)
      and is_scaled_from(reference, grid.scales.reference, x)
  }
}

// This is the one place where readings are scaled.
fn compare(grid: Grid, meter: Value, reference: Value) -> Outcome {
  claim is_outcome_of(grid, meter, reference, result)

  scaled_meter = meter.scaled(grid.scales.meter)
  scaled_reference = reference.scaled(grid.scales.reference)
  (:number(x), :number(y)) =
    (scaled_reference, scaled_meter) else return :high_or_low(scaled_meter, scaled_reference)
  point = Point { x, y }
  :plotted(point, grid.classify(point))
}

pub fn Study.new(
  take grid: Grid,
  take meter: List<Reading>,
  take reference: List<Reading>,
  window: Duration,
) -> Study {
  claim result.grid == old grid and result.window == window
  claim result.meter == old meter and result.reference == old reference

  // The pairs are chosen from the readings as logged, so units can't change them.
  claim pairs_of(result.comparisons) == pairing.pair_up(result.meter, result.reference, window)

  comparisons = pairing.pair_up(meter, reference, window).map(pair => Comparison {
    pair,
    outcome: compare(grid, meter[pair.meter].value, reference[pair.reference].value),
  })

  Study { grid, window, meter, reference, comparisons }
}

spec fn is_plotted(comparison: Comparison) -> Bool { comparison.outcome is :plotted(_, _) }

// Returns the point of every pair that has one.
pub fn Study.points(self) -> List<Point> {
  claim result.size == @comparisons.count(comparison => is_plotted(comparison))
  claim every point: Point {
    result.count(drawn => drawn == point) == @comparisons.count(
      comparison => comparison.outcome is :plotted(found, _) and found == point
    )
  }

  @comparisons.filter_map(comparison => if comparison.outcome is :plotted(point, _) {
    point
  } else {
    none
  })
}

// How many of the plotted pairs are in this zone, or with none, outside every zone.
pub fn Study.count_in(self, zone: Size?) -> Int {
  claim result == @comparisons.count(
    comparison => comparison.outcome is :plotted(point, _) and is_zone_of(@grid, point, zone)
  )

  @comparisons.count(comparison => comparison.outcome is :plotted(_, found) and found == zone)
}

// Each plotted pair is counted in one zone, or as outside them all.
pub proof fn zone_counts_add_up(study: Study) {
  claim range_list(0, study.grid.zones.size).sum(zone => study.count_in(zone))
      + study.count_in(none)
    == study.points().size

  count_by_zone(study, study.grid.zones.size)
}

// What became of a reading. One that's high or low has that fate whether or not it paired.
pub type Fate = plotted | high | low | partner_high_or_low | unpaired_number

table fate_of(value: Value, outcome: Outcome?) -> Fate {
  :high      | _                        => :high
  :low       | _                        => :low
  :number(_) | some(:plotted(_, _))     => :plotted
  :number(_) | some(:high_or_low(_, _)) => :partner_high_or_low
  :number(_) | none                     => :unpaired_number
}

pub fn Study.log(self, side: Side) -> [Reading] {
  match side {
    :meter => @meter
    :reference => @reference
  }
}

pub spec fn is_fate_of(study: Study, side: Side, at: Int, fate: Fate) -> Bool {
  value = study.log(side)[at].value
  match fate {
    :high => value == :high
    :low => value == :low
    :plotted => value is :number(_) and any comparison in study.comparisons {
      comparison.pair.position(side) == at and is_plotted(comparison)
    }
    :partner_high_or_low => value is :number(_) and any comparison in study.comparisons {
      comparison.pair.position(side) == at and not is_plotted(comparison)
    }
    :unpaired_number => value is :number(_)
      and every comparison in study.comparisons { comparison.pair.position(side) != at }
  }
}

// Returns the fate of each reading of one log.
pub fn Study.fates(self, side: Side) -> List<Fate> {
  claim result.size == @log(side).size
  claim every at, fate in result { is_fate_of(self, side, at, fate) }

  // Each log has one plotted reading for each dot.
  claim result.count(fate => fate == :plotted) == @points().size

  log = @log(side)
  var fates = log.map(reading => fate_of(reading.value, none))
  for done, comparison in @comparisons {
    invariant every k in 0..done {
      fates[@comparisons[k].pair.position(side)]
        == fate_of(log[@comparisons[k].pair.position(side)].value, @comparisons[k].outcome)
    }

    invariant every at in 0..log.size {
      fates[at] == fate_of(log[at].value, none)
        or any k in 0..done { @comparisons[k].pair.position(side) == at }
    }

    invariant fates.count(fate => fate == :plotted)
      == @comparisons[..done].count(other => is_plotted(other))

    at = comparison.pair.position(side)
    fates[at] = fate_of(log[at].value, comparison.outcome)
  }

  fates
}

// Each reading is counted under one fate.
pub proof fn fate_counts_add_up(study: Study, side: Side) {
  claim Fate.all.sum(fate => study.fates(side).count(found => found == fate))
    == study.log(side).size
}

pub spec fn leaves_a_reading_out(study: Study) -> Bool {
  any side in Side.all {
    any at in 0..study.log(side).size { not is_paired(pairs_of(study.comparisons), side, at) }
  }
}

// How many of a log's readings are in no pair, whether they're numbers, high or low.
pub fn Study.count_unpaired(self, side: Side) -> Int {
  claim result
    == range_list(0, @log(side).size).count(at => not is_paired(pairs_of(@comparisons), side, at))

  proof count_left_out(pairs_of(@comparisons), side, @log(side).size)
  @log(side).size - @comparisons.size
}
