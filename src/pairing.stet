// Pairs meter readings with reference readings. It never looks at their values, so it can't favor
// the pairs that agree.
import ./logs { Reading }
import ./timeline { Pair, Timeline }

pub spec fn uses_no_reading_twice(pairs: [Pair]) -> Bool {
  every i in 0..pairs.size {
    every j in 0..i {
      pairs[i].meter != pairs[j].meter and pairs[i].reference != pairs[j].reference
    }
  }
}

pub spec fn belong_together(meter: Reading, reference: Reading, window: Duration) -> Bool {
  meter.solution == reference.solution
    and meter.time.moment - reference.time.moment <= window
    and reference.time.moment - meter.time.moment <= window
}

fn can_pair(a: Reading, b: Reading, window: Duration) -> Bool {
  gap = max(a.time.moment, b.time.moment) - min(a.time.moment, b.time.moment)
  a.solution == b.solution and gap <= window
}

// Pairs the two readings that are closest in time, then the closest two that are left, and so on.
// A tie goes to the earlier time, and then to the earlier line. Returns the pairs in that order.
pub fn pair_up(meter: [Reading], reference: [Reading], window: Duration) -> List<Pair> {
  claim uses_no_reading_twice(result)
  claim every pair in result {
    pair.meter < meter.size
      and pair.reference < reference.size
      and belong_together(meter[pair.meter], reference[pair.reference], window)
  }

  var pairs = List<Pair>(), remaining = Timeline.new(meter, reference)
  var meter_used = List.filled(meter.size, false)
  var reference_used = List.filled(reference.size, false)
  while remaining.next_candidate() is some(candidate) {
    invariant every pair in pairs { meter_used[pair.meter] and reference_used[pair.reference] }

    pair = candidate.pair
    if meter_used[pair.meter] or reference_used[pair.reference] { continue }
    if not can_pair(meter[pair.meter], reference[pair.reference], window) { continue }

    meter_used[pair.meter] = true
    reference_used[pair.reference] = true
    pairs.push(pair)
    remaining.take_out(candidate)
  }

  pairs
}

// Returns false if some times have an offset from UTC and others don't. Nothing then says how far
// apart they are.
pub fn times_are_comparable(meter: [Reading], reference: [Reading]) -> Bool {
  with_offset = meter.count(reading => reading.time.has_offset)
    + reference.count(reading => reading.time.has_offset)
  with_offset == 0 or with_offset == meter.size + reference.size
}
