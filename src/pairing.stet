// Pairs meter readings with reference readings. It never looks at their values, so it can't favor
// the pairs that agree.
part proofs/pairing

import ./clusters { are_distinct, hold_log }
import ./logs { Reading, Side }
import ./timeline { Candidate, Timeline }

// Two readings, by their positions in their logs.
pub data Pair { meter: Size, reference: Size }

pub fn Pair.position(self, side: Side) -> Size {
  match side {
    :meter => @meter
    :reference => @reference
  }
}

pub spec fn uses_no_reading_twice(pairs: [Pair]) -> Bool {
  every i in 0..pairs.size {
    every j in 0..i {
      pairs[i].meter != pairs[j].meter and pairs[i].reference != pairs[j].reference
    }
  }
}

spec fn belong_together(meter: Reading, reference: Reading, window: Duration) -> Bool {
  meter.solution == reference.solution
    and meter.time.moment - reference.time.moment <= window
    and reference.time.moment - meter.time.moment <= window
}

pub spec fn are_all_allowed(
  pairs: [Pair],
  meter: [Reading],
  reference: [Reading],
  window: Duration,
) -> Bool {
  every pair in pairs {
    pair.meter < meter.size
      and pair.reference < reference.size
      and belong_together(meter[pair.meter], reference[pair.reference], window)
  }
}

pub spec fn is_paired(pairs: [Pair], side: Side, at: Int) -> Bool {
  any pair in pairs { pair.position(side) == at }
}

spec fn are_free(pairs: [Pair], m: Int, r: Int) -> Bool {
  not is_paired(pairs, :meter, m) and not is_paired(pairs, :reference, r)
}

// Two readings that could pair are never both left out.
pub spec fn misses_no_pair(
  pairs: [Pair],
  meter: [Reading],
  reference: [Reading],
  window: Duration,
) -> Bool {
  every m in 0..meter.size {
    every r in 0..reference.size {
      if belong_together(meter[m], reference[r], window) { not are_free(pairs, m, r) }
    }
  }
}

// Of two pairs that want one reading, the one with the lower rank gets it.
spec fn rank(
  meter: [Reading],
  reference: [Reading],
  m: Int,
  r: Int,
) -> (Duration, Moment, Int, Int) {
  (a, b) = (meter[m].time.moment, reference[r].time.moment)
  (max(a, b) - min(a, b), min(a, b), m, r)
}

// Whether these two readings are a pair, or one of them is in a pair that outranks them.
spec fn is_settled(pairs: [Pair], meter: [Reading], reference: [Reading], m: Int, r: Int) -> Bool {
  any pair in pairs {
    (pair.meter == m or pair.reference == r)
      and rank(meter, reference, pair.meter, pair.reference) <= rank(meter, reference, m, r)
  }
}

// Two readings that could pair are only kept apart by a closer pair, or one that wins the tie.
pub spec fn puts_closest_first(
  pairs: [Pair],
  meter: [Reading],
  reference: [Reading],
  window: Duration,
) -> Bool {
  every m in 0..meter.size {
    every r in 0..reference.size {
      if belong_together(meter[m], reference[r], window) {
        is_settled(pairs, meter, reference, m, r)
      }
    }
  }
}

// Pairs the two readings that are closest in time, then the closest two that are left, and so on.
// A tie goes to the earlier time, and then to the earlier line. Returns the pairs in that order.
pub fn pair_up(meter: [Reading], reference: [Reading], window: Duration) -> List<Pair> {
  claim uses_no_reading_twice(result)
  claim are_all_allowed(result, meter, reference, window)
  claim misses_no_pair(result, meter, reference, window)
  claim puts_closest_first(result, meter, reference, window)

  var pairs = List<Pair>(), remaining = Timeline.new(clusters.merge(meter, reference))
  spec merged = remaining.clusters
  while remaining.find_closest() is some(closest) and closest.gap <= window {
    invariant remaining.clusters == merged and are_taken_out(pairs, remaining)
    invariant uses_no_reading_twice(pairs) and are_all_allowed(pairs, meter, reference, window)
    invariant every m in 0..meter.size {
      every r in 0..reference.size {
        if meter[m].solution == reference[r].solution and not are_free(pairs, m, r) {
          is_settled(pairs, meter, reference, m, r)
        }
      }
    }

    spec before = remaining
    first = remaining.take_first(closest.earlier)
    second = remaining.take_first(closest.later)
    pair = match remaining.clusters[closest.earlier].side {
      :meter => Pair { meter: first, reference: second }
      :reference => Pair { meter: second, reference: first }
    }

    proof outranks_its_rivals(meter, reference, pairs, before, closest, pair)
    pairs.push(pair)
  }

  pairs
}

// Returns false if some times have an offset from UTC and others don't. Nothing then says how far
// apart they are.
pub fn times_are_comparable(meter: [Reading], reference: [Reading]) -> Bool {
  with_offset = meter.count(reading => reading.time.has_offset)
    + reference.count(reading => reading.time.has_offset)
  with_offset == 0 or with_offset == meter.size + reference.size
}
