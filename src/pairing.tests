import random
import ./logs { Time }

fn reading_at(minute: Int, solution: Str = "S1") -> Reading {
  Reading { line: 2, solution, time: Time { moment: Moment.epoch() + minute * 1m }, value: :high }
}

fn positions(pairs: [Pair]) -> List<(Int, Int)> {
  pairs.map(pair => (Int(pair.meter), Int(pair.reference))).sorted()
}

fn pairs_at(meter: [Int], reference: [Int]) -> List<(Int, Int)> {
  positions(pair_up(meter.map(at => reading_at(at)), reference.map(at => reading_at(at)), 5m))
}

test "the window includes its ends" {
  expect pairs_at([10], [each(5, 15)]) == [(0, 0)]
  expect pairs_at([10], [each(4, 16)]).is_empty()
}

test "different solutions never pair" {
  expect pair_up([reading_at(0, "S1")], [reading_at(0, each("S2", "s1"))], 5m).is_empty()
}

test "an empty log makes no pairs" {
  expect pairs_at([], [1]).is_empty() and pairs_at([1], []).is_empty()
}

test "the closer reading gets the reference, and the earlier one in a tie" {
  expect pairs_at([0, 4], [3]) == [(1, 0)]
  expect pairs_at([4, 0], [2]) == [(1, 0)]
  expect pairs_at([2], [4, 0]) == [(0, 1)]
}

test "replicates with one time pair in the order of their logs" {
  expect pairs_at([0, 0, 0], [1, 1]) == [(0, 0), (1, 1)]
}

test "a missing reading doesn't shift the others" {
  expect pairs_at([0, 5, 10], [5, 10, 15]) == [(1, 0), (2, 1)]
}

// Lists every possible pair, and takes them from the closest to the furthest.
fn plain_pairs(meter: [Reading], reference: [Reading], window: Duration) -> List<(Int, Int)> {
  var possible = List<(Int, Int, Int, Int)>()
  for m, a in meter {
    for r, b in reference {
      (a_ms, b_ms) = (a.time.moment.ms(), b.time.moment.ms())
      gap = (a_ms - b_ms).abs()
      if a.solution == b.solution and gap <= window.ms() {
        possible.push((gap, min(a_ms, b_ms), m, r))
      }
    }
  }

  var chosen = List<(Int, Int)>()
  for (_, _, m, r) in possible.sorted() {
    if chosen.all(other => other.0 != m and other.1 != r) { chosen.push((m, r)) }
  }

  chosen.sorted()
}

// Few solutions and times, in no order, so that most readings compete and many tie.
fn crowded_log(edit rng: random.Rng, minutes: Int) -> List<Reading> {
  List.filled_by(rng.below(25), _ => reading_at(rng.below(minutes), "S{rng.below(2)}"))
}

test "the pairs are those of a plain search" (seed: u64) {
  var rng = random.new(seed)
  minutes = each(3, 12, 60)
  meter = crowded_log(edit rng, minutes)
  reference = crowded_log(edit rng, minutes)
  window = each(0m, 2m, 1h)
  expect positions(pair_up(meter, reference, window)) == plain_pairs(meter, reference, window)
}

test "times with and without an offset can't be compared" {
  local = reading_at(0)
  zoned = Reading { ..local, time: Time { moment: Moment.epoch(), has_offset: true } }
  expect times_are_comparable([local], [local]) and times_are_comparable([zoned], [zoned])
  expect not times_are_comparable([local], [zoned]) and not times_are_comparable([zoned, local], [])
}
