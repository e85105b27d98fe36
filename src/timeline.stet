// Finds the meter reading and the reference reading that are closest in time, again and again as
// readings are taken out, in O(n log n) for all of them.
//
// Both logs are merged in order of solution and time. The closest two are always neighbors in that
// order, so only neighbors are queued, and taking readings out makes only a few new ones.
import ./logs { Reading }

// Two readings, by their positions in their logs.
pub data Pair { meter: Size, reference: Size }

type Side = meter | reference

// The readings that one log has for one solution at one time. Those that are still in the timeline
// are `readings[taken..]`, in the order of the log.
data Group {
  side: Side,
  moment: Moment,
  readings: List<Size>,
  taken: Size = 0,
  previous: Size? = none,
  next: Size? = none,
}

// The first remaining readings of two neighboring groups.
pub type Candidate { pub readonly pair: Pair, gap: Duration, earlier: Size, later: Size }

pub type Timeline { groups: List<Group>, queue: Heap<Candidate> }

fn goes_first(a: Candidate, b: Candidate) -> Bool { (a.gap, a.earlier) < (b.gap, b.earlier) }

fn groups_of(log: [Reading], side: Side) -> List<(Text, Group)> {
  var positions = Map<(Text, Moment), List<Size>>()
  for position, reading in log {
    positions.get_or_insert((reading.solution, reading.time.moment), []).push(position)
  }

  positions.map(((solution, moment), readings) => (solution, Group { side, moment, readings }))
}

pub fn Timeline.new(meter: [Reading], reference: [Reading]) -> Timeline {
  var merged = groups_of(meter, :meter) + groups_of(reference, :reference)
  merged.sort_by(((solution, group)) => (solution[..], group.moment))

  var timeline = Timeline { groups: merged.map(((_, group)) => group), queue: Heap() }
  for at in 1..merged.size {
    if merged[at - 1].0 == merged[at].0 { timeline.link(at - 1, at) }
  }

  timeline
}

// Makes two groups neighbors, and queues them if they're from different logs.
fn Timeline.link(edit self, earlier: Size?, later: Size?) {
  if earlier is some(at) { @groups[at].next = later }
  if later is some(at) { @groups[at].previous = earlier }
  (some(first_at), some(second_at)) = (earlier, later) else return

  first = @groups[first_at]
  second = @groups[second_at]
  if first.side == second.side { return }
  (a, b) = (first.readings[first.taken], second.readings[second.taken])
  pair = match first.side {
    :meter => Pair { meter: a, reference: b }
    :reference => Pair { meter: b, reference: a }
  }

  gap = second.moment - first.moment
  @queue.push(Candidate { pair, gap, earlier: first_at, later: second_at }, goes_first)
}

// Returns the closest candidate that's still queued, or the earliest of those that tie. One of its
// readings may have been taken out since it was queued, and the caller has to skip it if so.
pub fn Timeline.next_candidate(edit self) -> Candidate? { @queue.pop(goes_first) }

pub fn Timeline.take_out(edit self, candidate: Candidate) {
  @groups[candidate.earlier].taken += 1
  @groups[candidate.later].taken += 1

  // Each of the two groups now has a new first reading, or is empty and drops out of the chain.
  var previous = @groups[candidate.earlier].previous
  for at in [candidate.earlier, candidate.later] {
    if @groups[at].taken == @groups[at].readings.size { continue }
    @link(previous, at)
    previous = at
  }

  @link(previous, @groups[candidate.later].next)
}
