// Finds the meter group and the reference group that are closest in time, again and again as their
// readings are taken out, in O(n log n) for all of them.
//
// The groups are in order of solution and time. The closest two that still have readings are always
// neighbors, so only neighbors are queued. When a group runs out, those on its two sides become
// neighbors.
part proofs/timeline

import ./groups { Group, are_in_order }

// A group's remaining readings are `readings[taken..]`. While it has any, it's linked to the
// nearest groups that have some too.
pub data Link { taken: Size, previous: Size?, next: Size? }

// Two groups that were neighbors when they were queued. Either may have run out since.
pub data Candidate { gap: Duration, earlier: Size, later: Size }

pub type Timeline {
  pub readonly groups: List<Group>,
  pub readonly links: List<Link>,
  queue: Heap<Candidate>,
}
  claim @links.size == @groups.size and are_in_order(@groups)
  claim are_linked(@groups, @links)
  claim is_heap(@queue.items(), goes_first)
  claim every candidate in @queue.items() { is_candidate(@groups, candidate) }
  claim every at, link in @links {
    if is_live(@groups, @links, at) and link.next is some(next) and can_meet(@groups, at, next) {
      is_queued(@queue.items(), at, next)
    }
  }

pub spec fn is_live(groups: [Group], links: [Link], at: Int) -> Bool {
  0 <= at < groups.size and at < links.size and links[at].taken < groups[at].readings.size
}

// Whether two groups are of one solution, and from different logs.
pub spec fn can_meet(groups: [Group], earlier: Int, later: Int) -> Bool {
  0 <= earlier < later < groups.size
    and groups[earlier].solution == groups[later].solution
    and groups[earlier].side != groups[later].side
}

pub spec fn is_candidate(groups: [Group], candidate: Candidate) -> Bool {
  can_meet(groups, candidate.earlier, candidate.later)
    and candidate.gap == groups[candidate.later].moment - groups[candidate.earlier].moment
}

// Whether the candidate is closer than these two groups, or is as close and no later.
pub spec fn is_as_close(groups: [Group], candidate: Candidate, earlier: Int, later: Int) -> Bool {
  (first, second) = (groups[earlier], groups[later])
  own = groups[candidate.earlier]
  candidate.gap < second.moment - first.moment
    or (candidate.gap == second.moment - first.moment
      and (own.solution, own.moment) <= (first.solution, first.moment))
}

// Whether two groups could pair, and both still have readings.
pub spec fn Timeline.offers(self, earlier: Int, later: Int) -> Bool {
  can_meet(@groups, earlier, later)
    and is_live(@groups, @links, earlier)
    and is_live(@groups, @links, later)
}

pub spec fn Timeline.is_closest(self, candidate: Candidate) -> Bool {
  is_candidate(@groups, candidate)
    and @offers(candidate.earlier, candidate.later)
    and every later in 0..@groups.size {
      every earlier in 0..later {
        if @offers(earlier, later) { is_as_close(@groups, candidate, earlier, later) }
      }
    }
}

pub spec fn Timeline.is_used_up(self) -> Bool {
  every later in 0..@groups.size {
    every earlier in 0..later { not @offers(earlier, later) }
  }
}

fn goes_first(a: Candidate, b: Candidate) -> Bool { (a.gap, a.earlier) < (b.gap, b.earlier) }

// Queues two neighbors, if their readings could pair.
fn enqueue(edit queue: Heap<Candidate>, groups: [Group], earlier: Size, later: Size) {
  proved require earlier < later and is_heap(queue.items(), goes_first)
  proved require every candidate in queue.items() { is_candidate(groups, candidate) }
  claim is_heap(queue.items(), goes_first)
  claim every candidate in queue.items() { is_candidate(groups, candidate) }
  claim every candidate in (old queue).items() { queue.items().has(candidate) }
  claim if can_meet(groups, earlier, later) { is_queued(queue.items(), earlier, later) }

  first = groups[earlier]
  second = groups[later]
  if first.side != second.side and first.solution == second.solution {
    queue.push(Candidate { gap: second.moment - first.moment, earlier, later }, goes_first)
  }
}

pub fn Timeline.new(take groups: List<Group>) -> Timeline {
  proved require are_in_order(groups) and every group in groups { group.readings.size > 0 }
  claim result.groups == old groups and every link in result.links { link.taken == 0 }

  links = List.filled_by(groups.size, at => Link {
    taken: 0,
    previous: if at > 0 { at - 1 } else { none },
    next: if at + 1 < groups.size { at + 1 } else { none },
  })

  var queue = Heap<Candidate>()
  for at in 1..groups.size { enqueue(edit queue, groups, at - 1, at) }

  Timeline { groups, links, queue }
}

fn Timeline.has_readings(self, at: Size) -> Bool { @links[at].taken < @groups[at].readings.size }

// Returns the closest two groups that could pair and still have readings, or the earliest of those
// that tie.
pub fn Timeline.find_closest(edit self) -> Candidate? {
  claim @groups == old @groups and @links == old @links
  claim if result is some(found) { @is_closest(found) }
  claim if result is none { @is_used_up() }

  while @queue.peek() is some(first) {
    if @has_readings(first.earlier) and @has_readings(first.later) {
      proof heap_root_is_minimum(@queue.items(), goes_first)
      proof neighbors_are_closest(self)
      prove every queued in @queue.items() { not goes_first(queued, first) }
      return first
    }

    @queue.pop(goes_first)
  }

  proof neighbors_are_closest(self)
  none
}

// Takes out a group's first remaining reading, and returns its position in its log.
pub fn Timeline.take_first(edit self, at: Size) -> Size {
  proved require is_live(@groups, @links, at)
  claim @groups == old @groups and result == @groups[at].readings[(old @links)[at].taken]
  claim every other, link in @links { link.taken == (old @links)[other].taken + Int(other == at) }

  Link { taken, previous, next } = @links[at]
  @links[at].taken += 1
  if taken + 1 == @groups[at].readings.size {
    if previous is some(earlier) { @links[earlier].next = next }
    if next is some(later) { @links[later].previous = previous }
    if (previous, next) is (some(earlier), some(later)) {
      enqueue(edit @queue, @groups, earlier, later)
    }
  }

  @groups[at].readings[taken]
}
