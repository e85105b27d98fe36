// Finds the meter cluster and the reference cluster that are closest in time, again and again as
// their readings are taken out, in O(n log n) for all of them.
//
// The clusters are in order of solution and time. The closest two that still have readings are
// always neighbors, so only neighbors are queued. When a cluster runs out, those on its two sides
// become neighbors.
part proofs/timeline

import ./clusters { Cluster, are_in_order }

// A cluster's remaining readings are `readings[taken..]`. While it has any, it's linked to the
// nearest clusters that have some too.
pub data Link { taken: Size, previous: Size?, next: Size? }

// Two clusters that were neighbors when they were queued. Either may have run out since.
pub data Candidate { gap: Duration, earlier: Size, later: Size }

pub type Timeline {
  pub readonly clusters: List<Cluster>,
  pub readonly links: List<Link>,
  queue: Heap<Candidate>,
}
  claim @links.size == @clusters.size and are_in_order(@clusters)
  claim are_linked(@clusters, @links)
  claim is_heap(@queue.items(), goes_first)
  claim every candidate in @queue.items() { is_candidate(@clusters, candidate) }
  claim every at, link in @links {
    if is_live(@clusters, @links, at)
        and link.next is some(next)
        and can_meet(@clusters, at, next) {
      is_queued(@queue.items(), at, next)
    }
  }

pub spec fn is_live(clusters: [Cluster], links: [Link], at: Int) -> Bool {
  0 <= at < clusters.size and at < links.size and links[at].taken < clusters[at].readings.size
}

// Whether two clusters are of one solution, and from different logs.
pub spec fn can_meet(clusters: [Cluster], earlier: Int, later: Int) -> Bool {
  0 <= earlier < later < clusters.size
    and clusters[earlier].solution == clusters[later].solution
    and clusters[earlier].side != clusters[later].side
}

pub spec fn is_candidate(clusters: [Cluster], candidate: Candidate) -> Bool {
  can_meet(clusters, candidate.earlier, candidate.later)
    and candidate.gap == clusters[candidate.later].moment - clusters[candidate.earlier].moment
}

// Whether the candidate is closer than these two clusters, or is as close and no later.
pub spec fn is_as_close(
  clusters: [Cluster],
  candidate: Candidate,
  earlier: Int,
  later: Int,
) -> Bool {
  (first, second) = (clusters[earlier], clusters[later])
  own = clusters[candidate.earlier]
  candidate.gap < second.moment - first.moment
    or (candidate.gap == second.moment - first.moment
      and (own.solution, own.moment) <= (first.solution, first.moment))
}

// Whether two clusters could pair, and both still have readings.
pub spec fn Timeline.offers(self, earlier: Int, later: Int) -> Bool {
  can_meet(@clusters, earlier, later)
    and is_live(@clusters, @links, earlier)
    and is_live(@clusters, @links, later)
}

pub spec fn Timeline.is_closest(self, candidate: Candidate) -> Bool {
  is_candidate(@clusters, candidate)
    and @offers(candidate.earlier, candidate.later)
    and every later in 0..@clusters.size {
      every earlier in 0..later {
        if @offers(earlier, later) { is_as_close(@clusters, candidate, earlier, later) }
      }
    }
}

pub spec fn Timeline.is_used_up(self) -> Bool {
  every later in 0..@clusters.size {
    every earlier in 0..later { not @offers(earlier, later) }
  }
}

fn goes_first(a: Candidate, b: Candidate) -> Bool { (a.gap, a.earlier) < (b.gap, b.earlier) }

// Queues two neighbors, if their readings could pair.
fn enqueue(edit queue: Heap<Candidate>, clusters: [Cluster], earlier: Size, later: Size) {
  proved require earlier < later and is_heap(queue.items(), goes_first)
  proved require every candidate in queue.items() { is_candidate(clusters, candidate) }
  claim is_heap(queue.items(), goes_first)
  claim every candidate in queue.items() { is_candidate(clusters, candidate) }
  claim every candidate in (old queue).items() { queue.items().has(candidate) }
  claim if can_meet(clusters, earlier, later) { is_queued(queue.items(), earlier, later) }

  first = clusters[earlier]
  second = clusters[later]
  if first.side != second.side and first.solution == second.solution {
    queue.push(Candidate { gap: second.moment - first.moment, earlier, later }, goes_first)
  }
}

pub fn Timeline.new(take clusters: List<Cluster>) -> Timeline {
  proved require are_in_order(clusters) and every cluster in clusters { cluster.readings.size > 0 }
  claim result.clusters == old clusters and every link in result.links { link.taken == 0 }

  links = List.filled_by(clusters.size, at => Link {
    taken: 0,
    previous: if at > 0 { at - 1 } else { none },
    next: if at + 1 < clusters.size { at + 1 } else { none },
  })

  var queue = Heap<Candidate>()
  for at in 1..clusters.size { enqueue(edit queue, clusters, at - 1, at) }

  Timeline { clusters, links, queue }
}

fn Timeline.has_readings(self, at: Size) -> Bool { @links[at].taken < @clusters[at].readings.size }

// Returns the closest two clusters that could pair and still have readings, or the earliest of
// those that tie.
pub fn Timeline.find_closest(edit self) -> Candidate? {
  claim @clusters == old @clusters and @links == old @links
  claim if result is some(found) { @is_closest(found) }
  claim if result is none { @is_used_up() }

  while @queue.peek() is some(first) {
    if @has_readings(first.earlier) and @has_readings(first.later) {
      proof heap_root_is_minimum(@queue.items(), goes_first)
      proof neighbors_are_closest(self)
      prove every queued in @queue.items() { not goes_first(queued, first) }
      return first
    }

    @queue.pop(goes_first)
  }

  proof neighbors_are_closest(self)
  none
}

// Takes out a cluster's first remaining reading, and returns its position in its log.
pub fn Timeline.take_first(edit self, at: Size) -> Size {
  proved require is_live(@clusters, @links, at)
  claim @clusters == old @clusters and result == @clusters[at].readings[(old @links)[at].taken]
  claim every other, link in @links { link.taken == (old @links)[other].taken + Int(other == at) }

  Link { taken, previous, next } = @links[at]
  @links[at].taken += 1
  if taken + 1 == @clusters[at].readings.size {
    if previous is some(earlier) { @links[earlier].next = next }
    if next is some(later) { @links[later].previous = previous }
    if (previous, next) is (some(earlier), some(later)) {
      enqueue(edit @queue, @clusters, earlier, later)
    }
  }

  @clusters[at].readings[taken]
}
