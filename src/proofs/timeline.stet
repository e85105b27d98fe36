part of timeline

spec fn is_queued(queue: [Candidate], earlier: Int, later: Int) -> Bool {
  any candidate in queue { candidate.earlier == earlier and candidate.later == later }
}

// Each cluster that has readings is linked to the nearest one on each side that has some too.
spec fn are_linked(clusters: [Cluster], links: [Link]) -> Bool {
  every at, link in links {
    if is_live(clusters, links, at) {
      (if link.next is some(next) { at < next and is_live(clusters, links, next) })
        and (if link.previous is some(previous) {
          previous < at and is_live(clusters, links, previous)
        })
        and every other in 0..links.size {
          if is_live(clusters, links, other) {
            (if other > at { link.next is some(next) and next <= other })
              and if other < at { link.previous is some(previous) and previous >= other }
          }
        }
    }
  }
}

// Between any two clusters that could pair, there are two neighbors that could, and those are
// queued.
proof fn has_neighbors_between(timeline: Timeline, earlier: Int, later: Int) {
  require timeline.offers(earlier, later)
  claim any queued in timeline.queue.items() {
    is_as_close(timeline.clusters, queued, earlier, later)
  }

  decreases later - earlier

  if timeline.links[earlier].next is some(next) and not can_meet(timeline.clusters, earlier, next) {
    has_neighbors_between(timeline, next, later)
  }
}

proof fn neighbors_are_closest(timeline: Timeline) {
  claim every later in 0..timeline.clusters.size {
    every earlier in 0..later {
      if timeline.offers(earlier, later) {
        any queued in timeline.queue.items() {
          is_as_close(timeline.clusters, queued, earlier, later)
        }
      }
    }
  } by {
    has_neighbors_between(timeline, earlier, later)
  }
}
