part of pairing

// Whether the readings that have been taken out of the timeline are just those in the pairs.
spec fn are_taken_out(pairs: [Pair], remaining: Timeline) -> Bool {
  every at, cluster in remaining.clusters {
    every k, position in cluster.readings {
      is_paired(pairs, cluster.side, position) == (k < remaining.links[at].taken)
    }
  }
}

// The first readings of the closest two clusters outrank any other pair that one of them could
// make.
proof fn outranks_its_rivals(
  meter: [Reading],
  reference: [Reading],
  pairs: [Pair],
  remaining: Timeline,
  closest: Candidate,
  pair: Pair,
) {
  require hold_log(remaining.clusters, :meter, meter),
    hold_log(remaining.clusters, :reference, reference)
  require are_distinct(remaining.clusters),
    are_taken_out(pairs, remaining),
    remaining.is_closest(closest)
  require every at in [closest.earlier, closest.later] {
    pair.position(remaining.clusters[at].side)
      == remaining.clusters[at].readings[remaining.links[at].taken]
  }

  claim every m in 0..meter.size {
    every r in 0..reference.size {
      if meter[m].solution == reference[r].solution
          and (m == pair.meter or r == pair.reference)
          and are_free(pairs, m, r) {
        rank(meter, reference, pair.meter, pair.reference) <= rank(meter, reference, m, r)
      }
    }
  } by {
    all = remaining.clusters
    if all.find_where(cluster => cluster.side == :meter and cluster.readings.has(m)) is some(a)
        and all.find_where(cluster => cluster.side == :reference and cluster.readings.has(r))
          is some(b) {
      prove timeline.is_live(all, remaining.links, a) and timeline.is_live(all, remaining.links, b)
      prove all[a].readings[remaining.links[a].taken] <= m
        and all[b].readings[remaining.links[b].taken] <= r
      prove timeline.is_as_close(all, closest, min(a, b), max(a, b))
    }
  }
}
