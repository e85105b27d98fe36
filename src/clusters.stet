// Merges both logs into clusters of replicates, in order of solution and time.
import ./logs { Reading, Side }

// The readings that one log has for one solution at one time, by their positions in that log.
pub data Cluster { side: Side, solution: Text, moment: Moment, readings: List<Size> }

// Whether the cluster's readings are of its solution and time, in the order of the log.
pub spec fn is_from(log: [Reading], cluster: Cluster) -> Bool {
  cluster.readings.size > 0
    and (every at in cluster.readings {
      at < log.size
        and log[at].solution == cluster.solution
        and log[at].time.moment == cluster.moment
    })
    and every j in 0..cluster.readings.size {
      every i in 0..j { cluster.readings[i] < cluster.readings[j] }
    }
}

// Whether the clusters on this side hold all of the log's readings, and no others.
pub spec fn hold_log(clusters: [Cluster], side: Side, log: [Reading]) -> Bool {
  (every cluster in clusters {
    if cluster.side == side { is_from(log, cluster) }
  })
    and every at in 0..log.size {
      any cluster in clusters { cluster.side == side and cluster.readings.has(at) }
    }
}

pub spec fn are_distinct(clusters: [Cluster]) -> Bool {
  clusters.all_distinct(cluster => (cluster.side, cluster.solution, cluster.moment))
}

pub spec fn are_in_order(clusters: [Cluster]) -> Bool {
  every j in 0..clusters.size {
    every i in 0..j {
      clusters[i].solution < clusters[j].solution
        or (clusters[i].solution == clusters[j].solution
          and clusters[i].moment <= clusters[j].moment)
    }
  }
}

fn clusters_of(log: [Reading], side: Side) -> List<Cluster> {
  claim every cluster in result { cluster.side == side }
  claim hold_log(result, side, log)
  claim are_distinct(result)

  var positions = Map<(Text, Moment), List<Size>>()
  for position, reading in log {
    invariant every (solution, moment), readings in positions {
      is_from(log[..position], Cluster { side, solution, moment, readings })
    }

    invariant every at in 0..position {
      positions.get((log[at].solution, log[at].time.moment)) is some(readings) and readings.has(at)
    }

    positions.get_or_insert((reading.solution, reading.time.moment), []).push(position)
  }

  positions.map(((solution, moment), readings) => Cluster { side, solution, moment, readings })
}

pub fn merge(meter: [Reading], reference: [Reading]) -> List<Cluster> {
  claim hold_log(result, :meter, meter)
  claim hold_log(result, :reference, reference)
  claim are_distinct(result)
  claim are_in_order(result)

  var merged = clusters_of(meter, :meter) + clusters_of(reference, :reference)
  merged.sort_by(cluster => (cluster.solution[..], cluster.moment))
  merged
}
