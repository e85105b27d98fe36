// Merges both logs into groups of replicates, in order of solution and time.
import ./logs { Reading }

pub type Side = meter | reference

// The readings that one log has for one solution at one time, by their positions in that log.
pub data Group { side: Side, solution: Text, moment: Moment, readings: List<Size> }

// Whether the group's readings are of its solution and time, in the order of the log.
pub spec fn is_from(log: [Reading], group: Group) -> Bool {
  group.readings.size > 0
    and (every at in group.readings {
      at < log.size and log[at].solution == group.solution and log[at].time.moment == group.moment
    })
    and every j in 0..group.readings.size {
      every i in 0..j { group.readings[i] < group.readings[j] }
    }
}

// Whether the groups on this side hold all of the log's readings, and no others.
pub spec fn hold_log(groups: [Group], side: Side, log: [Reading]) -> Bool {
  (every group in groups {
    if group.side == side { is_from(log, group) }
  })
    and every at in 0..log.size {
      any group in groups { group.side == side and group.readings.has(at) }
    }
}

pub spec fn are_distinct(groups: [Group]) -> Bool {
  groups.all_distinct(group => (group.side, group.solution, group.moment))
}

pub spec fn are_in_order(groups: [Group]) -> Bool {
  every j in 0..groups.size {
    every i in 0..j {
      groups[i].solution < groups[j].solution
        or (groups[i].solution == groups[j].solution and groups[i].moment <= groups[j].moment)
    }
  }
}

fn groups_of(log: [Reading], side: Side) -> List<Group> {
  claim every group in result { group.side == side }
  claim hold_log(result, side, log)
  claim are_distinct(result)

  var positions = Map<(Text, Moment), List<Size>>()
  for position, reading in log {
    invariant every (solution, moment), readings in positions {
      is_from(log[..position], Group { side, solution, moment, readings })
    }

    invariant every at in 0..position {
      positions.get((log[at].solution, log[at].time.moment)) is some(readings) and readings.has(at)
    }

    positions.get_or_insert((reading.solution, reading.time.moment), []).push(position)
  }

  positions.map(((solution, moment), readings) => Group { side, solution, moment, readings })
}

pub fn merge(meter: [Reading], reference: [Reading]) -> List<Group> {
  claim hold_log(result, :meter, meter)
  claim hold_log(result, :reference, reference)
  claim are_distinct(result)
  claim are_in_order(result)

  var merged = groups_of(meter, :meter) + groups_of(reference, :reference)
  merged.sort_by(group => (group.solution[..], group.moment))
  merged
}
