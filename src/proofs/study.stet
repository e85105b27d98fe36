part of study

spec fn is_in_first(zones: Int, comparison: Comparison) -> Bool {
  comparison.outcome is :plotted(_, some(zone)) and zone < zones
}

proof fn count_by_zone(study: Study, zones: Size) {
  claim range_list(0, zones).sum(zone => study.count_in(zone))
    == study.comparisons.count(comparison => is_in_first(zones, comparison))

  if zones > 0 { count_by_zone(study, zones - 1) }
}

// Each pair takes one more reading from a log.
proof fn count_left_out(pairs: [Pair], side: Side, size: Int) {
  require size >= 0,
    uses_no_reading_twice(pairs),
    every pair in pairs { pair.position(side) < size }
  claim range_list(0, size).count(at => not is_paired(pairs, side, at)) == size - pairs.size

  if pairs.last() is some(last) {
    rest = pairs[..pairs.size - 1]
    count_left_out(rest, side, size)
    count_differs_at(
      range_list(0, size),
      last.position(side),
      at => not is_paired(pairs, side, at),
      at => not is_paired(rest, side, at),
    )
  }
}
