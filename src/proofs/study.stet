part of study

spec fn is_in_first(zones: Int, comparison: Comparison) -> Bool {
  comparison.outcome is :plotted(_, some(zone)) and zone < zones
}

proof fn count_by_zone(study: Study, zones: Size) {
  claim range_list(0, zones).sum(zone => study.count_in(zone))
    == study.comparisons.count(comparison => is_in_first(zones, comparison))

  if zones > 0 { count_by_zone(study, zones - 1) }
}
