part of judging

spec fn has_row(rows: [Row], groups: [Text], comparison: Comparison) -> Bool {
  comparison.pair.meter < groups.size
    and rows.any(row => row.group == groups[comparison.pair.meter])
}

// The rows of different groups count between them just the pairs of those groups.
proof fn count_by_group(study: Study, criterion: Criterion, groups: [Text], rows: [Row]) {
  require rows.all_distinct(row => row.group)
  require every row in rows {
    row.group is not none and is_row_of(study, criterion, groups, row)
  }

  claim rows.sum(row => row.tally.plotted) == study.comparisons.count(
    pair => has_row(rows, groups, pair)
      and is_covered(study, criterion, pair)
      and pair.outcome is :plotted(_, _)
  )
  claim rows.sum(row => row.tally.within) == study.comparisons.count(
    pair => has_row(rows, groups, pair)
      and is_covered(study, criterion, pair)
      and is_within(criterion, pair)
  )
  claim rows.sum(row => row.tally.high_or_low) == study.comparisons.count(
    pair => has_row(rows, groups, pair)
      and is_covered(study, criterion, pair)
      and pair.outcome is :high_or_low(_, _)
  )

  if rows.size > 0 {
    count_by_group(study, criterion, groups, rows[..rows.size - 1])
  }
}

proof fn groups_add_up(study: Study, groups: [Text], section: Section) {
  require is_section_of(study, groups, section)
  claim if groups.size == study.meter.size { adds_up(section.rows) }

  if groups.size == study.meter.size {
    prove every pair in study.comparisons { has_row(section.rows[1..], groups, pair) }
    count_by_group(study, section.criterion, groups, section.rows[1..])
  }
}
