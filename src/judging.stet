// Judges a study against the criteria. It only reads the study, so it can't change a pair or a
// zone.
part proofs/judging

import ./criteria { Criterion }
import ./logs { ScaledValue }
import ./study { Comparison, Study, leaves_a_reading_out }

// The counts of the pairs that a row covers.
pub data Tally { plotted: Size = 0, within: Size = 0, high_or_low: Size = 0 }

pub table Finding | words: Str {
  too_few         | "too few"
  passed          | "pass"
  failed          | "fail"
  undecided       | "undecided"
}

pub table Verdict | words: Str  | exit_code: u8 {
  passed          | "Pass"      | 0
  failed          | "Fail"      | 4
  undecided       | "Undecided" | 5
}

// The row for all pairs has no group.
pub data Row { group: Text?, tally: Tally, finding: Finding }

// One criterion's rows: that for all pairs, and then one for each group.
pub data Section { criterion: Criterion, rows: List<Row> }

// How many of each log's readings are in no row, since they have no partner.
pub data Unjudged { meter: Int, reference: Int }

// `unjudged` is none if every reading paired. Otherwise the verdict comes with a warning.
pub data Judgment { sections: List<Section>, unjudged: Unjudged? }

spec fn is_covered(study: Study, criterion: Criterion, comparison: Comparison) -> Bool {
  scales = study.grid.scales
  (criterion.from is none and criterion.below is none)
    or (study.reference.get(comparison.pair.reference) is some(reading)
      and reading.value is :number(x)
      and (if criterion.from is some(from) { from.units <= x.units * scales.reference })
      and (if criterion.below is some(below) { x.units * scales.reference < below.units }))
}

spec fn is_within(criterion: Criterion, comparison: Comparison) -> Bool {
  comparison.outcome is :plotted(_, some(zone)) and zone <= criterion.zone
}

spec fn is_tally_of(study: Study, criterion: Criterion, pairs: [Comparison], tally: Tally) -> Bool {
  tally.plotted
      == pairs.count(pair => is_covered(study, criterion, pair) and pair.outcome is :plotted(_, _))
    and tally.within
      == pairs.count(pair => is_covered(study, criterion, pair) and is_within(criterion, pair))
    and tally.high_or_low == pairs.count(
      pair => is_covered(study, criterion, pair) and pair.outcome is :high_or_low(_, _)
    )
}

fn covers(criterion: Criterion, reference: ScaledValue) -> Bool {
  :number(x) = reference else return criterion.from is none and criterion.below is none
  if criterion.from is some(from) and x < from { return false }
  if criterion.below is some(below) and x >= below { return false }
  true
}

fn count_pairs(study: Study, criterion: Criterion, pairs: [Comparison]) -> Tally {
  proved require every pair in pairs { study.comparisons.has(pair) }
  claim is_tally_of(study, criterion, pairs, result)

  var tally = Tally {}
  for comparison in pairs {
    match comparison.outcome {
      :plotted(point, zone) => if covers(criterion, :number(point.x)) {
        tally.plotted += 1
        if zone is some(severity) and severity <= criterion.zone { tally.within += 1 }
      }
      :high_or_low(_, reference) => if covers(criterion, reference) { tally.high_or_low += 1 }
    }
  }

  tally
}

// Whether the percentage is met if this many of the high or low pairs turn out to be within.
spec fn is_met(criterion: Criterion, tally: Tally, more_within: Int) -> Bool {
  100 * (tally.within + more_within) * 1_000_000_000
    >= criterion.percent.units * (tally.plotted + tally.high_or_low)
}

spec fn is_finding_of(criterion: Criterion, tally: Tally, finding: Finding) -> Bool {
  has_enough = tally.plotted >= criterion.min_pairs
  match finding {
    :too_few => not has_enough
    :passed => has_enough and every more in 0..=tally.high_or_low { is_met(criterion, tally, more) }
    :failed => has_enough
      and every more in 0..=tally.high_or_low { not is_met(criterion, tally, more) }
    :undecided =>
      has_enough and not is_met(criterion, tally, 0) and is_met(criterion, tally, tally.high_or_low)
  }
}

fn decide(criterion: Criterion, tally: Tally) -> Finding {
  claim is_finding_of(criterion, tally, result)

  // Both sides are in billionths of a percent of a pair, so nothing is rounded.
  whole_pair: i128 = 100_000_000_000
  needed = i128(criterion.percent.units) * (tally.plotted + tally.high_or_low)
  if tally.plotted < criterion.min_pairs { return :too_few }
  if whole_pair * tally.within >= needed { return :passed }
  if whole_pair * (tally.within + tally.high_or_low) < needed { return :failed }
  :undecided
}

spec fn is_row_for(study: Study, criterion: Criterion, pairs: [Comparison], row: Row) -> Bool {
  is_tally_of(study, criterion, pairs, row.tally)
    and is_finding_of(criterion, row.tally, row.finding)
}

fn judge_row(study: Study, criterion: Criterion, take group: Text?, pairs: [Comparison]) -> Row {
  proved require every pair in pairs { study.comparisons.has(pair) }
  claim result.group == old group and is_row_for(study, criterion, pairs, result)

  tally = count_pairs(study, criterion, pairs)
  Row { group, tally, finding: decide(criterion, tally) }
}

spec fn pairs_in(pairs: [Comparison], groups: [Text], group: Text) -> [Comparison] {
  pairs.filter(
    comparison => comparison.pair.meter < groups.size and groups[comparison.pair.meter] == group
  )
}

// Every group is there, in order of first appearance, even if it has no pair.
fn pairs_by_group(study: Study, groups: [Text]) -> Map<Text, List<Comparison>> {
  claim every group: Text { result.has(group) == groups.has(group) }
  claim every group, pairs in result { pairs == pairs_in(study.comparisons, groups, group) }

  var members = Map<Text, List<Comparison>>()
  if groups.is_empty() { return members }
  for group in groups { members[group] = [] }
  for comparison in study.comparisons { members[groups[comparison.pair.meter]].push(comparison) }
  members
}

spec fn adds_up(rows: [Row]) -> Bool {
  rows.size > 0
    and rows[1..].sum(row => row.tally.plotted) == rows[0].tally.plotted
    and rows[1..].sum(row => row.tally.within) == rows[0].tally.within
    and rows[1..].sum(row => row.tally.high_or_low) == rows[0].tally.high_or_low
}

spec fn is_row_of(study: Study, criterion: Criterion, groups: [Text], row: Row) -> Bool {
  match row.group {
    some(group) => is_row_for(study, criterion, pairs_in(study.comparisons, groups, group), row)
    none => is_row_for(study, criterion, study.comparisons, row)
  }
}

// The first row is for all pairs, each group has just one row, and every row is right.
spec fn is_section_of(study: Study, groups: [Text], section: Section) -> Bool {
  section.rows.size > 0
    and section.rows[0].group is none
    and section.rows.all_distinct(row => row.group)
    and (every group in groups { section.rows.any(row => row.group == group) })
    and every row in section.rows { is_row_of(study, section.criterion, groups, row) }
}

fn judge_section(
  study: Study,
  criterion: Criterion,
  members: Map<Text, List<Comparison>>,
) -> Section {
  proved require every _, pairs in members {
    every pair in pairs { study.comparisons.has(pair) }
  }

  claim result.criterion == criterion and result.rows.size == members.size + 1
  claim result.rows[0].group is none
    and is_row_for(study, criterion, study.comparisons, result.rows[0])
  claim every at in 1..result.rows.size {
    result.rows[at].group == members.key_at(at - 1)
      and is_row_for(study, criterion, members.value_at(at - 1), result.rows[at])
  }

  claim every group, _ in members { result.rows.any(row => row.group == group) }

  var rows: List<Row> = [judge_row(study, criterion, none, study.comparisons)]
  for group, pairs in members { rows.push(judge_row(study, criterion, group, pairs)) }
  Section { criterion, rows }
}

fn find_unjudged(study: Study) -> Unjudged? {
  claim (result is not none) == leaves_a_reading_out(study)
  claim if result is some(Unjudged { meter, reference }) {
    meter == study.count_unpaired(:meter) and reference == study.count_unpaired(:reference)
  }

  (meter, reference) = (study.count_unpaired(:meter), study.count_unpaired(:reference))
  if meter == 0 and reference == 0 { none } else { Unjudged { meter, reference } }
}

// `groups` has the group of each of the meter's readings, or is empty if there are no groups.
pub fn judge(study: Study, criteria: [Criterion], groups: [Text]) -> Judgment {
  require groups.is_empty() or groups.size == study.meter.size
  claim result.sections.map(section => section.criterion) == criteria
  claim every section in result.sections { is_section_of(study, groups, section) }
  claim groups.is_empty() or every section in result.sections { adds_up(section.rows) }
  claim (result.unjudged is not none) == leaves_a_reading_out(study)

  members = pairs_by_group(study, groups)
  sections = criteria.map(criterion => judge_section(study, criterion, members))
  prove every section in sections { is_section_of(study, groups, section) }
  prove every section in sections { groups.is_empty() or adds_up(section.rows) } by {
    groups_add_up(study, groups, section)
  }

  Judgment { sections, unjudged: find_unjudged(study) }
}

pub fn Judgment.verdict(self) -> Verdict {
  claim (result == :passed) == every section in @sections {
    every row in section.rows { row.finding == :passed }
  }

  claim (result == :failed) == any section in @sections {
    any row in section.rows { row.finding == :failed }
  }

  if @sections.any(section => section.rows.any(row => row.finding == :failed)) { return :failed }
  if @sections.all(section => section.rows.all(row => row.finding == :passed)) { return :passed }
  :undecided
}
