// Judges a study against the criteria. It only reads the study, so it can't change a pair or a
// zone.
import ./criteria { Criterion }
import ./logs { Value }
import ./study { Comparison, Study }

// The counts of the pairs that a row covers.
pub data Tally { plotted: Size = 0, within: Size = 0, high_or_low: Size = 0 }

pub table Finding | words: Str {
  too_few         | "too few"
  passed          | "pass"
  failed          | "fail"
  undecided       | "undecided"
}

pub table Verdict | words: Str  | exit_code: u8 {
  passed          | "Pass"      | 0
  failed          | "Fail"      | 4
  undecided       | "Undecided" | 5
}

// The row for all pairs has no group.
pub data Row { group: Text?, tally: Tally, finding: Finding }

// One criterion's rows: that for all pairs, and then one for each group.
pub data Section { criterion: Criterion, rows: List<Row> }

pub data Judgment { sections: List<Section> }

fn covers(criterion: Criterion, reference: Value) -> Bool {
  :number(x) = reference else return criterion.from is none and criterion.below is none
  if criterion.from is some(from) and x < from { return false }
  if criterion.below is some(below) and x >= below { return false }
  true
}

fn count_pairs(study: Study, criterion: Criterion, pairs: [Comparison]) -> Tally {
  var tally = Tally {}
  for comparison in pairs {
    match comparison.outcome {
      :plotted(point, zone) => if covers(criterion, :number(point.x)) {
        tally.plotted += 1
        if zone is some(severity) and severity <= criterion.zone { tally.within += 1 }
      }
      :high_or_low => if covers(criterion, study.reference[comparison.pair.reference].value) {
        tally.high_or_low += 1
      }
    }
  }

  tally
}

fn decide(criterion: Criterion, tally: Tally) -> Finding {
  // Both sides are in billionths of a percent of a pair, so nothing is rounded.
  whole_pair: i128 = 100_000_000_000
  needed = i128(criterion.percent.units) * (tally.plotted + tally.high_or_low)
  if tally.plotted < criterion.min_pairs { return :too_few }
  if whole_pair * tally.within >= needed { return :passed }
  if whole_pair * (tally.within + tally.high_or_low) < needed { return :failed }
  :undecided
}

fn judge_row(study: Study, criterion: Criterion, take group: Text?, pairs: [Comparison]) -> Row {
  tally = count_pairs(study, criterion, pairs)
  Row { group, tally, finding: decide(criterion, tally) }
}

// Every group is there, in order of first appearance, even if it has no pair.
fn pairs_by_group(study: Study, groups: [Text]) -> Map<Text, List<Comparison>> {
  var members = Map<Text, List<Comparison>>()
  if groups.is_empty() { return members }
  for group in groups { members[group] = [] }
  for comparison in study.comparisons { members[groups[comparison.pair.meter]].push(comparison) }
  members
}

// `groups` has the group of each of the meter's readings, or is empty if there are no groups.
pub fn judge(study: Study, criteria: [Criterion], groups: [Text]) -> Judgment {
  require groups.is_empty() or groups.size == study.meter.size

  members = pairs_by_group(study, groups)
  Judgment {
    sections: criteria.map(criterion => Section {
      criterion,
      rows: [judge_row(study, criterion, none, study.comparisons)]
        + members.map((group, pairs) => judge_row(study, criterion, group, pairs)),
    }),
  }
}

pub fn Judgment.verdict(self) -> Verdict {
  if @sections.any(section => section.rows.any(row => row.finding == :failed)) { return :failed }
  if @sections.all(section => section.rows.all(row => row.finding == :passed)) { return :passed }
  :undecided
}
