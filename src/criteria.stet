// The lab's acceptance criteria: reading them from JSON, and checking them against the zones.
import json { Json }
import unicode
import ./amounts { Amount, Number }
import ./units { Scale, Scaled }
import ./zones { Grid, Name }

pub type Percent = Number where 0 <= it <= 100
pub type PairCount = Int where it >= 1

// Of the pairs whose reference value is at least `from` and less than `below`, `percent` percent
// have to be in `zone` or a less serious one. The zone is a position in the grid.
pub data Criterion {
  name: Text,
  zone: Size,
  percent: Percent,
  from: Scaled?,
  below: Scaled?,
  min_pairs: PairCount,
}

// `by` names the column of the meter's log that gives each reading's group.
pub data Criteria { by: Text?, list: List<Criterion> }

type WrittenCount = Amount
  where it >= 1 and it.units % 1_000_000_000 == 0, "must be a whole number, at least 1"

data Entry {
  name: Name,
  zone: Name,
  percent: Percent,
  from: Amount?,
  below: Amount?,
  min_pairs: WrittenCount = 1,
}

type Entries = List<Entry> where it.size > 0, "needs at least one criterion"

data CriteriaFile { by: Name?, criteria: Entries }

Entry is Json { null_is_none = false }
CriteriaFile is Json { null_is_none = false }

pub type CriteriaError =
  | bad_json(Text)
  | repeated_name(Text)
  | unknown_zone(criterion: Text, zone: Text)
  | empty_range(criterion: Text)
  | too_large_to_convert(criterion: Text, bound: Amount)

pub CriteriaError is Shown {
  fn text(self) -> Text {
    match self {
      :bad_json(reason) => reason
      :repeated_name(name) => "two criteria are named {name}"
      :unknown_zone(criterion, zone) => "criterion {criterion}: there's no zone named {zone}"
      :empty_range(criterion) => "criterion {criterion}: \"from\" must be less than \"below\""
      :too_large_to_convert(criterion, bound) =>
        "criterion {criterion}: {units.too_large_text(bound)}"
    }
  }
}

spec fn is_bound_as_written(bound: Scaled?, written: Amount?, scale: Scale) -> Bool {
  match written {
    some(amount) => bound is some(number) and number.units == amount.units * scale
    none => bound is none
  }
}

spec fn is_as_written(criterion: Criterion, entry: Entry, grid: Grid) -> Bool {
  criterion.name == entry.name
    and criterion.zone < grid.zones.size
    and unicode.trim(grid.zones[criterion.zone].name) == unicode.trim(entry.zone)
    and criterion.percent == entry.percent
    and is_bound_as_written(criterion.from, entry.from, grid.scales.zones)
    and is_bound_as_written(criterion.below, entry.below, grid.scales.zones)
    and criterion.min_pairs * 1_000_000_000 == entry.min_pairs.units
}

fn scale_bound(criterion: Str, written: Amount?, scale: Scale) -> Scaled? {
  bound = try written
  if not units.fits(bound, scale) { fail CriteriaError.too_large_to_convert(criterion, bound) }
  units.scaled(bound, scale)
}

fn build_criterion(entry: Entry, grid: Grid) -> Criterion {
  claim if succeeds { is_as_written(result, entry, grid) }

  zone = grid.zones.find_where(zone => unicode.trim(zone.name) == unicode.trim(entry.zone))
    else fail CriteriaError.unknown_zone(entry.name, entry.zone)
  if (entry.from, entry.below) is (some(from), some(below)) and from >= below {
    fail CriteriaError.empty_range(entry.name)
  }

  Criterion {
    name: entry.name,
    zone,
    percent: entry.percent,
    from: scale_bound(entry.name, entry.from, grid.scales.zones),
    below: scale_bound(entry.name, entry.below, grid.scales.zones),
    min_pairs: entry.min_pairs.to_int(:down),
  }
}

// Decoding by itself would take "95" for 95.
fn refuse_quoted_numbers(text: Str) {
  document = json.parse(text)
  for entry in document.at("criteria").items() {
    for key in ["percent", "from", "below", "min_pairs"] { _ = entry.at(key).opt_float() }
  }
}

fn decode(text: Str) -> CriteriaFile {
  {
    file = json.decode_strict<CriteriaFile>(text)
    refuse_quoted_numbers(text)
    file
  } catch error {
    fail CriteriaError.bad_json("{error}")
  }
}

pub fn parse(text: Str, grid: Grid) -> Criteria {
  // The criteria are the file's, in its order. There's always one, so no Pass rests on nothing.
  claim if succeeds {
    decode(text) returns written
      and result.by == written.by
      and result.list.size == written.criteria.size
      and result.list.size > 0
      and every at, criterion in result.list {
        is_as_written(criterion, written.criteria[at], grid)
      }
  }

  file = decode(text)
  var names = Set<Text>()
  for entry in file.criteria {
    if not names.add(unicode.trim(entry.name)) { fail CriteriaError.repeated_name(entry.name) }
  }

  Criteria { by: file.by, list: file.criteria.map(entry => build_criterion(entry, grid)) }
}
